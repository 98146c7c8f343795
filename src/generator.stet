// Makes up a script in which people edit at random, often on top of each other, while nodes crash,
// clocks jump and the network splits.
import cli
import random
import time
import ./grid { Side }
import ./script { max_nodes, max_side }
import ./simulation { Percent, Span }

type Positive = Int where 1 <= it <= 1 << 56  // a Size, but not 0
pub type NodeCount = Positive where it <= max_nodes
pub type SideLength = Side where it <= max_side

pub data Settings {
  seed: u64 = 1,            // the same seed gives the same run
  nodes: NodeCount = 3,     // how many people edit
  rows: SideLength = 7,     // the height of the grid
  columns: SideLength = 7,  // its width
  edits: Size = 100,        // how many edits they make in all
  loss: Percent = 20,       // the percentage of messages that are lost
  repeat: Percent = 10,     // the percentage that arrive twice
  delay: Span = 300ms,      // the longest that a message takes
  skew: Span = 1h,          // the furthest that a clock is from the true time
  crashes: Percent = 5,     // the percentage of edits that a crash follows
  splits: Percent = 5,      // the percentage of edits that a split follows
  script: Bool = false,     // print the script, and don't play it
}

pub Settings is cli.Cli

// After each edit, these are the percentage chances that a fault ends, and that a clock jumps.
const recovery_chance = 20
const clock_jump_chance = 10

// The percentage of edits that go to the last edit's square or its opposite.
const conflict_chance = 30

const alphabet = "ABCDEFGHIJKLMNOPQRSTUVWXYZ"

type Generator {
  settings: Settings,
  rng: random.Rng,
  is_up: List<Bool>,
  is_split: Bool = false,
  row: Int = 1,  // of the last edit
  column: Int = 1,
  text: Text = "",
}

pub fn generate(settings: Settings) -> Text {
  // The network draws from `random.new(seed)`, and shouldn't get the same numbers.
  rng = random.stream(settings.seed, 1)
  var generator = Generator { settings, rng, is_up: List.filled(settings.nodes, true) }
  generator.begin()
  for _ in 0..settings.edits {
    generator.add_edit()
    generator.add_faults()
  }

  generator.end()
  generator.text
}

fn name(id: Int) -> Text { "node{id + 1}" }
fn Generator.add(edit self, line: Str) { @text.add("{line}\n") }
fn Generator.happens(edit self, chance: Percent) -> Bool { @rng.below(100) < chance }

fn Generator.begin(edit self) {
  @add("grid {@settings.rows} {@settings.columns}")
  @add("nodes {List.filled_by(@settings.nodes, id => name(id)).join(" ")}")
  @add("seed {@settings.seed}")
  @add("loss {@settings.loss}%")
  @add("repeat {@settings.repeat}%")
  @add("delay {time.format_duration(@settings.delay)}")
  for id in 0..@settings.nodes { @set_clock(id) }
}

fn Generator.set_clock(edit self, id: Int) {
  offset = @rng.between(-@settings.skew.ms(), @settings.skew.ms()) * 1ms
  @add("clock {name(id)} {time.format_duration(offset)}")
}

fn Generator.add_edit(edit self) {
  // Someone whose node is down restarts it first.
  id = @rng.below(@settings.nodes)
  if not @is_up[id] { @restart(id) }

  @choose_square()
  target = "{name(id)} {@row} {@column}"
  line = match @rng.below(100) {
    0..=74 => "type {target} {Char(alphabet[@rng.below(alphabet.size)])}"
    75..=89 => "block {target}"
    90..=94 => "clear {target}"
    else => "erase {target}"
  }

  @add(line)
}

fn Generator.choose_square(edit self) {
  if not @happens(conflict_chance) {
    @row = @rng.between(1, @settings.rows)
    @column = @rng.between(1, @settings.columns)
  } else if @happens(50) {
    @row = @settings.rows + 1 - @row
    @column = @settings.columns + 1 - @column
  }
}

fn Generator.add_faults(edit self) {
  // A crash comes before the wait, so that it catches messages on their way.
  if @happens(@settings.crashes) {
    running = List.filled_by(@settings.nodes, id => id).filter(id => @is_up[id])
    victim = @rng.choice(running) else panic("the node that just edited is up")
    @is_up[victim] = false
    @add("crash {name(victim)}")
  }

  if @happens(@settings.splits) { @split() }
  if @happens(clock_jump_chance) { @set_clock(@rng.below(@settings.nodes)) }

  // Half of the edits come at the same instant as the one before, so that stamps tie.
  if @happens(50) { @add("wait {@rng.between(1, 500)}ms") }

  for id in 0..@settings.nodes {
    if not @is_up[id] and @happens(recovery_chance) { @restart(id) }
  }

  if @is_split and @happens(recovery_chance) {
    @is_split = false
    @add("heal")
  }
}

fn Generator.restart(edit self, id: Int) {
  @is_up[id] = true
  @add("restart {name(id)}")
}

fn Generator.split(edit self) {
  if @settings.nodes == 1 { return }
  names = List.filled_by(@settings.nodes, id => name(id))
  count = @rng.between(1, @settings.nodes - 1)
  side = @rng.sample(names, count)
  @is_split = true
  @add("split {side.join(" ")}")
}

fn Generator.end(edit self) {
  @add("show")
  if @settings.loss == 100 { @add("loss 0%") }  // Otherwise no message would ever get through.
  @add("settle")
  @add("show")
}
