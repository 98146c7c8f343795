import ./edits { Edit }
import ./helpers { OneToFour, Watcher }
import ./model
import ./script
import ./simulation { Simulation, Step }

// Plays a generated script. After every event, the node that it happened to has to show what the
// model makes of the edits that it has been given, and in the end that has to be all of them. Each
// new edit has to have the model's stamp.
fn check_run(settings: Settings) {
  parsed = script.parse(generate(settings))
  var simulation = Simulation(settings.nodes, parsed.dimensions)
  var watcher = Watcher(settings.nodes), made = List<Edit>()
  var offsets = List.filled(settings.nodes, 0s)
  for (_, command) in parsed.commands {
    :step(step) = command else continue
    if step is :set_clock(id, offset) { offsets[id] = offset }
    simulation.run(step, (state, event) => {
      if event is :edited(change) {
        (stamp, author) = (change.stamp, change.stamp.author)
        seen = watcher.seen_by(author)
        expect seen.all(earlier => earlier.stamp < stamp)
        expect (stamp.time, stamp.counter)
          == model.expected_stamp(state.now + offsets[author], seen)
        made.push(change)
      }

      id = watcher.record(event)
      lines = state.cluster.machines[id].node.grid.lines()
      expect model.is_symmetric(lines)
      expect lines == model.expected_lines(settings.rows, settings.columns, watcher.seen_by(id))
    })
  }

  expect made.size == settings.edits and simulation.cluster.is_quiet()
  expected = model.expected_lines(settings.rows, settings.columns, made)
  for machine in simulation.cluster.machines { expect machine.node.grid.lines() == expected }
}

test "any run follows the model at every event, and converges" (
  seed: u64,
  nodes: OneToFour,
  rows: OneToFour,
  columns: OneToFour,
  faults: Percent,
  repeat: Percent,
  delay_ms: u16,
  skew_seconds: u32,
) {
  delay = Duration.from_ms(delay_ms)
  skew = Duration.from_seconds(skew_seconds)
  check_run(Settings {
    seed,
    nodes,
    rows,
    columns,
    edits: 20,
    loss: 40,
    repeat,
    delay,
    skew,
    crashes: faults,
    splits: faults,
  })
}

test "so does a longer run, with no loss, heavy loss or total loss" {
  check_run(Settings { edits: 60, loss: each(0, 90, 100) })
}

test "the default script has every kind of edit and fault" {
  commands = generate(Settings {}).lines().map(line => line.cut(' ').0)
  for command in "type block clear erase crash restart split heal clock wait".words() {
    expect commands.has(command)
  }
}

fn count_lines(settings: Settings, command: Str) -> Int {
  generate(settings).lines().count(line => line.cut(' ').0 == command)
}

expect count_lines(Settings { edits: 100, crashes: 100 }, "crash") == 100

test "a script has as many edits, crashes and splits as asked" (
  seed: u64,
  peers: OneToFour,
  crashes: Percent,
  splits: Percent,
) {
  settings = Settings { seed, nodes: 1 + peers, edits: 2000, crashes, splits }
  expect ["type", "block", "clear", "erase"].sum(action => count_lines(settings, action)) == 2000
  for (fault, percent) in [("crash", crashes), ("split", splits)] {
    slack = if percent is 0 | 100 { 0 } else { 140 }  // over six standard deviations
    expect (count_lines(settings, fault) - 20 * percent).abs() <= slack
  }
}

test "a script has the network that was asked for, and clocks on both sides within the skew" (
  seed: u64,
  loss: Percent,
  repeat: Percent,
  delay_ms: u32,
  skew_seconds: u32,
) {
  (delay, skew) = (Duration.from_ms(delay_ms), Duration.from_seconds(skew_seconds))
  text = generate(Settings { seed, nodes: 100, edits: 0, loss, repeat, delay, skew })
  var steps = List<Step>(), offsets = List<Duration>()
  for (_, command) in script.parse(text).commands {
    :step(step) = command else continue
    if step is :set_clock(_, offset) { offsets.push(offset) } else { steps.push(step) }
  }

  expect steps[..4] == [:set_seed(seed), :set_loss(loss), :set_repeat(repeat), :set_delay(delay)]
  expect offsets.size == 100 and offsets.all(offset => -skew <= offset <= skew)
  expect offsets.any(offset => offset <= -skew / 2) and offsets.any(offset => offset >= skew / 2)
}

test "all sizes that the settings allow make a script that can be played" (settings: Settings) {
  expect settings.rows <= 1000 and settings.columns <= 1000 and settings.nodes <= 100

  (rows, columns, nodes) = (settings.rows, settings.columns, settings.nodes)
  parsed = script.parse(generate(Settings { rows, columns, nodes, edits: 5 }))
  expect (parsed.dimensions.rows, parsed.dimensions.columns, parsed.names.size)
    == (rows, columns, nodes)
}
