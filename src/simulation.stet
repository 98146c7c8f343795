// Runs a cluster in simulated time, on a network that loses, delays and repeats messages. The same
// steps always give the same run.
import random
import ./cluster { Cluster, MessageId }
import ./edits { Action, ClueChange, Direction, Edit, Square }
import ./entries { EntryNumber, list_entries }
import ./grid { Dimensions, Grid }
import ./node { Message }
import ./stamps { NodeId }

pub type Percent = Int where 0 <= it <= 100, "has to be from 0 to 100"
pub type Span = Duration where it >= 0s, "can't be negative"

pub type Step =
  | make_edit(NodeId, Square, Action)
  | clue(NodeId, EntryNumber, Direction, Text)  // by the node's own numbers, as they are by then
  | crash(NodeId)
  | restart(NodeId)
  | set_clock(NodeId, Duration)  // how far it's ahead of the true time
  | split(List<NodeId>)          // cuts these nodes off from the rest
  | heal
  | set_seed(u64)
  | set_loss(Percent)
  | set_repeat(Percent)
  | set_delay(Span)  // the longest that a message takes
  | wait(Span)
  | settle  // heals, restarts every node that's down, and waits until nothing more happens

// Why a step can't be taken.
pub table Refusal | message: Str {
  node_is_down    | "that node is down"
  node_is_up      | "that node is already up"
  no_such_entry   | "that node's grid has no such entry"
  unfilled_entry  | "that entry has an empty square"
  total_loss      | "the nodes can't settle while every message is lost"
  out_of_time     | "a clock would be more than 18,000 years from the start"
}

pub type Fate = delivered | lost | cut_off | receiver_down

// What a watcher is told, just after it has happened.
pub type Event = edited(Edit) | carried(Message, Fate) | crashed(NodeId) | restarted(NodeId)

pub data Counts { sent: Int = 0, repeated: Int = 0, dropped: Int = 0, crashes: Int = 0 }

type Task = arrive(MessageId, will_repeat: Bool) | offer_again(NodeId)
type Pending { due: Moment, number: Int, task: Task }

fn is_sooner(a: Pending, b: Pending) -> Bool { (a.due, a.number) < (b.due, b.number) }

pub type Simulation {
  pub readonly cluster: Cluster,
  pub readonly now: Moment = Moment.epoch(),  // the true time, which no node can read
  pub readonly counts: Counts = Counts {},
  clock_offsets: List<Duration>,
  has_timer: List<Bool>,
  cut_off: Set<NodeId> = Set(),
  loss: Percent = 0,
  repeat: Percent = 0,
  delay: Span = 50ms,
  rng: random.Rng = random.new(0),
  agenda: Heap<Pending> = Heap(),
  scheduled: Int = 0,
}

pub fn Simulation.new(node_count: Size, dimensions: Dimensions) -> Simulation {
  Simulation {
    cluster: Cluster(node_count, dimensions),
    clock_offsets: List.filled(node_count, 0s),
    has_timer: List.filled(node_count, false),
  }
}

pub fn Simulation.run<E>(edit self, step: Step, watch: fn(Simulation, Event) fails E) {
  match step {
    :make_edit(id, square, action) => @make_edit(id, square, action, watch)
    :clue(id, number, direction, text) => @clue(id, number, direction, text, watch)
    :crash(id) => @crash(id, watch)
    :restart(id) => @restart(id, watch)
    :set_clock(id, offset) => @clock_offsets[id] = offset
    :split(ids) => @cut_off = Set.of(ids)
    :heal => @cut_off.clear()
    :set_seed(seed) => @rng = random.new(seed)
    :set_loss(loss) => @loss = loss
    :set_repeat(repeat) => @repeat = repeat
    :set_delay(delay) => @set_delay(delay)
    :wait(span) => @wait(span, watch)
    :settle => @settle(watch)
  }
}

pub fn Simulation.is_up(self, id: NodeId) -> Bool { @cluster.machines[id].is_up }

// What the person at this node sees.
pub fn Simulation.grid(self, id: NodeId) -> read Grid {
  if not @is_up(id) { fail Refusal.node_is_down }
  @cluster.machines[id].node.grid
}

fn Simulation.make_edit<E>(
  edit self,
  id: NodeId,
  square: Square,
  action: Action,
  watch: fn(Simulation, Event) fails E,
) {
  // The node is told the time by its own clock.
  claim before Cluster.make_edit(_, author, _, _, reading) {
    author == id and reading.micros() == (old @now).micros() + (old @clock_offsets)[id].micros()
  }

  if not @is_up(id) { fail Refusal.node_is_down }
  @send(id, @cluster.make_edit(id, square, action, @time_in(@clock_offsets[id])))
  watch(self, :edited(@cluster.history[@cluster.history.size - 1]))
}

fn Simulation.clue<E>(
  edit self,
  id: NodeId,
  number: EntryNumber,
  direction: Direction,
  text: Str,
  watch: fn(Simulation, Event) fails E,
) {
  // The clue goes to the entry that the node would list with this number and direction.
  claim if succeeds {
    @cluster.history.last() is some(made)
      and @cluster.history == old @cluster.history + [made]
      and made.clue() == text
      and any entry in list_entries((old self).cluster.machines[id].node.grid) {
        entry.number == number
          and entry.answer.direction == direction
          and made.answer() == entry.answer
      }
  }

  if not @is_up(id) { fail Refusal.node_is_down }
  answer = @cluster.count_to_answer(id, number, direction) else fail Refusal.no_such_entry
  if answer.word.has('.') { fail Refusal.unfilled_entry }
  clue = ClueChange { direction, word: answer.word, text }
  @make_edit(id, answer.first, :set_clue(Frozen.of(clue)), watch)
}

fn Simulation.crash<E>(edit self, id: NodeId, watch: fn(Simulation, Event) fails E) {
  if not @is_up(id) { fail Refusal.node_is_down }
  @cluster.crash(id)
  @counts.crashes += 1
  watch(self, :crashed(id))
}

fn Simulation.restart<E>(edit self, id: NodeId, watch: fn(Simulation, Event) fails E) {
  if @is_up(id) { fail Refusal.node_is_up }
  @cluster.restart(id)
  @send(id, @cluster.offer_again(id))
  watch(self, :restarted(id))
}

// A node has just one timer, so one that was set on a slower network would hold up all its retries.
fn Simulation.set_delay(edit self, delay: Span) {
  is_faster = delay < @delay
  @delay = delay
  if not is_faster { return }

  var agenda = copy @agenda.unordered()
  for edit pending in agenda {
    if pending.task is :offer_again(_) { pending.due = min(pending.due, @now + @retry_interval()) }
  }

  @agenda = Heap.of(agenda, is_sooner)
}

fn Simulation.wait<E>(edit self, span: Span, watch: fn(Simulation, Event) fails E) {
  @run_until(@time_in(span), watch)
}

fn Simulation.run_until<E>(edit self, end: Moment, watch: fn(Simulation, Event) fails E) {
  while @agenda.peek() is some(next) and next.due <= end { @run_next(watch) }
  @now = end
}

// Messages are still lost, delayed and repeated meanwhile.
fn Simulation.settle<E>(edit self, watch: fn(Simulation, Event) fails E) {
  if @loss == 100 { fail Refusal.total_loss }
  @cut_off.clear()
  for id in 0..@cluster.machines.size {
    if not @is_up(id) { @restart(id, watch) }
  }

  if not @run_until_idle(settling_rounds(@loss), watch) { panic("the nodes never went quiet") }
}

// How long to wait before blaming the program and not bad luck. Each link needs two exchanges to
// get through (proofs/catching_up.stet), and gets a try in every round. This is 100 times as many
// rounds as that takes on average, so the chance that a link needs more is below 1 in 10^40.
fn settling_rounds(loss: Percent) -> Int {
  require loss < 100

  tries_per_exchange = (100 * 100).ceil_div((100 - loss) * (100 - loss))
  100 * 2 * tries_per_exchange
}

// Returns whether the agenda ran out in time. A round lasts until all that was on the agenda at its
// start has happened, so every timer fires in it.
fn Simulation.run_until_idle<E>(
  edit self,
  rounds: Int,
  watch: fn(Simulation, Event) fails E,
) -> Bool {
  for _ in 0..rounds {
    end = @agenda.unordered().map(pending => pending.due).max() else break
    @run_until(end, watch)
  }

  @agenda.is_empty()
}

fn Simulation.run_next<E>(edit self, watch: fn(Simulation, Event) fails E) {
  next = @agenda.pop(is_sooner) else panic("the caller saw a task")
  @now = next.due
  match next.task {
    :arrive(id, will_repeat) => @arrive(id, will_repeat, watch)
    :offer_again(id) => {
      @has_timer[id] = false
      if @is_up(id) { @send(id, @cluster.offer_again(id)) }
    }
  }
}

fn Simulation.arrive<E>(
  edit self,
  id: MessageId,
  will_repeat: Bool,
  watch: fn(Simulation, Event) fails E,
) {
  // A message is kept for its second copy, and no longer.
  claim if will_repeat { Cluster.discard never called }
  claim if succeeds and not will_repeat { Cluster.discard(_, id) called }

  message = copy @cluster.message(id)
  fate = @choose_fate(message)
  if fate is :delivered { @send(message.to, @cluster.deliver(id)) } else { @counts.dropped += 1 }

  if will_repeat { @counts.repeated += 1 } else { @cluster.discard(id) }
  watch(self, :carried(message, fate))
}

fn Simulation.choose_fate(edit self, message: Message) -> Fate {
  if @cut_off.has(message.from) != @cut_off.has(message.to) { return :cut_off }
  if not @is_up(message.to) { return :receiver_down }
  if @rng.below(100) < @loss { :lost } else { :delivered }
}

fn Simulation.choose_delay(edit self) -> Duration { @rng.between(0, @delay.ms()) * 1ms }

// This outlasts a round trip, so that offers don't pile up on a slow network.
fn Simulation.retry_interval(self) -> Duration { @delay * 2 + 100ms }

// Ends a node's step: puts its messages on their way, and sets its timer if it needs one.
fn Simulation.send(edit self, sender: NodeId, ids: [MessageId]) {
  for id in ids { @dispatch(id) }

  if not @has_timer[sender] and @cluster.machines[sender].node.is_waiting() {
    @has_timer[sender] = true
    @schedule(@retry_interval(), :offer_again(sender))
  }
}

// Both copies of a repeated message set off now. The later one is the one that discards it.
fn Simulation.dispatch(edit self, id: MessageId) {
  @counts.sent += 1
  is_repeated = @rng.below(100) < @repeat
  delay = @choose_delay()
  if is_repeated {
    other = @choose_delay()
    @schedule(min(delay, other), :arrive(id, will_repeat: true))
    @schedule(max(delay, other), :arrive(id, will_repeat: false))
  } else {
    @schedule(delay, :arrive(id, will_repeat: false))
  }
}

fn Simulation.schedule(edit self, delay: Duration, task: Task) {
  @agenda.push(Pending { due: @time_in(delay), number: @scheduled, task }, is_sooner)
  @scheduled += 1
}

// `@now + offset` would stop at the end of a Moment's range, and a run would never get past it.
fn Simulation.time_in(self, offset: Duration) -> Moment {
  Moment.checked_from_micros(@now.micros() + offset.micros()) else fail Refusal.out_of_time
}
