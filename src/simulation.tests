import ./helpers { Below3 }
import ./model

fn Simulation.lines(self, id: NodeId) -> List<Text> { @cluster.machines[id].node.grid.lines() }

fn Simulation.will_offer_again(self, id: NodeId) -> Bool {
  @agenda.unordered().any(pending => pending.task == :offer_again(id))
}

// Takes the steps, and checks every node's grid and timer after every event.
fn Simulation.play(edit self, steps: [Step]) {
  for step in steps {
    @run(step, (simulation, _) => {
      for id in 0..simulation.cluster.machines.size {
        expect model.is_symmetric(simulation.lines(id))
        expect simulation.will_offer_again(id)
          or not simulation.is_up(id)
          or not simulation.cluster.machines[id].node.is_waiting()
      }
    })
  }
}

// Three nodes that share a single row of three squares.
fn after(steps: [Step]) -> Simulation {
  var simulation = Simulation(3, Dimensions { rows: 1, columns: 3 })
  simulation.play(steps)
  simulation
}

fn Simulation.rows(self) -> Text { [0, 1, 2].flat_map(id => @lines(id)).join(" | ") }

const block_by_0: Step = :make_edit(0, Square { row: 0, column: 0 }, :block)
const letter_by_1: Step = :make_edit(1, Square { row: 0, column: 2 }, :write('A'))

test "a message takes no longer than the delay" {
  expect after([block_by_0]).rows() == "# . # | . . . | . . ."
  expect after([block_by_0, :wait(50ms)]).rows() == "# . # | # . # | # . #"
  expect after([:set_delay(1h), block_by_0, :wait(50ms)]).rows() == "# . # | . . . | . . ."
}

test "a shorter delay doesn't hurry a message that's on its way" {
  expect after([:set_delay(1000h), block_by_0, :crash(0), :set_delay(0s), :wait(1s)]).rows()
    == "# . # | . . . | . . ."
}

test "nothing gets through a total loss, across a split, or to a node that's down" {
  expect after([:set_loss(100), block_by_0, :wait(5s)]).rows() == "# . # | . . . | . . ."
  expect after([:split([0, 2]), block_by_0, :wait(5s)]).rows() == "# . # | . . . | # . #"
  expect after([:crash(2), block_by_0, :wait(5s)]).rows() == "# . # | # . # | . . ."
}

test "nodes catch up by themselves once messages get through" {
  (fault, repair) =
    each((Step.set_loss(100), Step.set_loss(60)), (:split([1]), :heal), (:crash(2), :restart(2)))
  expect after([fault, block_by_0, :wait(5s), repair, :wait(1m)]).rows() == "# . # | # . # | # . #"
}

test "a lost edit is soon offered again on a network that used to be slow" {
  var simulation = after([:set_delay(1h), block_by_0, :set_delay(50ms), :set_loss(100)])
  simulation.play([:make_edit(0, Square { row: 0, column: 1 }, :write('A')), :wait(1s)])
  simulation.play([:set_loss(0), :wait(1m)])
  expect simulation.rows() == "# A # | # A # | # A #"
}

test "a repeated message is delivered twice" {
  var simulation = after([:set_repeat(100), block_by_0]), deliveries = 0
  simulation.run(:settle, (_, event) => if event is :carried(_, :delivered) { deliveries += 1 })
  expect deliveries == simulation.counts.sent * 2
    and simulation.counts.repeated == simulation.counts.sent
}

test "both copies of a repeated message arrive within the delay" {
  var simulation = after([:set_repeat(100)] + List.filled(10, block_by_0)), offers = 0
  simulation.run(:wait(50ms), (_, event) => {
    if event is :carried(message, _) and message.kind is :offer { offers += 1 }
  })

  expect offers == 10 * 2 * 2  // Each edit goes to two peers, twice.
}

// The offers of 1,000 edits by node 0, as they come due: when, with what fate, and of which edit.
// It stops before any timer fires.
fn first_offers(settings: [Step]) -> List<(Duration, Fate, Edit)> {
  var simulation = after(settings + List.filled(1000, block_by_0))
  var offers = List<(Duration, Fate, Edit)>()
  simulation.run(:wait(100ms), (state, event) => {
    if event is :carried(message, fate) and message.kind is :offer and message.to == 1 {
      offers.push((state.now - Moment.epoch(), fate, message.edits[0]))
    }
  })

  offers
}

// The other tests would pass on a network that had stopped misbehaving.
test "messages are lost and repeated about as often as asked, and never at 0%" {
  (percent, slack) = each((Percent(0), 0), (30, 60), (90, 40), (100, 0))
  lost = first_offers([:set_loss(percent)]).count(((_, fate, _)) => fate is :lost)
  repeated = first_offers([:set_repeat(percent)]).size - 1000
  expect (lost - 10 * percent).abs() <= slack and (repeated - 10 * percent).abs() <= slack
}

test "messages take any time up to the delay, overtake each other, and depend on the seed" {
  offers = first_offers([])
  expect Set.of(offers.map(((took, _, _)) => took)) == Set.of(List.filled_by(51, ms => ms * 1ms))
  expect not offers.map(((_, _, change)) => change.stamp).is_sorted()
  expect first_offers([:set_seed(1)]) != first_offers([:set_seed(2)])
}

test "no offer or receipt takes longer than the delay that it was sent with" (
  seed: u64,
  loss: Percent,
  repeat: Percent,
  delay_ms: u16,
  slowdown_ms: u8,
) {
  offer_delay = Duration.from_ms(delay_ms)
  receipt_delay = offer_delay + Duration.from_ms(slowdown_ms)
  var simulation = after([:set_seed(seed), :set_loss(loss), :set_repeat(repeat)])
  simulation.play([:set_delay(offer_delay)] + List.filled(10, block_by_0))
  simulation.play([:set_delay(receipt_delay)])

  // This stops just before the first retry, so every offer was sent at the start.
  var answered = Map<(NodeId, List<Edit>), Moment>()
  simulation.run(:wait(offer_delay * 2 + 99ms), (state, event) => {
    :carried(message, fate) = event else panic("a wait only carries messages")
    if message.kind is :offer {
      expect state.now - Moment.epoch() <= offer_delay
      if fate is :delivered { answered[(message.to, message.edits)] = state.now }
    } else {
      expect answered.get((message.from, message.edits)) is some(sent)
        and state.now - sent <= receipt_delay
    }
  })
}

test "a split works both ways, and replaces the last one" {
  expect after([:split([1]), block_by_0, letter_by_1, :wait(5s)]).rows() == "# . # | . . A | # . #"
  expect after([:split([1]), :split([2]), block_by_0, :wait(5s)]).rows() == "# . # | # . # | . . ."
}

test "nodes that agree send nothing" {
  var simulation = after([block_by_0, letter_by_1, :settle])
  sent = simulation.counts.sent
  simulation.play([:wait(1000h)])
  expect simulation.counts.sent == sent
}

test "a crash loses the receipts, so a restart offers the whole grid at once" {
  var simulation = after([block_by_0, :settle, :crash(2), :restart(2)])
  var offers = List<(NodeId, NodeId, List<Edit>)>()
  simulation.run(:wait(50ms), (_, event) => {
    if event is :carried(message, _) and message.kind is :offer {
      offers.push((message.from, message.to, message.edits))
    }
  })

  history = simulation.cluster.history
  expect offers.sorted_by(((_, to, _)) => to) == [(2, 0, history), (2, 1, history)]
}

test "settling gives up on nodes that can't go quiet" {
  (fault, repair) =
    each((Step.set_loss(100), Step.set_loss(0)), (:split([1]), :heal), (:crash(2), :restart(2)))
  var simulation = after([fault, block_by_0])
  expect not simulation.run_until_idle(settling_rounds(0), (_, _) => {})

  simulation.play([repair])
  expect simulation.run_until_idle(settling_rounds(0), (_, _) => {})
    and simulation.cluster.is_quiet()
}

test settling_rounds {
  0  => 200
  50 => 800
  99 => 2_000_000
}

test "settling outlasts timers and messages that were set off with another delay" {
  (before, then) = each((1000h, 0s), (0s, 1000h), (0s, 0s))
  var simulation = after([:set_repeat(100), :set_delay(before), :split([0]), block_by_0, :heal])
  simulation.play([:set_delay(then), :set_loss(each(0, 90)), letter_by_1, :settle])
  expect simulation.cluster.is_quiet() and simulation.rows() == ". . A | . . A | . . A"
}

// Unlike a made-up script, these change the network partway, and settle more than once.
type Move =
  | make_edit(id: Below3, column: Below3, action: Action)
  | crash_or_restart(Below3)
  | split(Below3)
  | set_network(loss: Percent, repeat: Percent, delay_ms: u16)
  | wait(ms: u8)
  | settle

fn Simulation.steps_for(self, move: Move) -> List<Step> {
  match move {
    :make_edit(id, column, action) => if @is_up(id) {
      [:make_edit(id, Square { row: 0, column }, action)]
    } else {
      []
    }
    :crash_or_restart(id) => if @is_up(id) { [:crash(id)] } else { [:restart(id)] }
    :split(id) => [:split([id])]
    :set_network(loss, repeat, delay_ms) => [
      :set_loss(loss),
      :set_repeat(repeat),
      :set_delay(Duration.from_ms(delay_ms)),
    ]
    :wait(ms) => [:wait(Duration.from_ms(ms))]

    // At a loss of 99%, one settle is tens of thousands of events, so test/large.sh tries that.
    :settle => [:set_loss(min(@loss, 75)), :settle]
  }
}

test "every settle ends with quiet nodes that show the model's grid" (
  seed: u64,
  moves: List<Move>,
) {
  var simulation = after([:set_seed(seed)])
  for move in moves + [:settle] {
    simulation.play(simulation.steps_for(move))
    if move is :settle {
      expect simulation.cluster.is_quiet() and simulation.agenda.is_empty()
      expected = model.expected_lines(1, 3, simulation.cluster.history)
      for id in 0..3 { expect simulation.lines(id) == expected }
    }
  }
}

// A settle waits as long as it takes, so only a wait shows that nodes are slow to catch up.
test "whatever came before, a sound network brings agreement within one retry and one delay" (
  seed: u64,
  moves: List<Move>,
  delay_ms: u8,
) {
  var simulation = after([:set_seed(seed)])
  for move in moves { simulation.play(simulation.steps_for(move)) }

  delay = Duration.from_ms(delay_ms)
  simulation.play([:heal, :set_loss(0), :set_delay(delay)])
  for id in 0..3 {
    if not simulation.is_up(id) { simulation.play([:restart(id)]) }
  }

  retry = delay * 2 + 100ms
  simulation.play([:wait(retry + delay)])
  expected = model.expected_lines(1, 3, simulation.cluster.history)
  for id in 0..3 { expect simulation.lines(id) == expected }
}

test "a fast clock beats an edit that didn't see it, but not one that did" {
  fast: Step = :set_clock(0, 24h * 365 * 10_000)
  expect after([fast, :split([0]), block_by_0, :wait(1s), letter_by_1, :settle]).rows()
    == "# . # | # . # | # . #"
  expect after([fast, block_by_0, :wait(1s), letter_by_1, :settle]).rows()
    == ". . A | . . A | . . A"
}

test "with true clocks, the later edit wins unseen, however many came before it" {
  many = List.filled(20, letter_by_1)
  expect after([Step.split([0])] + many + [:wait(1ms), block_by_0, :settle]).rows()
    == "# . # | # . # | # . #"
}

test "steps that can't be taken are refused" {
  expect after([:crash(0), block_by_0]) fails :node_is_down
  expect after([:crash(0), :crash(0)]) fails :node_is_down
  expect after([:restart(0)]) fails :node_is_up
  expect after([:set_loss(100), :settle]) fails :total_loss
  expect after([:wait(24h * 365 * 20_000)]) fails :out_of_time
  expect after([:set_clock(0, -24h * 365 * 20_000), block_by_0]) fails :out_of_time
}
