import ./model

fn Simulation.lines(self, id: NodeId) -> List<Text> { @cluster.machines[id].node.grid.lines() }

// Takes the steps, and checks every node's grid after every event.
fn Simulation.play(edit self, steps: [Step]) {
  for step in steps {
    @run(step, (simulation, _) => {
      for id in 0..simulation.cluster.machines.size {
        expect model.is_symmetric(simulation.lines(id))
      }
    })
  }
}

// Three nodes that share a single row of three squares.
fn after(steps: [Step]) -> Simulation {
  var simulation = Simulation(3, Dimensions { rows: 1, columns: 3 })
  simulation.play(steps)
  simulation
}

fn Simulation.rows(self) -> Text { [0, 1, 2].flat_map(id => @lines(id)).join(" | ") }

const block_by_0: Step = :make_edit(0, Square { row: 0, column: 0 }, :block)
const letter_by_1: Step = :make_edit(1, Square { row: 0, column: 2 }, :write('A'))

test "a message takes no longer than the delay" {
  expect after([block_by_0]).rows() == "# . # | . . . | . . ."
  expect after([block_by_0, :wait(50ms)]).rows() == "# . # | # . # | # . #"
  expect after([:set_delay(1h), block_by_0, :wait(50ms)]).rows() == "# . # | . . . | . . ."
}

test "nothing gets through a total loss, across a split, or to a node that's down" {
  expect after([:set_loss(100), block_by_0, :wait(5s)]).rows() == "# . # | . . . | . . ."
  expect after([:split([0, 2]), block_by_0, :wait(5s)]).rows() == "# . # | . . . | # . #"
  expect after([:crash(2), block_by_0, :wait(5s)]).rows() == "# . # | # . # | . . ."
}

test "nodes catch up by themselves once messages get through" {
  (fault, repair) =
    each((Step.set_loss(100), Step.set_loss(60)), (:split([1]), :heal), (:crash(2), :restart(2)))
  expect after([fault, block_by_0, :wait(5s), repair, :wait(1m)]).rows() == "# . # | # . # | # . #"
}

test "a repeated message is delivered twice" {
  var simulation = after([:set_repeat(100), block_by_0]), deliveries = 0
  simulation.run(:settle, (_, event) => if event is :carried(_, :delivered) { deliveries += 1 })
  expect deliveries == simulation.counts.sent * 2
    and simulation.counts.repeated == simulation.counts.sent
}

test "nodes that agree send nothing" {
  var simulation = after([block_by_0, letter_by_1, :settle])
  sent = simulation.counts.sent
  simulation.play([:wait(1000h)])
  expect simulation.counts.sent == sent
}

test "a fast clock beats an edit that didn't see it, but not one that did" {
  fast: Step = :set_clock(0, 24h * 365 * 10_000)
  expect after([fast, :split([0]), block_by_0, :wait(1s), letter_by_1, :settle]).rows()
    == "# . # | # . # | # . #"
  expect after([fast, block_by_0, :wait(1s), letter_by_1, :settle]).rows()
    == ". . A | . . A | . . A"
}

test "with true clocks, the later edit wins unseen, however many came before it" {
  many = List.filled(20, letter_by_1)
  expect after([Step.split([0])] + many + [:wait(1ms), block_by_0, :settle]).rows()
    == "# . # | # . # | # . #"
}

test "steps that can't be taken are refused" {
  expect after([:crash(0), block_by_0]) fails :node_is_down
  expect after([:crash(0), :crash(0)]) fails :node_is_down
  expect after([:restart(0)]) fails :node_is_up
  expect after([:set_loss(100), :settle]) fails :total_loss
  expect after([:wait(24h * 365 * 20_000)]) fails :out_of_time
  expect after([:set_clock(0, -24h * 365 * 20_000), block_by_0]) fails :out_of_time
}
