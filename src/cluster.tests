import ./helpers { Below3 }
import ./model

fn Cluster.lines(self, id: NodeId) -> List<Text> { @machines[id].node.grid.lines() }
fn Cluster.in_flight(self) -> List<MessageId> { @wire.messages.keys() }

// Delivers the messages and their replies, apart from those to nodes that are down.
fn Cluster.deliver_all(edit self, ids: [MessageId]) {
  for id in ids {
    if @machines[@message(id).to].is_up { @deliver_all(@deliver(id)) }
    @discard(id)
  }
}

// Each node that's up offers what it has to, and it all gets through.
fn Cluster.run_round(edit self) {
  for id in 0..@machines.size {
    if @machines[id].is_up { @deliver_all(@offer_again(id)) }
  }
}

test "an edit reaches everyone though its author stays down" {
  var cluster = Cluster(3, Dimensions { rows: 1, columns: 3 })
  offers = cluster.make_edit(0, Square { row: 0, column: 0 }, :block, Moment.epoch())
  cluster.crash(0)
  cluster.deliver_all(offers[..1])
  expect cluster.lines(2) == [". . ."]

  cluster.run_round()
  expect cluster.lines(2) == ["# . #"] and not cluster.is_quiet()
}

test "an edit that was never sent survives a crash of every node" {
  var cluster = Cluster(2, Dimensions { rows: 1, columns: 3 })
  for id in cluster.make_edit(1, Square { row: 0, column: 1 }, :write('Q'), Moment.epoch()) {
    cluster.discard(id)
  }

  for id in 0..2 { cluster.crash(id) }
  for id in 0..2 { cluster.restart(id) }
  cluster.run_round()
  expect cluster.lines(0) == [". Q ."] and cluster.is_quiet()
}

test "a restart drops replaced edits from the journal, and the next one still has the rest" {
  var cluster = Cluster(1, Dimensions { rows: 1, columns: 3 })
  corner = Square { row: 0, column: 0 }
  for action in [Action.write('A'), :block, :write('B'), :block] {
    _ = cluster.make_edit(0, corner, action, Moment.epoch())
  }

  for _ in 0..2 { cluster.restart(0) }
  expect cluster.machines[0].journal == cluster.history[2..] and cluster.lines(0) == ["# . #"]
  _ = cluster.make_edit(0, corner, :clear, Moment.epoch())
  expect cluster.lines(0) == ["B . ."]
}

// A u8 picks one of the messages in flight. Clocks jump anywhere, and often tie.
type Event =
  | make_edit(id: Below3, row: Below3, column: Below3, action: Action, now: Moment)
  | offer_again(Below3)
  | deliver(u8)
  | lose(u8)
  | crash(Below3)
  | restart(Below3)

fn Cluster.suffer(edit self, event: Event) {
  ids = @in_flight()
  match event {
    :make_edit(id, row, column, action, now) => if @machines[id].is_up {
      _ = @make_edit(id, Square { row, column }, action, now)
    }
    :offer_again(id) => if @machines[id].is_up { _ = @offer_again(id) }
    :deliver(pick) => if not ids.is_empty() {
      id = ids[Int(pick) % ids.size]
      if @machines[@message(id).to].is_up { _ = @deliver(id) }
    }
    :lose(pick) => if not ids.is_empty() { @discard(ids[Int(pick) % ids.size]) }
    :crash(id) => @crash(id)
    :restart(id) => @restart(id)
  }
}

test "whatever happens, grids stay symmetric, and one good round makes them agree" (
  events: List<Event>,
) {
  var cluster = Cluster(3, Dimensions { rows: 3, columns: 3 })
  for event in events {
    before = [0, 1, 2].map(id => cluster.lines(id))
    cluster.suffer(event)
    for id in 0..3 { expect model.is_symmetric(cluster.lines(id)) }
    if event is :restart(id) { expect cluster.lines(id) == before[id] }
  }

  expect Set.of(cluster.history.map(change => change.stamp)).size == cluster.history.size
  expected = model.expected_lines(3, 3, cluster.history)
  for id in 0..3 {
    if not cluster.machines[id].is_up { cluster.restart(id) }
  }

  cluster.run_round()
  for id in 0..3 { expect cluster.lines(id) == expected }
  for machine in cluster.machines {
    expect machine.node.grid.all_clues() == model.expected_clues(cluster.history)
  }

  // The second round collects the last receipts, and then stale messages change nothing.
  cluster.run_round()
  expect cluster.is_quiet()
  cluster.deliver_all(cluster.in_flight())
  expect cluster.is_quiet()
  for id in 0..3 { expect cluster.lines(id) == expected }
}

// Proofs only cover calls that return, so these show that the calls in proofs/catching_up do.
test "from any state, one round of exchanges gives the model's grid, and two bring quiet" (
  events: List<Event>,
) {
  var cluster = Cluster(3, Dimensions { rows: 3, columns: 3 })
  for event in events { cluster.suffer(event) }
  for id in 0..3 {
    if not cluster.machines[id].is_up { cluster.restart(id) }
  }

  exchange_all(edit cluster)
  for id in 0..3 {
    expect cluster.lines(id) == model.expected_lines(3, 3, cluster.history)
  }

  exchange_all(edit cluster)
  expect cluster.is_quiet()
}

test "a late offer still counts after both nodes have crashed, but a lost one doesn't" {
  var cluster = Cluster(2, Dimensions { rows: 1, columns: 3 })
  _ = cluster.make_edit(0, Square { row: 0, column: 0 }, :block, Moment.epoch())
  expect exchange(edit cluster, 0, 1, [:discard(cluster.wire.next_id)]) == :offer_lost
  expect exchange(edit cluster, 0, 1, [:crash(1)]) == :offer_lost
  cluster.restart(1)
  expect cluster.lines(1) == [". . ."]

  letter: Incident = :make_edit(1, Square { row: 0, column: 1 }, :write('A'), Moment.epoch())
  expect exchange(edit cluster, 0, 1, [:crash(0), letter, :crash(1), :restart(1)]) == :receipt_lost
  expect cluster.lines(1) == ["# A #"]
}

test "a node stays waiting until a receipt gets through, even if the same offer arrives again" {
  var cluster = Cluster(2, Dimensions { rows: 1, columns: 3 })
  first = cluster.make_edit(0, Square { row: 0, column: 0 }, :block, Moment.epoch())[0]
  expect exchange(edit cluster, 0, 1, [], [:discard(cluster.wire.next_id + 1)]) == :receipt_lost
  expect cluster.lines(1) == ["# . #"] and not cluster.is_quiet()

  expect exchange(edit cluster, 0, 1, [:deliver(first)], [:deliver(first)]) == :complete
  expect cluster.is_quiet()
}
