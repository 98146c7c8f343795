const corner = Square { row: 0, column: 0 }
const far_corner = Square { row: 0, column: 2 }

// One of three nodes that share a single row of three squares.
fn started(id: NodeId, journal: [Edit] = []) -> Node {
  Node.start(id, 3, Dimensions { rows: 1, columns: 3 }, journal)
}

fn at(ms: Int) -> Moment { Moment.from_ms(ms) }
fn Node.row(self) -> Text { @grid.lines().join("/") }

fn for_peer(messages: [Message], peer: NodeId) -> Message {
  messages.first_where(message => message.to == peer) else panic("no message for {peer}")
}

test "an edit shows at once, is saved, and is offered to every peer" {
  var ann = started(0)
  effects = ann.make_edit(corner, :block, at(1))
  expect ann.row() == "# . #" and effects.save.size == 1
  expect effects.send.map(message => (message.to, message.edits))
    == [(1, effects.save), (2, effects.save)]
}

test "an edit is offered until each peer's receipt arrives" {
  var ann = started(0), bob = started(1), cy = started(2)
  _ = ann.make_edit(corner, :write('A'), at(1))  // These offers are lost.

  receipt = for_peer(bob.receive(for_peer(ann.offer_again(), 1)).send, 0)
  expect bob.row() == "A . ."
  expect ann.receive(receipt) == Effects { save: [], send: [] }
  expect ann.offer_again().map(message => message.to) == [2]

  _ = ann.receive(for_peer(cy.receive(for_peer(ann.offer_again(), 2)).send, 0))
  expect not ann.is_waiting() and ann.offer_again().is_empty()
}

test "a repeated offer is answered again, but saved once" {
  var ann = started(0), bob = started(1)
  offer = for_peer(ann.make_edit(corner, :block, at(1)).send, 1)
  first = bob.receive(offer)
  expect first.save == offer.edits
  expect bob.receive(offer) == Effects { save: [], send: first.send }
}

test "news is passed on, but not back" {
  var ann = started(0), bob = started(1)
  _ = bob.receive(for_peer(ann.make_edit(corner, :block, at(1)).send, 1))
  expect bob.offer_again().map(message => message.to) == [2]
}

test "a late receipt doesn't confirm a newer edit, and a replaced edit isn't offered" {
  var ann = started(0), bob = started(1)
  late = for_peer(bob.receive(for_peer(ann.make_edit(corner, :write('A'), at(1)).send, 1)).send, 0)
  newer = ann.make_edit(corner, :write('B'), at(2)).save
  _ = ann.receive(late)
  expect ann.offer_again().map(message => message.edits) == [newer, newer]
}

test "a slow clock can overrule what it has seen, even after a restart" {
  var ann = started(0), bob = started(1)
  journal = bob.receive(for_peer(ann.make_edit(corner, :block, at(9_000_000)).send, 1)).save
  if each(false, true) { bob = started(1, journal) }
  expect bob.row() == "# . #"

  _ = ann.receive(for_peer(bob.make_edit(far_corner, :write('Z'), at(-5)).send, 0))
  expect ann.row() == ". . Z" and bob.row() == ". . Z"
}

test "a restarted node offers what it saved but never sent" {
  var ann = started(0)
  journal = ann.make_edit(corner, :block, at(1)).save
  ann = started(0, journal)
  expect ann.offer_again().map(message => message.edits) == [journal, journal]
}
