// The rules that each node follows. They use no ports: a step is given what happened, and returns
// what to save and what to send.
//
// A node offers every edit that's news to it, its own or anyone's, to each of its peers, and keeps
// offering it until that peer sends a receipt or a later edit replaces it. So an edit gets around a
// broken link, and outlives its author's crash, and nodes that agree send nothing.
import ./edits { Action, Edit, Square }
import ./grid { Dimensions, Grid }
import ./stamps { NodeId, Stamp, next_stamp }

pub type Kind =
  | offer    // asks the receiver to merge the edits
  | receipt  // answers an offer

// Either kind says that the sender has merged the edits, and has saved those that it needs.
pub data Message { from: NodeId, to: NodeId, kind: Kind, edits: List<Edit> }

// The host has to append `save` to the node's journal before it sends anything or shows the grid.
pub data Effects { save: List<Edit>, send: List<Message> }

pub type Node {
  pub readonly id: NodeId,
  pub readonly grid: Grid,
  latest: Stamp?,                // the greatest stamp that the node has seen
  unconfirmed: List<Set<Edit>>,  // for each peer, the edits that it may still lack
}

// Starts a node for the first time, or again after a crash. Only the journal survives a crash, so
// the node can't know what its peers have, and offers them its whole grid.
pub fn Node.start(id: NodeId, node_count: Size, dimensions: Dimensions, journal: [Edit]) -> Node {
  require id < node_count

  unconfirmed = List.filled(node_count, Set<Edit>())
  var node = Node { id, grid: Grid(dimensions), latest: none, unconfirmed }
  for change in journal { _ = node.take_in(change) }
  node
}

// Makes an edit for the person at this node. `now` is what the node's own clock says.
pub fn Node.make_edit(edit self, square: Square, action: Action, now: Moment) -> Effects {
  require @grid.dimensions.has(square)

  change = Edit { stamp: next_stamp(@latest, now, @id), square, action }
  _ = @take_in(change)

  var send = List<Message>()
  for peer in 0..@unconfirmed.size {
    if peer != @id {
      send.push(Message { from: @id, to: peer, kind: :offer, edits: [change] })
    }
  }

  Effects { save: [change], send }
}

pub fn Node.receive(edit self, message: Message) -> Effects {
  require message.to == @id, message.from < @unconfirmed.size

  var effects = Effects { save: [], send: [] }
  if message.kind is :offer {
    for change in message.edits {
      if @take_in(change) { effects.save.push(change) }
    }

    // Even an offer of old news gets a receipt, since the last receipt may have been lost.
    effects.send.push(Message { from: @id, to: message.from, kind: :receipt, edits: message.edits })
  }

  for change in message.edits { @unconfirmed[message.from].swap_remove(change) }
  effects
}

// Whether the host needs to keep calling `offer_again`.
pub fn Node.is_waiting(self) -> Bool { @unconfirmed.any(changes => not changes.is_empty()) }

// Offers each peer what it hasn't confirmed, apart from edits that have since been replaced.
pub fn Node.offer_again(edit self) -> List<Message> {
  var offers = List<Message>()
  for peer in 0..@unconfirmed.size {
    changes = @unconfirmed[peer].keys().filter(change => @grid.holds(change))
    @unconfirmed[peer] = Set.of(changes)
    if not changes.is_empty() {
      offers.push(Message { from: @id, to: peer, kind: :offer, edits: changes })
    }
  }

  offers
}

// Merges an edit, and returns whether it was news.
fn Node.take_in(edit self, change: Edit) -> Bool {
  if not @grid.merge(change) { return false }

  // An edit that isn't news lost to a later one, so the clock is already past it.
  @latest = max(@latest else change.stamp, change.stamp)
  for peer in 0..@unconfirmed.size {
    if peer != @id { @unconfirmed[peer].add(change) }
  }

  true
}
