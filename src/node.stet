// The rules that each node follows. They use no ports: a step is given what happened, and returns
// what to save and what to send.
//
// A node offers every edit that's news to it, its own or anyone's, to each of its peers, and keeps
// offering it until that peer sends a receipt or a later edit replaces it. So an edit gets around a
// broken link, and outlives its author's crash, and nodes that agree send nothing.
import ./edits { Action, Answer, Direction, Edit, Square }
import ./entries { EntryNumber, Numbering, merge_numbered }
import ./grid { Dimensions, Grid }
import ./stamps { NodeId, Stamp, next_stamp }

pub type Kind =
  | offer    // asks the receiver to merge the edits
  | receipt  // answers an offer

// Either kind says that the sender has merged the edits, and has saved those that it needs.
pub data Message { from: NodeId, to: NodeId, kind: Kind, edits: List<Edit> }

pub spec fn Message.carries(self, peer: Int, change: Edit) -> Bool {
  @to == peer and @edits.has(change)
}

// The host has to append `save` to the node's journal before it sends anything or shows the grid.
pub data Effects { save: List<Edit>, send: List<Message> }

pub type Node {
  pub readonly id: NodeId,
  pub readonly grid: Grid,
  latest: Stamp?,                // the greatest stamp that the node has seen
  unconfirmed: List<Set<Edit>>,  // for each peer, the edits that it may still lack
  numbering: Numbering,          // the grid's numbers, as far as clues have needed them
}
  claim @numbering.is_right_for(@grid)
  claim @id < @unconfirmed.size
  claim every change: Edit {
    if @grid.holds(change) { @latest is some(stamp) and stamp >= change.stamp }
  }

  claim if @latest is some(stamp) {
    any change: Edit { @grid.holds(change) and change.stamp == stamp }
  }

pub spec fn Node.node_count(self) -> Int { @unconfirmed.size }

// Whether the node will keep offering this edit to the peer.
pub spec fn Node.owes(self, peer: Int, change: Edit) -> Bool {
  0 <= peer < @unconfirmed.size and @unconfirmed[peer].has(change)
}

pub spec fn Node.owes_no_more_than(self, before: Node) -> Bool {
  every peer: NodeId {
    every change: Edit {
      if @owes(peer, change) { before.owes(peer, change) }
    }
  }
}

// Whether this is the same node as `before`, with nothing forgotten, and nothing new but `news`.
pub spec fn Node.extends(self, before: Node, news: [Edit]) -> Bool {
  @id == before.id
    and @node_count() == before.node_count()
    and @grid.dimensions == before.grid.dimensions
    and (every change: Edit {
      if before.grid.covers(change) { @grid.covers(change) }
    })
    and (every change in news { @grid.covers(change) })
    and every change: Edit {
      if @grid.holds(change) { before.grid.holds(change) or news.has(change) }
    }
}

// Whether the node holds the edit, and takes it that the peer has no need of it.
pub spec fn Node.has_passed_on(self, peer: NodeId, change: Edit) -> Bool {
  peer != @id and peer < @node_count() and @grid.holds(change) and not @owes(peer, change)
}

// Whether the message goes from this node to one of the group, and tells the truth.
pub spec fn Node.may_send(self, message: Message) -> Bool {
  message.from == @id
    and message.to < @node_count()
    and every change in message.edits { @grid.covers(change) }
}

// Whether the message offers its receiver just what this node owes it.
pub spec fn Node.is_full_offer(self, message: Message) -> Bool {
  message.kind is :offer
    and message.from == @id
    and every change: Edit { message.edits.has(change) == @owes(message.to, change) }
}

// Whether this is the stamp for the node's next edit, when its clock says `now`.
pub spec fn Node.may_stamp(self, stamp: Stamp, now: Moment) -> Bool {
  // It sorts after all that the node has seen, whatever its clock says.
  stamp.author == @id
    and (every seen: Edit {
      if @grid.covers(seen) { stamp > seen.stamp }
    })
    // It's never behind the clock, and it's only ahead to get just past an edit that the node has.
    and stamp.time >= now
    and ((stamp.time == now and stamp.counter == 0) or any seen: Edit {
      @grid.holds(seen)
        and stamp.time == seen.stamp.time
        and stamp.counter == seen.stamp.counter + 1
    })
}

// Starts a node for the first time, or again after a crash. Only the journal survives a crash, so
// the node can't know what its peers have, and offers them its whole grid.
pub fn Node.start(id: NodeId, node_count: Size, dimensions: Dimensions, journal: [Edit]) -> Node {
  require id < node_count
  claim result.id == id and result.node_count() == node_count
  claim result.grid.dimensions == dimensions and result.grid.is_merge_of(journal)
  claim every peer: NodeId {
    every change: Edit { not result.has_passed_on(peer, change) }
  }

  unconfirmed = List.filled(node_count, Set<Edit>())
  var node = Node { id, grid: Grid(dimensions), latest: none, unconfirmed, numbering: Numbering() }
  for done, change in journal {
    invariant node.grid.dimensions == dimensions and node.grid.is_merge_of(journal[..done])

    _ = node.take_in(change)
  }

  node
}

// Numbers the grid as far as this entry, remembers those numbers, and returns what it spells.
pub fn Node.count_to_answer(edit self, number: EntryNumber, direction: Direction) -> Answer? {
  claim identical(self, Node { ..old self, numbering: @numbering })

  @numbering.count_to_answer(@grid, number, direction)
}

// Makes an edit for the person at this node. `now` is what the node's own clock says.
pub fn Node.make_edit(edit self, square: Square, action: Action, now: Moment) -> Effects {
  require @grid.dimensions.has(square)
  claim result.save is [made]
    and made.square == square
    and made.action == action
    and (old self).may_stamp(made.stamp, now)

  // Its author sees it take effect.
  claim match action {
    :write(letter) => @grid.content(square) == :letter(letter)
    :erase => @grid.content(square) is not :letter(_)
    :block => @grid.content(square) is :black
    :clear => @grid.content(square) is not :black
    :set_clue(clue) =>
      @grid.clue(Answer { first: square, direction: clue.direction, word: clue.word }) == clue.text
  }

  claim @extends(old self, result.save)
  claim every message in result.send { @may_send(message) and message.edits == result.save }
  claim every peer: NodeId {
    every change: Edit {
      if @has_passed_on(peer, change) { (old self).has_passed_on(peer, change) }
    }
  }

  change = Edit { stamp: next_stamp(@latest, now, @id), square, action }
  _ = @take_in(change)

  var send = List<Message>()
  for peer in 0..@unconfirmed.size {
    if peer != @id {
      send.push(Message { from: @id, to: peer, kind: :offer, edits: [change] })
    }
  }

  Effects { save: [change], send }
}

pub fn Node.receive(edit self, message: Message) -> Effects {
  require message.to == @id, message.from < @unconfirmed.size
  claim @extends(old self, result.save)
  claim every change in result.save { message.edits.has(change) }
  claim every reply in result.send { @may_send(reply) and reply.edits == message.edits }
  claim if message.kind is :offer {
    result.send is [reply] and reply.kind is :receipt and reply.to == message.from
  } else {
    result.send.is_empty() and result.save.is_empty()
  }

  // Only a peer's own word stops the offers to it.
  claim every change in message.edits { not @owes(message.from, change) }
  claim every peer: NodeId {
    every change: Edit {
      if @has_passed_on(peer, change) {
        (old self).has_passed_on(peer, change)
          or (peer == message.from and message.edits.has(change))
      }
    }
  }

  // Old news is never passed on again, or it could go around forever.
  spec is_old_news = every change in message.edits { (old self).grid.covers(change) }
  claim if is_old_news { @owes_no_more_than(old self) }

  var effects = Effects { save: [], send: [] }
  if message.kind is :offer {
    for change in message.edits {
      if @take_in(change) { effects.save.push(change) }
    }

    // Even an offer of old news gets a receipt, since the last receipt may have been lost.
    effects.send.push(Message { from: @id, to: message.from, kind: :receipt, edits: message.edits })
  }

  for change in message.edits { @unconfirmed[message.from].swap_remove(change) }
  effects
}

// Whether the host needs to keep calling `offer_again`.
pub fn Node.is_waiting(self) -> Bool {
  claim result == any peer: NodeId {
    any change: Edit { @owes(peer, change) }
  }

  @unconfirmed.any(changes => not changes.is_empty())
}

// Offers each peer what it hasn't confirmed, apart from edits that have since been replaced.
pub fn Node.offer_again(edit self) -> List<Message> {
  claim @id == old @id and @node_count() == (old self).node_count() and identical(@grid, old @grid)
  claim every offer in result {
    @may_send(offer)
      and @is_full_offer(offer)
      and not offer.edits.is_empty()
      and every change in offer.edits { @grid.holds(change) }
  }

  claim every peer: NodeId {
    every change: Edit {
      @owes(peer, change) == ((old self).owes(peer, change) and @grid.holds(change))
    }
  }

  claim every peer: NodeId {
    every change: Edit {
      if @owes(peer, change) { result.any(offer => offer.carries(peer, change)) }
    }
  }

  var offers = List<Message>()
  for peer in 0..@unconfirmed.size {
    invariant every other: NodeId {
      every change: Edit {
        @owes(other, change)
          == ((old self).owes(other, change) and (other >= peer or @grid.holds(change)))
      }
    }

    invariant every other in 0..peer {
      every change: Edit {
        if @owes(other, change) { offers.any(offer => offer.carries(other, change)) }
      }
    }

    invariant every offer in offers { offer.to < peer and @is_full_offer(offer) }

    @unconfirmed[peer].retain(change => @grid.holds(change))
    changes = @unconfirmed[peer].keys()
    if not changes.is_empty() {
      offers.push(Message { from: @id, to: peer, kind: :offer, edits: changes })
    }
  }

  offers
}

// Merges an edit, and returns whether it was news.
fn Node.take_in(edit self, change: Edit) -> Bool {
  claim @grid.covers(change)
  claim if (old self).grid.covers(change) { identical(@unconfirmed, old @unconfirmed) }
  claim if result { @extends(old self, [change]) } else { @extends(old self, []) }
  claim every peer: NodeId {
    every other: Edit {
      if @has_passed_on(peer, other) { (old self).has_passed_on(peer, other) }
    }
  }

  is_news = merge_numbered(edit @grid, edit @numbering, change)
  if not is_news { return false }

  // An edit that isn't news lost to a later one, so the clock is already past it.
  @latest = max(@latest else change.stamp, change.stamp)
  for peer in 0..@unconfirmed.size {
    invariant every other: NodeId {
      every owed: Edit {
        if (old self).owes(other, owed) { @owes(other, owed) }
      }
    }

    invariant every other in 0..peer { other == @id or @owes(other, change) }

    if peer != @id { @unconfirmed[peer].add(change) }
  }

  true
}
