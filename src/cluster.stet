// All of the nodes, their disks and the messages between them, with one method for each thing that
// can happen. The caller chooses what happens next, so it can lose, repeat and reorder messages and
// crash nodes as it likes.
//
// A step saves first, and then sends. So a crash partway through one is the same as a crash before
// it, or else a crash after it that also loses its messages.
part proofs/cluster, proofs/catching_up

import ./edits { Action, Answer, Direction, Edit, Square }
import ./entries { EntryNumber }
import ./grid {
  Dimensions, Grid, only_a_later_edit_replaces_a_clue, same_edits_cover_the_same,
  same_edits_show_the_same, winners_are_enough,
}
import ./node { Message, Node }
import ./stamps { NodeId }

pub type MessageId = Int

pub type Machine {
  pub readonly node: Node,  // the machine's memory, which a restart replaces
  pub readonly is_up: Bool = true,
  journal: List<Edit> = [],  // its disk
}

type Wire { messages: Map<MessageId, Message> = Map(), next_id: MessageId = 0 }
  claim every id, _ in @messages { id < @next_id }

// Whether each message that's left from `before` is unchanged, and no id has been used again.
spec fn Wire.extends(self, before: Wire) -> Bool {
  @next_id >= before.next_id and every id, message in @messages {
    id >= before.next_id or before.messages.get(id) == message
  }
}

fn Wire.message(self, id: MessageId) -> read Message {
  @messages.get(id) else panic("message {id} has been discarded")
}

fn Wire.send(edit self, messages: [Message]) -> List<MessageId> {
  claim every id, message in @messages {
    (old @messages).get(id) == message or messages.has(message)
  }

  claim @extends(old self)
  claim result.size == messages.size
    and every at, id in result { @messages.get(id) == messages[at] }

  var ids = List<MessageId>()
  for done, message in messages {
    invariant ids.size == done and every at, id in ids { @messages.get(id) == messages[at] }

    @messages[@next_id] = message
    ids.push(@next_id)
    @next_id += 1
  }

  ids
}

pub type Cluster {
  pub readonly dimensions: Dimensions,
  pub readonly machines: List<Machine>,
  pub readonly history: List<Edit> = [],  // every edit that was made, which no node can read
  wire: Wire = Wire {},
}
  claim every id, machine in @machines {
    machine.node.id == id
      and machine.node.node_count() == @machines.size
      and machine.node.grid.dimensions == @dimensions
  }

  // All that a node shows is on its disk.
  claim every machine in @machines { machine.node.grid.is_merge_of(machine.journal) }

  // No edit is made up, and none is lost.
  claim every machine in @machines {
    every change in machine.journal { @history.has(change) }
  }

  claim every change in @history {
    change.stamp.author < @machines.size and @machines[change.stamp.author].node.grid.covers(change)
  }

  // No two edits have the same stamp, and each node's stamps only go up, across restarts too.
  claim every later in 0..@history.size {
    every earlier in 0..later {
      @history[earlier].stamp.author != @history[later].stamp.author
        or @history[earlier].stamp < @history[later].stamp
    }
  }

  // A message is still true however late it comes, since its sender never forgets.
  claim every _, message in @wire.messages {
    message.from < @machines.size
      and @machines[message.from].node.may_send(message)
      and every change in message.edits { @history.has(change) }
  }

  // A node only stops offering an edit to a peer that has no need of it.
  claim every machine in @machines {
    every peer in 0..@machines.size {
      every change: Edit {
        if machine.node.has_passed_on(peer, change) { @machines[peer].node.grid.covers(change) }
      }
    }
  }

  // Nothing makes a node forget an edit that it has seen, or takes one out of the history.
  claim every method { @extends(old self) }

  // Once every node has every edit, only a new edit or a restart gives one more to offer.
  claim every method except [make_edit, restart] { @winds_down_from(old self) }

spec fn Cluster.extends(self, before: Cluster) -> Bool {
  @machines.size == before.machines.size
    and @dimensions == before.dimensions
    and before.history.is_prefix_of(@history)
    and @wire.extends(before.wire)
    and every id, machine in before.machines {
      every change: Edit {
        if machine.node.grid.covers(change) { @machines[id].node.grid.covers(change) }
      }
    }
}

spec fn Cluster.winds_down_from(self, before: Cluster) -> Bool {
  @history == before.history
    and @machines.size == before.machines.size
    and (not before.is_caught_up()
      or (@is_caught_up() and every id, machine in @machines {
        machine.node.owes_no_more_than(before.machines[id].node)
      }))
}

// Whether no edit has been made since `before`, and the same nodes are up.
spec fn Cluster.has_only_talked(self, before: Cluster) -> Bool {
  @history == before.history
    and @machines.size == before.machines.size
    and every id, machine in @machines { machine.is_up == before.machines[id].is_up }
}

// Whether every node has merged every edit that was ever made.
spec fn Cluster.is_caught_up(self) -> Bool {
  every machine in @machines {
    every change in @history { machine.node.grid.covers(change) }
  }
}

pub fn Cluster.new(node_count: Size, dimensions: Dimensions) -> Cluster {
  machines =
    List.filled_by(node_count, id => Machine { node: Node.start(id, node_count, dimensions, []) })
  Cluster { dimensions, machines }
}

// Returns what the node's entry spells. This changes only how far the node has numbered its grid.
pub fn Cluster.count_to_answer(
  edit self,
  id: NodeId,
  number: EntryNumber,
  direction: Direction,
) -> Answer? {
  require id < @machines.size and @machines[id].is_up

  @machines[id].node.count_to_answer(number, direction)
}

// Like the other steps, this returns the messages that it sent. The new edit ends the history.
pub fn Cluster.make_edit(
  edit self,
  id: NodeId,
  square: Square,
  action: Action,
  now: Moment,
) -> List<MessageId> {
  require id < @machines.size and @machines[id].is_up
  claim @history.last() is some(made)
    and @history == old @history + [made]
    and made.square == square
    and made.action == action
    and (old self).machines[id].node.may_stamp(made.stamp, now)

  // No stamp's time is made up, so stamps never run ahead of every clock.
  claim @history.last() is some(made)
    and (made.stamp.time == now
      or any earlier in old @history { earlier.stamp.time == made.stamp.time })

  effects = @machines[id].node.make_edit(square, action, now)
  @machines[id].journal.extend(effects.save)
  @history.extend(effects.save)
  @wire.send(effects.send)
}

pub fn Cluster.offer_again(edit self, id: NodeId) -> List<MessageId> {
  require id < @machines.size and @machines[id].is_up
  claim @has_only_talked(old self)
    and identical(@machines[id].node.grid, (old self).machines[id].node.grid)

  // Each peer that the node still owes anything is sent all of it, in one offer.
  claim every peer: NodeId {
    every change: Edit {
      if @machines[id].node.owes(peer, change) {
        any sent in result { @wire.messages.get(sent) is some(offer) and offer.to == peer }
      }
    }
  }

  claim every sent in result {
    @wire.messages.get(sent) is some(offer) and @machines[id].node.is_full_offer(offer)
  }

  @wire.send(@machines[id].node.offer_again())
}

pub fn Cluster.message(self, id: MessageId) -> read Message { @wire.message(id) }

// An offer is merged and answered. A receipt isn't answered, and ends the offers of its edits.
spec fn Cluster.has_handled(self, message: Message, replies: [MessageId]) -> Bool {
  @machines.get(message.to) is some(machine) and match message.kind {
    :offer => (every change in message.edits { machine.node.grid.covers(change) })
      and replies is [id]
      and @wire.messages.get(id)
        == Message { from: message.to, to: message.from, kind: :receipt, edits: message.edits }
    :receipt => replies.is_empty()
      and every change in message.edits { not machine.node.owes(message.from, change) }
  }
}

// The message stays on the wire until it's discarded, so it can be delivered again.
pub fn Cluster.deliver(edit self, id: MessageId) -> List<MessageId> {
  require @machines[@message(id).to].is_up
  claim @has_only_talked(old self)
  claim (old @wire.messages).get(id) is some(message) and @has_handled(message, result)

  message = @wire.message(id)
  effects = @machines[message.to].node.receive(message)
  @machines[message.to].journal.extend(effects.save)
  @wire.send(effects.send)
}

pub fn Cluster.discard(edit self, id: MessageId) { @wire.messages.swap_remove(id) }

pub fn Cluster.crash(edit self, id: NodeId) { @machines[id].is_up = false }

// Replaces the node with a new one, which knows only what's in the journal.
pub fn Cluster.restart(edit self, id: NodeId) {
  claim every square: Square {
    if @dimensions.has(square) {
      @machines[id].node.grid.content(square) == (old self).machines[id].node.grid.content(square)
    }
  }

  claim every answer: Answer {
    @machines[id].node.grid.clue(answer) == (old self).machines[id].node.grid.clue(answer)
  }

  // The receipts were only in memory, so it has its whole grid to offer again.
  claim @machines[id].is_up and every peer: NodeId {
    every change: Edit { not @machines[id].node.has_passed_on(peer, change) }
  }

  node = Node.start(id, @machines.size, @dimensions, @machines[id].journal)
  proof same_edits_show_the_same(@machines[id].node.grid, node.grid, @machines[id].journal)
  proof same_edits_cover_the_same(@machines[id].node.grid, node.grid, @machines[id].journal)

  // Dropping the edits that have been replaced keeps restarts from getting ever slower.
  @machines[id].journal.retain(change => node.grid.holds(change))
  @machines[id].node = node
  @machines[id].is_up = true
}

// Whether every node is up, and has nothing left to offer.
pub fn Cluster.is_quiet(self) -> Bool {
  @machines.all(machine => machine.is_up and not machine.node.is_waiting())
}
