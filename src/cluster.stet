// All of the nodes, their disks and the messages between them, with one method for each thing that
// can happen. The caller chooses what happens next, so it can lose, repeat and reorder messages and
// crash nodes as it likes.
//
// A step saves first, and then sends. So a crash partway through one is the same as a crash before
// it, or else a crash after it that also loses its messages.
part proofs/cluster

import ./edits { Action, Edit, Square }
import ./grid { Dimensions, same_edits_cover_the_same, same_edits_show_the_same }
import ./node { Message, Node }
import ./stamps { NodeId }

pub type MessageId = Int

pub type Machine {
  pub readonly node: Node,  // the machine's memory, which a restart replaces
  pub readonly is_up: Bool = true,
  journal: List<Edit> = [],  // its disk
}

type Wire { messages: Map<MessageId, Message> = Map(), next_id: MessageId = 0 }

fn Wire.send(edit self, messages: [Message]) -> List<MessageId> {
  claim every id, message in @messages {
    (old @messages).get(id) == message or messages.has(message)
  }

  var ids = List<MessageId>()
  for message in messages {
    @messages[@next_id] = message
    ids.push(@next_id)
    @next_id += 1
  }

  ids
}

pub type Cluster {
  pub readonly dimensions: Dimensions,
  pub readonly machines: List<Machine>,
  pub readonly history: List<Edit> = [],  // every edit that was made, which no node can read
  wire: Wire = Wire {},
}
  claim every id, machine in @machines {
    machine.node.id == id
      and machine.node.node_count() == @machines.size
      and machine.node.grid.dimensions == @dimensions
  }

  // All that a node shows is on its disk.
  claim every machine in @machines { machine.node.grid.is_merge_of(machine.journal) }

  // No edit is made up, and none is lost.
  claim every machine in @machines {
    every change in machine.journal { @history.has(change) }
  }

  claim every change in @history {
    change.stamp.author < @machines.size and @machines[change.stamp.author].node.grid.covers(change)
  }

  // No two edits have the same stamp, and each node's stamps only go up, across restarts too.
  claim every later in 0..@history.size {
    every earlier in 0..later {
      @history[earlier].stamp.author != @history[later].stamp.author
        or @history[earlier].stamp < @history[later].stamp
    }
  }

  // A message is still true however late it comes, since its sender never forgets.
  claim every _, message in @wire.messages {
    message.from < @machines.size
      and @machines[message.from].node.may_send(message)
      and every change in message.edits { @history.has(change) }
  }

  // A node only stops offering an edit to a peer that has no need of it.
  claim every machine in @machines {
    every peer in 0..@machines.size {
      every change: Edit {
        if machine.node.has_passed_on(peer, change) { @machines[peer].node.grid.covers(change) }
      }
    }
  }

  // Nothing makes a node forget an edit that it has seen, or takes one out of the history.
  claim every method {
    @machines.size == old @machines.size
      and (old @history).is_prefix_of(@history)
      and every id, before in old @machines {
        every change: Edit {
          if before.node.grid.covers(change) { @machines[id].node.grid.covers(change) }
        }
      }
  }

pub fn Cluster.new(node_count: Size, dimensions: Dimensions) -> Cluster {
  machines =
    List.filled_by(node_count, id => Machine { node: Node.start(id, node_count, dimensions, []) })
  Cluster { dimensions, machines }
}

// Like the other steps, this returns the messages that it sent. The new edit ends the history.
pub fn Cluster.make_edit(
  edit self,
  id: NodeId,
  square: Square,
  action: Action,
  now: Moment,
) -> List<MessageId> {
  require id < @machines.size and @machines[id].is_up
  claim @history.last() is some(made)
    and @history == old @history + [made]
    and made.square == square
    and made.action == action
    and (old self).machines[id].node.may_stamp(made.stamp, now)

  // No stamp's time is made up, so stamps never run ahead of every clock.
  claim @history.last() is some(made)
    and (made.stamp.time == now
      or any earlier in old @history { earlier.stamp.time == made.stamp.time })

  effects = @machines[id].node.make_edit(square, action, now)
  @machines[id].journal.extend(effects.save)
  @history.extend(effects.save)
  @wire.send(effects.send)
}

pub fn Cluster.offer_again(edit self, id: NodeId) -> List<MessageId> {
  require id < @machines.size and @machines[id].is_up

  @wire.send(@machines[id].node.offer_again())
}

pub fn Cluster.message(self, id: MessageId) -> read Message {
  @wire.messages.get(id) else panic("message {id} has been discarded")
}

// The message stays on the wire until it's discarded, so it can be delivered again.
pub fn Cluster.deliver(edit self, id: MessageId) -> List<MessageId> {
  require @machines[@message(id).to].is_up

  message = copy @message(id)
  effects = @machines[message.to].node.receive(message)
  @machines[message.to].journal.extend(effects.save)
  @wire.send(effects.send)
}

pub fn Cluster.discard(edit self, id: MessageId) { @wire.messages.swap_remove(id) }

pub fn Cluster.crash(edit self, id: NodeId) { @machines[id].is_up = false }

// Replaces the node with a new one, which knows only what's in the journal.
pub fn Cluster.restart(edit self, id: NodeId) {
  claim every square: Square {
    if @dimensions.has(square) {
      @machines[id].node.grid.content(square) == (old self).machines[id].node.grid.content(square)
    }
  }

  node = Node.start(id, @machines.size, @dimensions, @machines[id].journal)
  proof same_edits_show_the_same(@machines[id].node.grid, node.grid, @machines[id].journal)
  proof same_edits_cover_the_same(@machines[id].node.grid, node.grid, @machines[id].journal)

  // Dropping the edits that have been replaced keeps restarts from getting ever slower.
  @machines[id].journal.retain(change => node.grid.holds(change))
  @machines[id].node = node
  @machines[id].is_up = true
}

// Whether every node is up, and has nothing left to offer.
pub fn Cluster.is_quiet(self) -> Bool {
  @machines.all(machine => machine.is_up and not machine.node.is_waiting())
}
