// All of the nodes, their disks and the messages between them, with one method for each thing that
// can happen. The caller chooses what happens next, so it can lose, repeat and reorder messages and
// crash nodes as it likes.
//
// A step saves first, and then sends. So a crash partway through one is the same as a crash before
// it, or else a crash after it that also loses its messages.
import ./edits { Action, Edit, Square }
import ./grid { Dimensions }
import ./node { Message, Node }
import ./stamps { NodeId }

pub type MessageId = Int

pub type Machine {
  pub readonly node: Node,  // the machine's memory, which a restart replaces
  pub readonly is_up: Bool = true,
  journal: List<Edit> = [],  // its disk
}

type Wire { messages: Map<MessageId, Message> = Map(), next_id: MessageId = 0 }

fn Wire.send(edit self, messages: [Message]) -> List<MessageId> {
  var ids = List<MessageId>()
  for message in messages {
    @messages[@next_id] = message
    ids.push(@next_id)
    @next_id += 1
  }

  ids
}

pub type Cluster {
  pub readonly dimensions: Dimensions,
  pub readonly machines: List<Machine>,
  pub readonly history: List<Edit> = [],  // every edit that was made, which no node can read
  wire: Wire = Wire {},
}

pub fn Cluster.new(node_count: Size, dimensions: Dimensions) -> Cluster {
  machines =
    List.filled_by(node_count, id => Machine { node: Node.start(id, node_count, dimensions, []) })
  Cluster { dimensions, machines }
}

// Like the other steps, this returns the messages that it sent. The new edit ends the history.
pub fn Cluster.make_edit(
  edit self,
  id: NodeId,
  square: Square,
  action: Action,
  now: Moment,
) -> List<MessageId> {
  require id < @machines.size and @machines[id].is_up

  effects = @machines[id].node.make_edit(square, action, now)
  @machines[id].journal.extend(effects.save)
  @history.extend(effects.save)
  @wire.send(effects.send)
}

pub fn Cluster.offer_again(edit self, id: NodeId) -> List<MessageId> {
  require id < @machines.size and @machines[id].is_up

  @wire.send(@machines[id].node.offer_again())
}

pub fn Cluster.message(self, id: MessageId) -> read Message {
  @wire.messages.get(id) else panic("message {id} has been discarded")
}

// The message stays on the wire until it's discarded, so it can be delivered again.
pub fn Cluster.deliver(edit self, id: MessageId) -> List<MessageId> {
  require @machines[@message(id).to].is_up

  message = copy @message(id)
  effects = @machines[message.to].node.receive(message)
  @machines[message.to].journal.extend(effects.save)
  @wire.send(effects.send)
}

pub fn Cluster.discard(edit self, id: MessageId) { @wire.messages.swap_remove(id) }

pub fn Cluster.crash(edit self, id: NodeId) { @machines[id].is_up = false }

// Replaces the node with a new one, which knows only what's in the journal.
pub fn Cluster.restart(edit self, id: NodeId) {
  @machines[id].node = Node.start(id, @machines.size, @dimensions, @machines[id].journal)
  @machines[id].is_up = true
}

// Whether every node is up, and has nothing left to offer.
pub fn Cluster.is_quiet(self) -> Bool {
  @machines.all(machine => machine.is_up and not machine.node.is_waiting())
}
