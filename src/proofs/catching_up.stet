// Getting messages through makes the copies agree, and then makes the nodes quiet.
//
// A claim can't take a step, so these functions take the steps, from any state that a Cluster can
// be in, and claim how they end. Only tests call them.
part of cluster

// All that can happen to a cluster. Losing a message is discarding it before it's delivered.
type Incident =
  | make_edit(NodeId, Square, Action, Moment)
  | offer_again(NodeId)
  | deliver(MessageId)
  | discard(MessageId)
  | crash(NodeId)
  | restart(NodeId)

spec fn are_calm(incidents: [Incident]) -> Bool {
  every incident in incidents { incident is not :make_edit(_, _, _, _) | :restart(_) }
}

fn is_running(cluster: Cluster, id: NodeId) -> Bool {
  id < cluster.machines.size and cluster.machines[id].is_up
}

fn can_deliver(cluster: Cluster, id: MessageId) -> Bool {
  cluster.wire.messages.get(id) is some(message) and is_running(cluster, message.to)
}

// Skips the incidents that can't happen.
fn undergo(edit cluster: Cluster, incidents: [Incident]) {
  claim cluster.extends(old cluster)
  claim if are_calm(incidents) { cluster.winds_down_from(old cluster) }
  claim if incidents.is_empty() { identical(cluster, old cluster) }

  for incident in incidents {
    invariant cluster.extends(old cluster)
    invariant if are_calm(incidents) { cluster.winds_down_from(old cluster) }

    match incident {
      :make_edit(id, square, action, now) => if is_running(cluster, id)
          and cluster.dimensions.has(square) {
        _ = cluster.make_edit(id, square, action, now)
      }
      :offer_again(id) => if is_running(cluster, id) { _ = cluster.offer_again(id) }
      :deliver(id) => if can_deliver(cluster, id) { _ = cluster.deliver(id) }
      :discard(id) => cluster.discard(id)
      :crash(id) => if id < cluster.machines.size { cluster.crash(id) }
      :restart(id) => if id < cluster.machines.size { cluster.restart(id) }
    }
  }
}

type Outcome = offer_lost | receipt_lost | complete

// A node's timer fires. If it makes this peer an offer, that arrives after any incidents at all,
// and its receipt after any others. Those may be steps of other exchanges, so exchanges can
// overlap.
fn exchange(
  edit cluster: Cluster,
  from: NodeId,
  to: NodeId,
  before_offer: [Incident] = [],
  before_receipt: [Incident] = [],
) -> Outcome {
  require is_running(cluster, from), is_running(cluster, to)

  // One offer that arrives, however late, gives the peer all that the node had when it sent it.
  claim if result is not :offer_lost {
    every change: Edit {
      if (old cluster).machines[from].node.grid.covers(change) {
        cluster.machines[to].node.grid.covers(change)
      }
    }
  }

  // Once every node has every edit, one receipt that arrives ends the offers to that peer.
  spec is_calm = are_calm(before_offer) and are_calm(before_receipt)
  claim if result is :complete and is_calm and (old cluster).is_caught_up() {
    every change: Edit { not cluster.machines[from].node.owes(to, change) }
  }

  claim cluster.extends(old cluster)
  claim if is_calm { cluster.winds_down_from(old cluster) }
  claim if before_offer.is_empty() and before_receipt.is_empty() {
    result is :complete and cluster.has_only_talked(old cluster)
  }

  offers = cluster.offer_again(from)
  offer = offers.first_where(id => cluster.message(id).to == to) else {
    prove every change: Edit { not cluster.machines[from].node.owes(to, change) }
    proof offer_is_enough(cluster, from, to, [], cluster)
    return :complete
  }

  spec offered = cluster
  spec sent = cluster.message(offer)
  replies = deliver_after(edit cluster, before_offer, offer) else {
    proof steps_add_up(old cluster, offered, cluster)
    return :offer_lost
  }

  proof steps_add_up(old cluster, offered, cluster)
  proof offer_is_enough(offered, from, to, sent.edits, cluster)

  spec answered = cluster
  has_arrived = deliver_after(edit cluster, before_receipt, replies[0]) is not none
  proof steps_add_up(old cluster, answered, cluster)
  proof steps_add_up(offered, answered, cluster)
  if has_arrived { :complete } else { :receipt_lost }
}

// Returns the replies, or none if the message has been lost or its receiver is down by then.
fn deliver_after(edit cluster: Cluster, incidents: [Incident], id: MessageId) -> List<MessageId>? {
  require cluster.wire.messages.has(id)
  claim (old cluster).wire.messages.get(id) is some(message)
    and (result is not some(replies) or cluster.has_handled(message, replies))
    and (not incidents.is_empty() or (result is not none) == is_running(old cluster, message.to))

  claim cluster.extends(old cluster)
  claim if are_calm(incidents) { cluster.winds_down_from(old cluster) }
  claim if incidents.is_empty() { cluster.has_only_talked(old cluster) }

  undergo(edit cluster, incidents)
  if not can_deliver(cluster, id) { return none }

  spec waited = cluster
  replies = cluster.deliver(id)
  proof steps_add_up(old cluster, waited, cluster)
  replies
}

proof fn steps_add_up(first: Cluster, second: Cluster, third: Cluster) {
  require second.extends(first), third.extends(second)

  claim third.extends(first)
  claim if second.winds_down_from(first) and third.winds_down_from(second) {
    third.winds_down_from(first)
  }
}

// Whatever a node holds and doesn't owe a peer, the peer has already.
proof fn offer_is_enough(
  before: Cluster,
  from: NodeId,
  to: NodeId,
  offered: [Edit],
  after: Cluster,
) {
  require from < before.machines.size, to < before.machines.size, after.extends(before)
  require every change: Edit {
    if before.machines[from].node.owes(to, change) { offered.has(change) }
  }

  require every change in offered { after.machines[to].node.grid.covers(change) }

  claim every change: Edit {
    if before.machines[from].node.grid.covers(change) {
      after.machines[to].node.grid.covers(change)
    }
  }

  winners_are_enough(before.machines[from].node.grid, after.machines[to].node.grid)
}

// Every node gets one exchange through to every other. All other messages stay undelivered.
fn exchange_all(edit cluster: Cluster) {
  require cluster.machines.all(machine => machine.is_up)

  // One round gives every node every edit, and so the same grid (`caught_up_nodes_agree`).
  claim cluster.is_caught_up()

  // So the next one leaves no node with anything to offer.
  claim if (old cluster).is_caught_up() { cluster.is_quiet() }
  claim cluster.has_only_talked(old cluster)
  claim terminates

  for from in 0..cluster.machines.size {
    invariant cluster.has_only_talked(old cluster)
    invariant if (old cluster).is_caught_up() {
      cluster.is_caught_up() and is_quiet_before(cluster, from, 0)
    }

    invariant every change in cluster.history {
      every machine in cluster.machines {
        if change.stamp.author < from { machine.node.grid.covers(change) }
      }
    }

    for to in 0..cluster.machines.size {
      invariant cluster.has_only_talked(old cluster)
      invariant if (old cluster).is_caught_up() {
        cluster.is_caught_up() and is_quiet_before(cluster, from, to)
      }

      invariant every change in cluster.history {
        every id, machine in cluster.machines {
          if change.stamp.author < from or (change.stamp.author == from and id < to) {
            machine.node.grid.covers(change)
          }
        }
      }

      _ = exchange(edit cluster, from, to)
    }
  }
}

// Whether nothing is owed on the links that a round visits before this one.
spec fn is_quiet_before(cluster: Cluster, from: Int, to: Int) -> Bool {
  every id, machine in cluster.machines {
    every peer: NodeId {
      every change: Edit {
        not machine.node.owes(peer, change) or (id, peer) >= (from, to)
      }
    }
  }
}
