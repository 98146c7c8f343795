// Getting messages through makes the copies agree. A claim can't take a step, so these functions
// take the steps, from any state that a Cluster can be in, and claim how they end. Only tests call
// them.
part of cluster

// All that can happen to a cluster. Losing a message is discarding it before it's delivered.
type Incident =
  | make_edit(NodeId, Square, Action, Moment)
  | offer_again(NodeId)
  | deliver(MessageId)
  | discard(MessageId)
  | crash(NodeId)
  | restart(NodeId)

fn is_running(cluster: Cluster, id: NodeId) -> Bool {
  id < cluster.machines.size and cluster.machines[id].is_up
}

fn can_deliver(cluster: Cluster, id: MessageId) -> Bool {
  cluster.wire.messages.get(id) is some(message) and is_running(cluster, message.to)
}

// Skips the incidents that can't happen.
fn undergo(edit cluster: Cluster, incidents: [Incident]) {
  claim cluster.extends(old cluster)
  claim if incidents.is_empty() { identical(cluster, old cluster) }

  for done, incident in incidents {
    invariant cluster.extends(old cluster)
    invariant done > 0 or identical(cluster, old cluster)

    match incident {
      :make_edit(id, square, action, now) => if is_running(cluster, id)
          and cluster.dimensions.has(square) {
        _ = cluster.make_edit(id, square, action, now)
      }
      :offer_again(id) => if is_running(cluster, id) { _ = cluster.offer_again(id) }
      :deliver(id) => if can_deliver(cluster, id) { _ = cluster.deliver(id) }
      :discard(id) => cluster.discard(id)
      :crash(id) => if id < cluster.machines.size { cluster.crash(id) }
      :restart(id) => if id < cluster.machines.size { cluster.restart(id) }
    }
  }
}

type Outcome = offer_lost | complete

// A node's timer fires, and its offer to one peer, if it makes one, arrives after any incidents at
// all. Those include other nodes' exchanges, so exchanges may overlap.
fn exchange(edit cluster: Cluster, from: NodeId, to: NodeId, before_offer: [Incident]) -> Outcome {
  require is_running(cluster, from), is_running(cluster, to)

  // One offer that arrives, however late, gives the peer all that the node had when it sent it.
  claim if result is not :offer_lost {
    every change: Edit {
      if (old cluster).machines[from].node.grid.covers(change) {
        cluster.machines[to].node.grid.covers(change)
      }
    }
  }

  claim cluster.extends(old cluster)
  claim if before_offer.is_empty() { result is :complete and cluster.has_only_talked(old cluster) }

  offers = cluster.offer_again(from)
  offer = offers.first_where(id => cluster.message(id).to == to) else {
    prove every change: Edit { not cluster.machines[from].node.owes(to, change) }
    proof offer_is_enough(cluster, from, to, [], cluster)
    return :complete
  }

  spec offered = cluster
  spec sent = cluster.message(offer)
  undergo(edit cluster, before_offer)
  proof extends_again(old cluster, offered, cluster)
  if not can_deliver(cluster, offer) { return :offer_lost }

  spec waited = cluster
  prove cluster.message(offer) == sent
  _ = cluster.deliver(offer)
  proof extends_again(offered, waited, cluster)
  proof extends_again(old cluster, offered, cluster)
  proof offer_is_enough(offered, from, to, sent.edits, cluster)
  :complete
}

proof fn extends_again(first: Cluster, second: Cluster, third: Cluster) {
  require second.extends(first), third.extends(second)

  claim third.extends(first)
}

// Whatever a node holds and doesn't owe a peer, the peer has already.
proof fn offer_is_enough(
  before: Cluster,
  from: NodeId,
  to: NodeId,
  offered: [Edit],
  after: Cluster,
) {
  require from < before.machines.size, to < before.machines.size, after.extends(before)
  require every change: Edit {
    if before.machines[from].node.owes(to, change) { offered.has(change) }
  }

  require every change in offered { after.machines[to].node.grid.covers(change) }

  claim every change: Edit {
    if before.machines[from].node.grid.covers(change) {
      after.machines[to].node.grid.covers(change)
    }
  }

  prove every change: Edit {
    if before.machines[from].node.grid.holds(change) {
      offered.has(change) or before.machines[to].node.grid.covers(change)
    }
  }

  winners_are_enough(before.machines[from].node.grid, after.machines[to].node.grid)
}

// Every node gets one exchange through to every other. All other messages stay undelivered.
fn exchange_all(edit cluster: Cluster) {
  require cluster.machines.all(machine => machine.is_up)

  // One round gives every node every edit, and so the same grid (`caught_up_nodes_agree`).
  claim cluster.is_caught_up()
  claim cluster.has_only_talked(old cluster)
  claim terminates

  for from in 0..cluster.machines.size {
    invariant cluster.has_only_talked(old cluster)
    invariant every change in cluster.history {
      every machine in cluster.machines {
        if change.stamp.author < from { machine.node.grid.covers(change) }
      }
    }

    for to in 0..cluster.machines.size {
      invariant cluster.has_only_talked(old cluster)
      invariant every change in cluster.history {
        every id, machine in cluster.machines {
          if change.stamp.author < from or (change.stamp.author == from and id < to) {
            machine.node.grid.covers(change)
          }
        }
      }

      _ = exchange(edit cluster, from, to, [])
    }
  }
}
