// Convergence and order. These hold of every Cluster, and so after any run of losses, repeats and
// crashes.
part of cluster

// Whether two copies have the same squares and the same clues.
spec fn are_identical(a: Grid, b: Grid) -> Bool {
  (every square: Square { a.content(square) == b.content(square) })
    and every answer: Answer { a.clue(answer) == b.clue(answer) }
}

pub spec fn Cluster.has_identical_copies(self) -> Bool {
  every a in @machines {
    every b in @machines { are_identical(a.node.grid, b.node.grid) }
  }
}

// Nodes that have every edit have identical copies, even while they're still making offers.
pub proof fn caught_up_nodes_agree(cluster: Cluster) {
  require cluster.is_caught_up()

  claim every machine in cluster.machines { machine.node.grid.is_merge_of(cluster.history) }
  claim cluster.has_identical_copies()

  prove every a in cluster.machines {
    every b in cluster.machines { are_identical(a.node.grid, b.node.grid) }
  } by {
    same_edits_show_the_same(a.node.grid, b.node.grid, cluster.history)
  }
}

// Once no node has anything left to offer, each has merged every edit that was ever made.
pub proof fn quiet_nodes_have_every_edit(cluster: Cluster, id: NodeId) {
  require cluster.is_quiet(), id < cluster.machines.size

  claim cluster.machines[id].node.grid.is_merge_of(cluster.history)
}

// Quiet nodes are caught up, and so they agree.
pub proof fn quiet_nodes_agree(cluster: Cluster) {
  require cluster.is_quiet()

  claim cluster.has_identical_copies()

  prove every id, machine in cluster.machines {
    machine.node.grid.is_merge_of(cluster.history)
  } by {
    quiet_nodes_have_every_edit(cluster, id)
  }

  caught_up_nodes_agree(cluster)
}

// Different edits have different stamps, so the tie-break in `Edit.is_after` never picks a winner.
pub proof fn stamps_alone_decide(cluster: Cluster, a: Edit, b: Edit) {
  require cluster.history.has(a), cluster.history.has(b)

  claim (a.stamp == b.stamp) == (a == b)
  claim a.is_after(b) == (a.stamp > b.stamp)
}

// Every step extends a cluster, so this covers any run of edits, crashes and network faults.
pub proof fn no_clue_is_lost(before: Cluster, after: Cluster, id: NodeId, answer: Answer) {
  require after.extends(before), id < before.machines.size
  require before.machines[id].node.grid.clue(answer) is not none

  spec had = before.machines[id].node.grid
  spec has = after.machines[id].node.grid
  claim has.clue(answer) == had.clue(answer) or has.has_replaced(had, answer)

  only_a_later_edit_replaces_a_clue(had, has, answer)
}
