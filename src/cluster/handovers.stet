// The proof that a change of voters is only answered once the old voters are no longer needed.
// None of this is built into the program.
part of cluster

// The nodes that have this slot in their saved logs, and so all the slots before it.
spec fn Cluster.holders(self, slot: Int) -> [NodeId] {
  @nodes.filter(node => node.replica.saved.log.size > slot).map(node => node.id())
}

// If this reply names new voters, a majority of them has saved the entry with that change. Or else
// a majority of later voters has: those of a later change in the entry, or those of a later slot.
spec fn Cluster.is_handed_over(self, id: NodeId, reply: Reply) -> Bool {
  opaque

  saved = @nodes[id].replica.saved
  every slot, tally in saved.log {
    every at, request in tally.proposal.entry.requests {
      if request.id == reply.id
          and request.order is :change_voters(_)
          and reply.answer is :voters(_) {
        can_take_over(@holders(slot), tally.proposal.entry.requests, at, @nodes[id].book)
          or has_majority(@holders(slot), tally.proposal.entry.next_voters)
      }
    }
  }
}

spec fn Cluster.hands_over_safely(self, step: Step) -> Bool {
  step.node < @nodes.size and every reply in step.replies { @is_handed_over(step.node, reply) }
}

// Those who voted in a slot had saved the slot before it.
proof fn voters_were_caught_up(cluster: Cluster, id: NodeId, slot: Size) {
  require id < cluster.nodes.size, slot + 1 < cluster.nodes[id].replica.saved.log.size

  spec log = cluster.nodes[id].replica.saved.log
  claim has_majority(cluster.holders(slot), log[slot].proposal.entry.next_voters)

  a_majority_voted(cluster, id, slot + 1)
  prove every from in log[slot + 1].ayes { cluster.holders(slot).has(from) } by {
    is_holder(cluster, from, slot)
  }

  more_nodes_keep_majority(
    log[slot + 1].ayes,
    cluster.holders(slot),
    log[slot].proposal.entry.next_voters,
  )
}

// A node has at least as many entries as any other has heard that it has.
proof fn reports_are_true(cluster: Cluster, id: NodeId, from: NodeId) {
  require id < cluster.nodes.size
  claim if cluster.nodes[id].contacts.log_sizes.get(from) is some(log_size) {
    from < cluster.nodes.size and log_size <= cluster.nodes[from].replica.saved.log.size
  }
}

proof fn is_holder(cluster: Cluster, id: NodeId, slot: Int) {
  claim if id < cluster.nodes.size and cluster.nodes[id].replica.saved.log.size > slot {
    cluster.holders(slot).has(id)
  }
}

proof fn more_nodes_keep_majority(fewer: [NodeId], more: [NodeId], voters: [NodeId]) {
  require every node in fewer { more.has(node) }
  claim if has_majority(fewer, voters) { has_majority(more, voters) }
}

// A change in a node's last entry is safe by what the others reported, and an earlier one by the
// votes for the entry after it.
proof fn handovers_are_saved(cluster: Cluster, id: NodeId, replies: [Reply]) {
  require id < cluster.nodes.size
  claim every reply in replies {
    if cluster.nodes[id].may_give(reply) { cluster.is_handed_over(id, reply) }
  }

  log = cluster.nodes[id].replica.saved.log
  prove every slot in 0..log.size - 1 {
    has_majority(cluster.holders(slot), log[slot].proposal.entry.next_voters)
  } by {
    voters_were_caught_up(cluster, id, slot)
  }

  known = cluster.nodes[id].contacts.holders_of(log.size - 1) + [id]
  prove every from in known { cluster.holders(log.size - 1).has(from) } by {
    reports_are_true(cluster, id, from)
    is_holder(cluster, from, log.size - 1)
  }

  prove every group: List<NodeId> {
    if has_majority(known, group) { has_majority(cluster.holders(log.size - 1), group) }
  } by {
    more_nodes_keep_majority(known, cluster.holders(log.size - 1), group)
  }
}
