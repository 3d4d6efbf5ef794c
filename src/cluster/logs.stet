// The proofs that all the nodes keep one log, and so one roster. None of this is built into the
// program.
part of cluster

// No two nodes ever confirm different entries for the same slot.
pub proof fn no_rival_logs(cluster: Cluster, a: NodeId, b: NodeId, slot: Size) {
  require a < cluster.nodes.size, b < cluster.nodes.size
  claim if cluster.nodes[a].replica.saved.log.get(slot) is some(ours)
      and cluster.nodes[b].replica.saved.log.get(slot) is some(theirs) {
    ours.proposal.entry == theirs.proposal.entry
  }

  agreement.honest_nodes_agree(saved_by(cluster.nodes), slot)
}

// Two nodes that have applied as many entries have the same roster, voters and answers.
pub proof fn no_rival_rosters(cluster: Cluster, a: NodeId, b: NodeId) {
  require a < cluster.nodes.size, b < cluster.nodes.size
  require cluster.nodes[a].applied == cluster.nodes[b].applied
  claim identical(cluster.nodes[a].book, cluster.nodes[b].book)

  (ours, theirs) = (cluster.nodes[a].replica.saved.log, cluster.nodes[b].replica.saved.log)
  prove every slot in 0..cluster.nodes[a].applied {
    ours[slot].proposal.entry == theirs[slot].proposal.entry
  } by {
    no_rival_logs(cluster, a, b, slot)
  }
}

// A node that's further on has every answer that one behind it has, and every ship's pilot.
pub proof fn later_books_follow(cluster: Cluster, behind: NodeId, ahead: NodeId) {
  require behind < cluster.nodes.size, ahead < cluster.nodes.size
  require cluster.nodes[behind].applied <= cluster.nodes[ahead].applied
  claim cluster.nodes[ahead].book.follows(cluster.nodes[behind].book)

  (ours, theirs) = (cluster.nodes[behind].replica.saved.log, cluster.nodes[ahead].replica.saved.log)
  prove every slot in 0..ours.size { ours[slot].proposal.entry == theirs[slot].proposal.entry } by {
    no_rival_logs(cluster, behind, ahead, slot)
  }

  diary.requests_only_grow(theirs, ours.size, theirs.size)
  (short, long) = (cluster.nodes[behind].history(), cluster.nodes[ahead].history())
  history.books_only_grow(long, short.requests.size, long.requests.size)
}

// Of any two nodes, one's book is the other's at a later time, or the same.
proof fn one_book_follows(cluster: Cluster, a: NodeId, b: NodeId) {
  require a < cluster.nodes.size, b < cluster.nodes.size
  claim cluster.nodes[a].book.follows(cluster.nodes[b].book)
    or cluster.nodes[b].book.follows(cluster.nodes[a].book)

  if cluster.nodes[a].applied <= cluster.nodes[b].applied {
    later_books_follow(cluster, a, b)
  } else {
    later_books_follow(cluster, b, a)  // It's b that's behind.
  }
}

// A log holds only requests that someone made.
pub proof fn requests_were_made(cluster: Cluster, id: NodeId, slot: Size) {
  require id < cluster.nodes.size, slot < cluster.nodes[id].replica.saved.log.size

  spec proposal = cluster.nodes[id].replica.saved.log[slot].proposal
  claim every request in proposal.entry.requests { cluster.was_asked(request) }

  agreement.someone_wrote(proposal, saved_by(cluster.nodes))
}

// The voters for each slot are the first voters, changed just as the requests before it asked.
pub proof fn voters_change_as_asked(cluster: Cluster, id: NodeId, slot: Size) {
  require id < cluster.nodes.size, slot <= cluster.nodes[id].replica.saved.log.size

  spec saved = cluster.nodes[id].replica.saved
  claim voters_for(slot, saved.founders, saved.log)
    == voters_after(cluster.harbor.founders, requests_in(saved.log, slot))

  if slot > 0 {
    agreement.entries_name_wanted_voters(saved_by(cluster.nodes), id, slot - 1)
  }
}

// The voters in a node's book, which it shows, are those whose votes it counts.
pub proof fn shown_voters_decide(cluster: Cluster, id: NodeId) {
  require id < cluster.nodes.size
  claim cluster.nodes[id].book.voters == cluster.nodes[id].replica.saved.voters()

  voters_change_as_asked(cluster, id, cluster.nodes[id].applied)
}

// Each entry in a log was voted for by a majority of the voters that the entry before it named.
pub proof fn a_majority_voted(cluster: Cluster, id: NodeId, slot: Size) {
  require id < cluster.nodes.size, slot < cluster.nodes[id].replica.saved.log.size

  spec saved = cluster.nodes[id].replica.saved
  spec tally = saved.log[slot]
  claim has_majority(tally.ayes, voters_for(slot, saved.founders, saved.log))
  claim every from in tally.ayes {
    was_said(:voted(Vote { from, slot, ballot: tally.proposal.ballot }), saved_by(cluster.nodes))
  }
}
