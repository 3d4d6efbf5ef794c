// The proofs that what a node has replied stays true. None of this is built into the program.
part of cluster

// A node only replies to a request that's in its log, and with the answer that it got there.
pub proof fn replies_were_confirmed(cluster: Cluster, node: NodeId, reply: Reply) {
  require cluster.has_replied(node, reply)

  spec past = cluster.nodes[node].history()
  claim any at in 0..past.requests.size { past.gave(at, reply.id, reply.answer) }

  history.answers_were_given(past, past.requests.size, reply.id)
}

// Two replies to one request are the same, whoever gave them and whenever.
pub proof fn replies_agree(cluster: Cluster, a: NodeId, ours: Reply, b: NodeId, theirs: Reply) {
  require cluster.has_replied(a, ours), cluster.has_replied(b, theirs), ours.id == theirs.id
  claim ours.answer == theirs.answer

  one_book_follows(cluster, a, b)
}

// Once any node has said that a change is withdrawn, it changes the voters in no node's log.
pub proof fn withdrawals_stand(cluster: Cluster, a: NodeId, reply: Reply, b: NodeId, at: Size) {
  require cluster.has_replied(a, reply), b < cluster.nodes.size

  spec past = cluster.nodes[b].history()
  claim if past.requests.get(at) is some(request) and reply.answer == :withdrawn(request.id) {
    past.keeps_voters(at)
  }

  if at < past.requests.size { history.changes_are_answered(past, at) }
  one_book_follows(cluster, a, b)
}

// A pilot whom a node said was assigned was next in turn. And what it has replied about any ship
// holds in every roster that's as far on, including its own.
pub proof fn replies_about_ships_stand(cluster: Cluster, a: NodeId, reply: Reply, b: NodeId) {
  require cluster.has_replied(a, reply), b < cluster.nodes.size
  require cluster.nodes[a].applied <= cluster.nodes[b].applied

  spec past = cluster.nodes[a].history()
  spec (ours, theirs) = (cluster.nodes[a].book.roster, cluster.nodes[b].book.roster)
  claim any at, request in past.requests {
    past.gave(at, reply.id, reply.answer)
      and past.was_in_turn(at, reply.answer)
      and history.is_borne_out(request.order, reply.answer, theirs)
  }

  replies_were_confirmed(cluster, a, reply)
  later_books_follow(cluster, a, b)
  prove every at, request in past.requests {
    if past.gave(at, reply.id, reply.answer) {
      past.was_in_turn(at, reply.answer)
        and history.is_borne_out(request.order, reply.answer, theirs)
    }
  } by {
    // The answer was right when it was given, and each later roster still bears it out.
    history.assignments_go_in_turn(past, at, reply.id, reply.answer)
    history.answers_are_borne_out(past, at, reply.id, reply.answer)
    history.later_rosters_bear_out(request.order, reply.answer, ours, theirs)
  }
}

// Once any node has said that a ship is cancelled or renamed, the name that it had has a pilot in
// no node's roster.
pub proof fn dropped_names_use_no_turn(cluster: Cluster, a: NodeId, reply: Reply, b: NodeId) {
  require cluster.has_replied(a, reply), b < cluster.nodes.size
  require reply.answer is :roster(:cancelled | :renamed(_))

  spec past = cluster.nodes[a].history()
  claim any at, request in past.requests {
    past.gave(at, reply.id, reply.answer)
      and history.dropped_name(request.order, reply.answer) is some(ship)
      and not cluster.nodes[b].book.roster.jobs.has(ship)
  }

  replies_about_ships_stand(cluster, a, reply, a)
  one_book_follows(cluster, a, b)
}
