// The proofs that what a node has replied stays true. None of this is built into the program.
part of cluster

// A node only replies to a request that's in its log, and with the answer that it got there.
pub proof fn replies_were_confirmed(cluster: Cluster, node: NodeId, reply: Reply) {
  require cluster.has_replied(node, reply)

  spec past = cluster.nodes[node].history()
  claim any at in 0..past.requests.size { past.gave(at, reply.id, reply.answer) }

  history.answers_were_given(past, past.requests.size, reply.id)
}

// Two replies to one request are the same, whoever gave them and whenever.
pub proof fn replies_agree(cluster: Cluster, a: NodeId, ours: Reply, b: NodeId, theirs: Reply) {
  require cluster.has_replied(a, ours), cluster.has_replied(b, theirs), ours.id == theirs.id
  claim ours.answer == theirs.answer

  one_book_follows(cluster, a, b)
}

// If a node ever said that a pilot takes a ship, that pilot was next in turn, and is still that
// ship's pilot in the node's roster.
pub proof fn replied_assignments_stand(cluster: Cluster, id: NodeId, reply: Reply, pilot: Text) {
  require cluster.has_replied(id, reply), reply.answer == :roster(:assigned(pilot))

  spec past = cluster.nodes[id].history()
  claim any at, request in past.requests {
    request.id == reply.id
      and past.was_turn_of(at, pilot)
      and request.order is :assign(ship, _)
      and cluster.nodes[id].book.roster.jobs.get(ship) == pilot
  }

  replies_were_confirmed(cluster, id, reply)
  prove every at, request in past.requests {
    if past.gave(at, reply.id, reply.answer) {
      past.was_turn_of(at, pilot)
        and request.order is :assign(ship, _)
        and cluster.nodes[id].book.roster.jobs.get(ship) == pilot
    }
  } by {
    history.assignments_stand(past, at, reply.id, pilot)
  }
}

// Once any node has said that a change is withdrawn, it changes the voters in no node's log.
pub proof fn withdrawals_stand(cluster: Cluster, a: NodeId, reply: Reply, b: NodeId, at: Size) {
  require cluster.has_replied(a, reply), b < cluster.nodes.size

  spec past = cluster.nodes[b].history()
  claim if past.requests.get(at) is some(request) and reply.answer == :withdrawn(request.id) {
    past.keeps_voters(at)
  }

  if at < past.requests.size { history.changes_are_answered(past, at) }
  one_book_follows(cluster, a, b)
}

// What a node has replied about a waiting, renamed or cancelled ship holds in every roster that's
// as far on.
pub proof fn replies_about_the_line_stand(cluster: Cluster, a: NodeId, reply: Reply, b: NodeId) {
  require cluster.has_replied(a, reply), b < cluster.nodes.size
  require cluster.nodes[a].applied <= cluster.nodes[b].applied

  spec past = cluster.nodes[a].history()
  spec roster = cluster.nodes[b].book.roster
  claim any at, request in past.requests {
    past.gave(at, reply.id, reply.answer)
      and history.is_borne_out(request.order, reply.answer, roster)
  }

  replies_were_confirmed(cluster, a, reply)
  later_books_follow(cluster, a, b)
  prove every at, request in past.requests {
    if past.gave(at, reply.id, reply.answer) {
      history.is_borne_out(request.order, reply.answer, roster)
    }
  } by {
    history.answers_are_borne_out(past, at, reply.id, reply.answer)
    history.later_rosters_bear_out(
      request.order,
      reply.answer,
      cluster.nodes[a].book.roster,
      roster,
    )
  }
}

// Once any node has said that a ship is cancelled or renamed, the name that it had has a pilot in
// no node's roster.
pub proof fn dropped_names_use_no_turn(cluster: Cluster, a: NodeId, reply: Reply, b: NodeId) {
  require cluster.has_replied(a, reply), b < cluster.nodes.size
  require reply.answer is :roster(:cancelled | :renamed(_))

  spec past = cluster.nodes[a].history()
  claim any at, request in past.requests {
    past.gave(at, reply.id, reply.answer)
      and history.dropped_name(request.order, reply.answer) is some(ship)
      and not cluster.nodes[b].book.roster.jobs.has(ship)
  }

  replies_about_the_line_stand(cluster, a, reply, a)
  one_book_follows(cluster, a, b)
}
