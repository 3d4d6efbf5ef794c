// All the nodes, and the messages on their way between them. The caller chooses what happens next,
// so what's proved here holds however messages are lost, delayed or repeated, and whoever crashes.
import ./agreement { is_honest, was_said }
import ./ballots { Vote }
import ./book { Request, voters_after }
import ./diary { has_majority, requests_in, voters_for }
import ./history
import ./node { Envelope, Harbor, Message, Node, Reply, can_take_over }
import ./replica { Saved }
import ./voters { NodeId }

pub type PacketId = Size

// What a node did in one step. It has already saved whatever it had to.
pub data Step { node: NodeId, sent: List<PacketId>, replies: List<Reply> }

pub type Cluster {
  harbor: Harbor,
  pub readonly nodes: List<Node>,
  pub readonly packets: Map<PacketId, Envelope> = Map(),
  next_packet: PacketId = 0,
  asked: ProofOnly<SpecSet<Request>> = proof_only(SpecSet<Request>()),  // Every request so far.
  told: ProofOnly<SpecSet<Told>> = proof_only(SpecSet<Told>()),         // Every reply so far.
}
  claim every node in @nodes { node.harbor == @harbor and node.is_up_to_date() }
  claim every method { @harbor == old @harbor }
  // Whatever a node has heard, or a packet reports, was really said.
  claim is_honest(saved_by(@nodes))
  claim every _, envelope in @packets {
    every fact in envelope.message.facts() { was_said(fact, saved_by(@nodes)) }
  }
  // Each request that a node has heard, or a packet passes on, was really made.
  claim every node in @nodes { @asked.has_all(node.replica.saved.diary.requests) }
  claim every _, envelope in @packets {
    every request in envelope.message.forwarded() { @asked.has(request) }
  }
  claim every method except [submit] { @asked == old @asked }
  // What a node has confirmed stays in its log, through crashes and changes of voters.
  claim every method {
    @nodes.size == old @nodes.size and every id, node in old @nodes {
      node.replica.saved.log.is_prefix_of(@nodes[id].replica.saved.log)
    }
  }
  // Whatever a node has ever replied is still in its book, and so is each ship's pilot.
  claim every told: Told {
    if @told.has(told) {
      told.node < @nodes.size
        and @nodes[told.node].book.answers.get(told.reply.id) == told.reply.answer
    }
  }
  claim every method {
    @told.has_all(old @told) and every id, node in old @nodes { @nodes[id].book.follows(node.book) }
  }

data Told { node: NodeId, reply: Reply }

// The node gave this reply in some step so far.
pub spec fn Cluster.has_replied(self, node: NodeId, reply: Reply) -> Bool {
  @told.has(Told { node, reply })
}

// This request was submitted to some node.
pub spec fn Cluster.was_asked(self, request: Request) -> Bool { @asked.has(request) }

spec fn Cluster.has_recorded(self, step: Step) -> Bool {
  every reply in step.replies { @has_replied(step.node, reply) }
}

// The nodes that have this slot in their saved logs, and so all the slots before it.
spec fn Cluster.holders(self, slot: Int) -> [NodeId] {
  @nodes.filter(node => node.replica.saved.log.size > slot).map(node => node.id())
}

// If this reply names new voters, a majority of them has saved the entry with that change. Or else
// a majority of later voters has: those of a later change in the entry, or those of a later slot.
spec fn Cluster.is_handed_over(self, id: NodeId, reply: Reply) -> Bool {
  opaque

  saved = @nodes[id].replica.saved
  every slot, tally in saved.log {
    every at, request in tally.proposal.entry.requests {
      if request.id == reply.id
          and request.order is :change_voters(_)
          and reply.answer is :voters(_) {
        can_take_over(@holders(slot), tally.proposal.entry.requests, at, @nodes[id].book)
          or has_majority(@holders(slot), tally.proposal.entry.next_voters)
      }
    }
  }
}

spec fn Cluster.hands_over_safely(self, step: Step) -> Bool {
  step.node < @nodes.size and every reply in step.replies { @is_handed_over(step.node, reply) }
}

spec fn saved_by(nodes: [Node]) -> [Saved] { nodes.map(node => node.replica.saved) }

// No two nodes ever confirm different entries for the same slot.
pub proof fn no_rival_logs(cluster: Cluster, a: NodeId, b: NodeId, slot: Size) {
  require a < cluster.nodes.size, b < cluster.nodes.size
  claim if cluster.nodes[a].replica.saved.log.get(slot) is some(ours)
      and cluster.nodes[b].replica.saved.log.get(slot) is some(theirs) {
    ours.proposal.entry == theirs.proposal.entry
  }

  agreement.honest_nodes_agree(saved_by(cluster.nodes), slot)
}

// Two nodes that have applied as many entries have the same roster, voters and answers.
pub proof fn no_rival_rosters(cluster: Cluster, a: NodeId, b: NodeId) {
  require a < cluster.nodes.size, b < cluster.nodes.size
  require cluster.nodes[a].applied == cluster.nodes[b].applied
  claim identical(cluster.nodes[a].book, cluster.nodes[b].book)

  (ours, theirs) = (cluster.nodes[a].replica.saved.log, cluster.nodes[b].replica.saved.log)
  prove every slot in 0..cluster.nodes[a].applied {
    ours[slot].proposal.entry == theirs[slot].proposal.entry
  } by {
    no_rival_logs(cluster, a, b, slot)
  }
}

// A log holds only requests that someone made.
pub proof fn requests_were_made(cluster: Cluster, id: NodeId, slot: Size) {
  require id < cluster.nodes.size, slot < cluster.nodes[id].replica.saved.log.size

  spec proposal = cluster.nodes[id].replica.saved.log[slot].proposal
  claim every request in proposal.entry.requests { cluster.was_asked(request) }

  agreement.someone_wrote(proposal, saved_by(cluster.nodes))
}

// The voters for each slot are the first voters, changed just as the requests before it asked.
pub proof fn voters_change_as_asked(cluster: Cluster, id: NodeId, slot: Size) {
  require id < cluster.nodes.size, slot <= cluster.nodes[id].replica.saved.log.size

  spec saved = cluster.nodes[id].replica.saved
  claim voters_for(slot, saved.founders, saved.log)
    == voters_after(cluster.harbor.founders, requests_in(saved.log, slot))

  if slot > 0 {
    agreement.entries_name_wanted_voters(saved_by(cluster.nodes), id, slot - 1)
  }
}

// The voters in a node's book, which it shows, are those whose votes it counts.
pub proof fn shown_voters_decide(cluster: Cluster, id: NodeId) {
  require id < cluster.nodes.size
  claim cluster.nodes[id].book.voters == cluster.nodes[id].replica.saved.voters()

  voters_change_as_asked(cluster, id, cluster.nodes[id].applied)
}

// Each entry in a log was voted for by a majority of the voters that the entry before it named.
pub proof fn a_majority_voted(cluster: Cluster, id: NodeId, slot: Size) {
  require id < cluster.nodes.size, slot < cluster.nodes[id].replica.saved.log.size

  spec saved = cluster.nodes[id].replica.saved
  spec tally = saved.log[slot]
  claim has_majority(tally.ayes, voters_for(slot, saved.founders, saved.log))
  claim every from in tally.ayes {
    was_said(:voted(Vote { from, slot, ballot: tally.proposal.ballot }), saved_by(cluster.nodes))
  }
}

// A node only replies to a request that's in its log, and with the answer that it got there.
pub proof fn replies_were_confirmed(cluster: Cluster, node: NodeId, reply: Reply) {
  require cluster.has_replied(node, reply)

  spec past = cluster.nodes[node].history()
  claim any at in 0..past.requests.size { past.gave(at, reply.id, reply.answer) }

  history.answers_were_given(past, past.requests.size, reply.id)
}

// Two replies to one request are the same, whoever gave them and whenever.
pub proof fn replies_agree(cluster: Cluster, a: NodeId, ours: Reply, b: NodeId, theirs: Reply) {
  require cluster.has_replied(a, ours), cluster.has_replied(b, theirs), ours.id == theirs.id
  claim ours.answer == theirs.answer

  if cluster.nodes[a].applied <= cluster.nodes[b].applied {
    later_books_follow(cluster, a, b)
  } else {
    later_books_follow(cluster, b, a)
  }
}

// A node that's further on has every answer that one behind it has, and every ship's pilot.
pub proof fn later_books_follow(cluster: Cluster, behind: NodeId, ahead: NodeId) {
  require behind < cluster.nodes.size, ahead < cluster.nodes.size
  require cluster.nodes[behind].applied <= cluster.nodes[ahead].applied
  claim cluster.nodes[ahead].book.follows(cluster.nodes[behind].book)

  (ours, theirs) = (cluster.nodes[behind].replica.saved.log, cluster.nodes[ahead].replica.saved.log)
  prove every slot in 0..ours.size { ours[slot].proposal.entry == theirs[slot].proposal.entry } by {
    no_rival_logs(cluster, behind, ahead, slot)
  }

  diary.requests_only_grow(theirs, ours.size, theirs.size)
  (short, long) = (cluster.nodes[behind].history(), cluster.nodes[ahead].history())
  history.books_only_grow(long, short.requests.size, long.requests.size)
}

// If a node ever said that a pilot takes a ship, that pilot was next in turn, and is still that
// ship's pilot in the node's roster.
pub proof fn replied_assignments_stand(cluster: Cluster, id: NodeId, reply: Reply, pilot: Text) {
  require cluster.has_replied(id, reply), reply.answer == :roster(:assigned(pilot))

  spec past = cluster.nodes[id].history()
  claim any at, request in past.requests {
    request.id == reply.id
      and past.was_turn_of(at, pilot)
      and request.order is :assign(ship, _)
      and cluster.nodes[id].book.roster.jobs.get(ship) == pilot
  }

  replies_were_confirmed(cluster, id, reply)
  prove every at, request in past.requests {
    if past.gave(at, reply.id, reply.answer) {
      past.was_turn_of(at, pilot)
        and request.order is :assign(ship, _)
        and cluster.nodes[id].book.roster.jobs.get(ship) == pilot
    }
  } by {
    history.assignments_stand(past, at, reply.id, pilot)
  }
}

// Once any node has said that a change is withdrawn, it changes the voters in no node's log.
pub proof fn withdrawals_stand(cluster: Cluster, a: NodeId, reply: Reply, b: NodeId, at: Size) {
  require cluster.has_replied(a, reply), b < cluster.nodes.size

  spec past = cluster.nodes[b].history()
  claim if past.requests.get(at) is some(request) and reply.answer == :withdrawn(request.id) {
    past.keeps_voters(at)
  }

  if at < past.requests.size { history.changes_are_answered(past, at) }
  if cluster.nodes[a].applied <= cluster.nodes[b].applied {
    later_books_follow(cluster, a, b)
  } else {
    later_books_follow(cluster, b, a)
  }
}

// What a node has replied about a waiting, renamed or cancelled ship holds in every roster that's
// as far on.
pub proof fn replies_about_the_line_stand(cluster: Cluster, a: NodeId, reply: Reply, b: NodeId) {
  require cluster.has_replied(a, reply), b < cluster.nodes.size
  require cluster.nodes[a].applied <= cluster.nodes[b].applied

  spec past = cluster.nodes[a].history()
  spec roster = cluster.nodes[b].book.roster
  claim any at, request in past.requests {
    past.gave(at, reply.id, reply.answer)
      and history.is_borne_out(request.order, reply.answer, roster)
  }

  replies_were_confirmed(cluster, a, reply)
  later_books_follow(cluster, a, b)
  prove every at, request in past.requests {
    if past.gave(at, reply.id, reply.answer) {
      history.is_borne_out(request.order, reply.answer, roster)
    }
  } by {
    history.answers_are_borne_out(past, at, reply.id, reply.answer)
    history.later_rosters_bear_out(
      request.order,
      reply.answer,
      cluster.nodes[a].book.roster,
      roster,
    )
  }
}

// Once any node has said that a ship is cancelled, it has a pilot in no node's roster.
pub proof fn cancellations_stand(cluster: Cluster, a: NodeId, reply: Reply, b: NodeId) {
  require cluster.has_replied(a, reply), reply.answer == :roster(:cancelled), b < cluster.nodes.size

  spec past = cluster.nodes[a].history()
  claim any at, request in past.requests {
    past.gave(at, reply.id, reply.answer)
      and request.order is :cancel(ship)
      and not cluster.nodes[b].book.roster.jobs.has(ship)
  }

  if cluster.nodes[a].applied <= cluster.nodes[b].applied {
    replies_about_the_line_stand(cluster, a, reply, b)
  } else {
    replies_about_the_line_stand(cluster, a, reply, a)
    later_books_follow(cluster, b, a)
  }
}

// Once any node has said that a ship is renamed, its old name has a pilot in no node's roster.
pub proof fn old_names_use_no_turn(cluster: Cluster, a: NodeId, reply: Reply, b: NodeId) {
  require cluster.has_replied(a, reply),
    reply.answer is :roster(:renamed(_)),
    b < cluster.nodes.size

  spec past = cluster.nodes[a].history()
  claim any at, request in past.requests {
    past.gave(at, reply.id, reply.answer)
      and request.order is :rename(ship, _)
      and not cluster.nodes[b].book.roster.jobs.has(ship)
  }

  if cluster.nodes[a].applied <= cluster.nodes[b].applied {
    replies_about_the_line_stand(cluster, a, reply, b)
  } else {
    replies_about_the_line_stand(cluster, a, reply, a)
    later_books_follow(cluster, b, a)
  }
}

// Those who voted in a slot had saved the slot before it.
proof fn voters_were_caught_up(cluster: Cluster, id: NodeId, slot: Size) {
  require id < cluster.nodes.size, slot + 1 < cluster.nodes[id].replica.saved.log.size

  spec log = cluster.nodes[id].replica.saved.log
  claim has_majority(cluster.holders(slot), log[slot].proposal.entry.next_voters)

  a_majority_voted(cluster, id, slot + 1)
  prove every from in log[slot + 1].ayes { cluster.holders(slot).has(from) } by {
    is_holder(cluster, from, slot)
  }

  more_nodes_keep_majority(
    log[slot + 1].ayes,
    cluster.holders(slot),
    log[slot].proposal.entry.next_voters,
  )
}

// A node has at least as many entries as any other has heard that it has.
proof fn reports_are_true(cluster: Cluster, id: NodeId, from: NodeId) {
  require id < cluster.nodes.size
  claim if cluster.nodes[id].contacts.log_sizes.get(from) is some(log_size) {
    from < cluster.nodes.size and log_size <= cluster.nodes[from].replica.saved.log.size
  }
}

proof fn is_holder(cluster: Cluster, id: NodeId, slot: Int) {
  claim if id < cluster.nodes.size and cluster.nodes[id].replica.saved.log.size > slot {
    cluster.holders(slot).has(id)
  }
}

proof fn more_nodes_keep_majority(fewer: [NodeId], more: [NodeId], voters: [NodeId]) {
  require every node in fewer { more.has(node) }
  claim if has_majority(fewer, voters) { has_majority(more, voters) }
}

// A change in a node's last entry is safe by what the others reported, and an earlier one by the
// votes for the entry after it.
proof fn handovers_are_saved(cluster: Cluster, id: NodeId, replies: [Reply]) {
  require id < cluster.nodes.size
  claim every reply in replies {
    if cluster.nodes[id].may_give(reply) { cluster.is_handed_over(id, reply) }
  }

  log = cluster.nodes[id].replica.saved.log
  prove every slot in 0..log.size - 1 {
    has_majority(cluster.holders(slot), log[slot].proposal.entry.next_voters)
  } by {
    voters_were_caught_up(cluster, id, slot)
  }

  known = cluster.nodes[id].contacts.holders_of(log.size - 1) + [id]
  prove every from in known { cluster.holders(log.size - 1).has(from) } by {
    reports_are_true(cluster, id, from)
    is_holder(cluster, from, log.size - 1)
  }

  prove every group: List<NodeId> {
    if has_majority(known, group) { has_majority(cluster.holders(log.size - 1), group) }
  } by {
    more_nodes_keep_majority(known, cluster.holders(log.size - 1), group)
  }
}

pub fn Cluster.new(harbor: Harbor) -> Cluster {
  claim result.harbor == harbor and result.asked.is_empty()

  nodes =
    List.filled_by(harbor.node_count, id => Node.start(harbor, Saved.blank(id, harbor.founders)))
  Cluster { harbor, nodes }
}

pub fn Cluster.tick(edit self, id: NodeId) -> Step {
  claim @has_recorded(result)
  claim @hands_over_safely(result)

  @nodes[id].tick()
  @collect(id)
}

pub fn Cluster.submit(edit self, id: NodeId, request: Request) -> Step {
  claim @has_recorded(result)
  claim @hands_over_safely(result)
  claim @asked == (old @asked).with_key(request)

  @asked = proof_only(@asked.with_key(request))
  spec before = saved_by(@nodes)
  @nodes[id].hear(proof_only(Message.requests([request])))
  spec hearing = saved_by(@nodes)
  proof agreement.step_stays_honest(before, hearing, id)
  @nodes[id].submit(request)
  proof agreement.step_stays_honest(hearing, saved_by(@nodes), id)
  @collect(id)
}

// The packet is kept, and may be delivered again until it's discarded.
pub fn Cluster.deliver(edit self, packet: PacketId) -> Step {
  claim @has_recorded(result)
  claim @hands_over_safely(result)

  Envelope { from, to, message } = @packets[packet]
  spec before = saved_by(@nodes)
  @nodes[to].hear(proof_only(message))
  spec hearing = saved_by(@nodes)
  proof agreement.step_stays_honest(before, hearing, to)
  @nodes[to].receive(from, message)
  proof agreement.step_stays_honest(hearing, saved_by(@nodes), to)
  @collect(to)
}

pub fn Cluster.discard(edit self, packet: PacketId) { _ = @packets.swap_remove(packet) }

// Replaces the node with a new one that knows only what the old one saved.
pub fn Cluster.crash(edit self, id: NodeId) {
  claim identical(@nodes[id].book, (old @nodes)[id].book)

  @nodes[id] = Node.start(@harbor, copy @nodes[id].replica.saved)
}

fn Cluster.collect(edit self, id: NodeId) -> Step {
  claim @has_recorded(result)
  claim @hands_over_safely(result)

  var sent = List<PacketId>()
  for envelope in @nodes[id].take_outbox() {
    @packets[@next_packet] = envelope
    sent.push(@next_packet)
    @next_packet += 1
  }

  replies = @nodes[id].take_replies()
  @told = proof_only(@told.union(SpecSet.of(replies.map(reply => Told { node: id, reply }))))
  proof handovers_are_saved(self, id, replies)
  Step { node: id, sent, replies }
}
