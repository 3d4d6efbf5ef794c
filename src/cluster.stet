// All the nodes, and the messages on their way between them. The caller chooses what happens next,
// so what's proved here holds however messages are lost, delayed or repeated, and whoever crashes.
// Its parts have the proofs of what follows from the claims below.
part cluster/logs, cluster/replies, cluster/handovers

import ./agreement { is_honest, was_said }
import ./ballots { Vote }
import ./book { Request, voters_after }
import ./diary { has_majority, requests_in, voters_for }
import ./history
import ./node { Envelope, Harbor, Message, Node, Reply, can_take_over }
import ./replica { Saved }
import ./voters { NodeId }

pub type PacketId = Size

// What a node did in one step. It has already saved whatever it had to.
pub data Step { node: NodeId, sent: List<PacketId>, replies: List<Reply> }

pub type Cluster {
  harbor: Harbor,
  pub readonly nodes: List<Node>,
  pub readonly packets: Map<PacketId, Envelope> = Map(),
  next_packet: PacketId = 0,
  asked: ProofOnly<SpecSet<Request>> = proof_only(SpecSet<Request>()),  // Every request so far.
  told: ProofOnly<SpecSet<Told>> = proof_only(SpecSet<Told>()),         // Every reply so far.
}
  claim every node in @nodes { node.harbor == @harbor and node.is_up_to_date() }
  claim every method { @harbor == old @harbor }
  // Whatever a node has heard, or a packet reports, was really said.
  claim is_honest(saved_by(@nodes))
  claim every _, envelope in @packets {
    every fact in envelope.message.facts() { was_said(fact, saved_by(@nodes)) }
  }
  // Each request that a node has heard, or a packet passes on, was really made.
  claim every node in @nodes { @asked.has_all(node.replica.saved.diary.requests) }
  claim every _, envelope in @packets {
    every request in envelope.message.forwarded() { @asked.has(request) }
  }
  claim every method except [submit] { @asked == old @asked }
  // What a node has confirmed stays in its log, through crashes and changes of voters.
  claim every method {
    @nodes.size == old @nodes.size and every id, node in old @nodes {
      node.replica.saved.log.is_prefix_of(@nodes[id].replica.saved.log)
    }
  }
  // Whatever a node has ever replied is still in its book, and so is each ship's pilot.
  claim every told: Told {
    if @told.has(told) {
      told.node < @nodes.size
        and @nodes[told.node].book.answers.get(told.reply.id) == told.reply.answer
    }
  }
  claim every method {
    @told.has_all(old @told) and every id, node in old @nodes { @nodes[id].book.follows(node.book) }
  }

data Told { node: NodeId, reply: Reply }

pub fn Cluster.new(harbor: Harbor) -> Cluster {
  claim result.harbor == harbor and result.asked.is_empty()

  nodes =
    List.filled_by(harbor.node_count, id => Node.start(harbor, Saved.blank(id, harbor.founders)))
  Cluster { harbor, nodes }
}

pub fn Cluster.tick(edit self, id: NodeId) -> Step {
  claim @has_recorded(result)
  claim @hands_over_safely(result)

  @nodes[id].tick()
  @collect(id)
}

pub fn Cluster.submit(edit self, id: NodeId, request: Request) -> Step {
  claim @has_recorded(result)
  claim @hands_over_safely(result)
  claim @asked == (old @asked).with_key(request)

  @asked = proof_only(@asked.with_key(request))
  spec before = saved_by(@nodes)
  @nodes[id].hear(proof_only(Message.requests([request])))
  spec hearing = saved_by(@nodes)
  proof agreement.step_stays_honest(before, hearing, id)
  @nodes[id].submit(request)
  proof agreement.step_stays_honest(hearing, saved_by(@nodes), id)
  @collect(id)
}

// The packet is kept, and may be delivered again until it's discarded.
pub fn Cluster.deliver(edit self, packet: PacketId) -> Step {
  claim @has_recorded(result)
  claim @hands_over_safely(result)

  Envelope { from, to, message } = @packets[packet]
  spec before = saved_by(@nodes)
  @nodes[to].hear(proof_only(message))
  spec hearing = saved_by(@nodes)
  proof agreement.step_stays_honest(before, hearing, to)
  @nodes[to].receive(from, message)
  proof agreement.step_stays_honest(hearing, saved_by(@nodes), to)
  @collect(to)
}

pub fn Cluster.discard(edit self, packet: PacketId) { _ = @packets.swap_remove(packet) }

// Replaces the node with a new one that knows only what the old one saved.
pub fn Cluster.crash(edit self, id: NodeId) {
  claim identical(@nodes[id].book, (old @nodes)[id].book)

  @nodes[id] = Node.start(@harbor, copy @nodes[id].replica.saved)
}

fn Cluster.collect(edit self, id: NodeId) -> Step {
  claim @has_recorded(result)
  claim @hands_over_safely(result)

  var sent = List<PacketId>()
  for envelope in @nodes[id].take_outbox() {
    @packets[@next_packet] = envelope
    sent.push(@next_packet)
    @next_packet += 1
  }

  replies = @nodes[id].take_replies()
  @told = proof_only(@told.union(SpecSet.of(replies.map(reply => Told { node: id, reply }))))
  proof handovers_are_saved(self, id, replies)
  Step { node: id, sent, replies }
}

// The node gave this reply in some step so far.
pub spec fn Cluster.has_replied(self, node: NodeId, reply: Reply) -> Bool {
  @told.has(Told { node, reply })
}

// This request was submitted to some node.
pub spec fn Cluster.was_asked(self, request: Request) -> Bool { @asked.has(request) }

spec fn Cluster.has_recorded(self, step: Step) -> Bool {
  every reply in step.replies { @has_replied(step.node, reply) }
}

spec fn saved_by(nodes: [Node]) -> [Saved] { nodes.map(node => node.replica.saved) }
