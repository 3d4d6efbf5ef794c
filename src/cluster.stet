// All the nodes, and the messages on their way between them. The caller chooses what happens next,
// so what's proved here holds however messages are lost, delayed or repeated, and whoever crashes.
import ./book { Request }
import ./node { Envelope, Harbor, Node, Reply }
import ./replica { Saved }
import ./voters { NodeId }

pub type PacketId = Size

// What a node did in one step. It has already saved whatever it had to.
pub data Step { node: NodeId, sent: List<PacketId>, replies: List<Reply> }

pub type Cluster {
  harbor: Harbor,
  pub readonly nodes: List<Node>,
  pub readonly packets: Map<PacketId, Envelope> = Map(),
  next_packet: PacketId = 0,
}

pub fn Cluster.new(harbor: Harbor) -> Cluster {
  nodes =
    List.filled_by(harbor.node_count, id => Node.start(harbor, Saved.blank(id, harbor.founders)))
  Cluster { harbor, nodes }
}

pub fn Cluster.tick(edit self, id: NodeId) -> Step {
  @nodes[id].tick()
  @collect(id)
}

pub fn Cluster.submit(edit self, id: NodeId, request: Request) -> Step {
  @nodes[id].submit(request)
  @collect(id)
}

// The packet is kept, and may be delivered again until it's discarded.
pub fn Cluster.deliver(edit self, packet: PacketId) -> Step {
  Envelope { from, to, message } = @packets[packet]
  @nodes[to].receive(from, message)
  @collect(to)
}

pub fn Cluster.discard(edit self, packet: PacketId) { _ = @packets.swap_remove(packet) }

// Replaces the node with a new one that knows only what the old one saved.
pub fn Cluster.crash(edit self, id: NodeId) {
  @nodes[id] = Node.start(@harbor, @nodes[id].replica.saved)
}

fn Cluster.collect(edit self, id: NodeId) -> Step {
  var sent = List<PacketId>()
  for envelope in @nodes[id].take_outbox() {
    @packets[@next_packet] = envelope
    sent.push(@next_packet)
    @next_packet += 1
  }

  Step { node: id, sent, replies: @nodes[id].take_replies() }
}
