import ./book { Order }
import ./voters { Change }

// What gets through in one direction. A node that comes and goes in step with the ticks can miss
// every message of one kind, and none of another.
type Passage = all | nothing | only_statuses | no_requests | no_promises | no_votes | no_entries

table lets_through(passage: Passage, message: Message) -> Bool {
  :nothing       | _             => false
  _              | :status(_)    => true
  :only_statuses | _             => false
  :no_requests   | :requests(_)  => false
  :no_promises   | :promise(_)   => false
  :no_votes      | :vote(_)      => false
  :no_entries    | :confirmed(_) => false
  _              | _             => true
}

// Nodes on a network with no delay, where only the links that are cut or patchy lose anything.
type Bench {
  nodes: List<Node>,
  cut: List<(NodeId, NodeId)> = [],
  patchy: Map<(NodeId, NodeId), Passage> = Map(),  // By sender and recipient.
  answers: Map<Size, Answer> = Map(),
  forwarded: Size = 0,  // How many copies of requests have been sent.
}

fn Bench.new(node_count: Size, founders: [NodeId]) -> Bench {
  harbor = Harbor { node_count, founders, pilots: ["Ada", "Bo", "Cy"] }
  var bench = Bench {
    nodes: List.filled_by(node_count, id => Node.start(harbor, Saved.blank(id, founders))),
  }

  bench.run(20)
  bench
}

fn Bench.run(edit self, ticks: Int) {
  for _ in 0..ticks {
    for edit node in @nodes { node.tick() }
    while @deliver() {}
  }
}

// Returns false if there was nothing to deliver.
fn Bench.deliver(edit self) -> Bool {
  var sent = List<Envelope>()
  for edit node in @nodes {
    sent.append(node.take_outbox())
    for reply in node.take_replies() { @answers[reply.id] = reply.answer }
  }

  for envelope in sent {
    (from, to) = (envelope.from, envelope.to)
    if envelope.message is :requests(requests) { @forwarded += requests.size }
    if not @cut.has((from, to))
        and not @cut.has((to, from))
        and lets_through(@patchy.get((from, to)) else :all, envelope.message) {
      @nodes[to].receive(from, envelope.message)
    }
  }

  not sent.is_empty()
}

fn Bench.ask(edit self, node: NodeId, id: Size, order: Order) -> Answer? {
  @nodes[node].submit(Request { id, order })
  @run(4)
  @answers.get(id)
}

fn Bench.leaders(self) -> List<NodeId> {
  @nodes.filter(node => node.stance() is :leading).map(node => node.id())
}

test "voters and others can both ask, and all keep the same roster" {
  var bench = Bench(4, [0, 1, 2])
  expect bench.leaders() == [0]
  expect bench.ask(1, 1, :assign("Aurora", :ordinary)) == :roster(:assigned("Ada"))
  expect bench.ask(3, 2, :assign("Borealis", :ordinary)) == :roster(:assigned("Bo"))
  expect bench.nodes.all(
    node => node.book.roster.rotation.map(it => it.name) == ["Cy", "Ada", "Bo"]
  )
}

test "a leader that's cut off is replaced, and its request is answered once it's back" {
  var bench = Bench(3, [0, 1, 2])
  bench.cut = [(0, 1), (0, 2)]
  expect bench.ask(0, 1, :assign("Aurora", :ordinary)) is none
  bench.run(20)
  expect bench.leaders() == [1]
  expect bench.ask(2, 2, :assign("Borealis", :ordinary)) == :roster(:assigned("Ada"))
  bench.cut = []
  bench.run(4)
  expect bench.answers.get(1) == :roster(:assigned("Bo")) and bench.leaders() == [1]
}

test "a node that can't reach the leader asks through another, and doesn't unseat it" {
  var bench = Bench(3, [0, 1, 2])
  bench.cut = [(0, 2)]
  bench.run(40)
  expect bench.ask(2, 1, :assign("Aurora", :ordinary)) == :roster(:assigned("Ada"))
  expect bench.nodes.all(node => node.replica.saved.promised == Ballot { round: 1, owner: 0 })
}

test "a newcomer only becomes a voter once it has caught up, and holds up nothing else" {
  var bench = Bench(2, [0])
  bench.cut = [(0, 1)]
  bench.run(timeout_ticks)
  expect bench.ask(0, 0, :change_voters(Change { join: [1], leave: [0] })) is none
  for id in 1..=100 { expect bench.ask(0, id, :finish("Aurora")) is not none }
  bench.cut = []
  bench.run(1)
  expect not bench.answers.has(0)
  bench.run(20)
  expect bench.answers.get(0) == :voters([1]) and bench.leaders() == [1]
  expect bench.ask(0, 101, :assign("Aurora", :ordinary)) == :roster(:assigned("Ada"))
}

test "a voter can't leave while too few of the rest are in contact" {
  var bench = Bench(3, [0, 1, 2])
  bench.cut = [(0, 2), (1, 2)]
  bench.run(timeout_ticks)
  expect bench.ask(0, 1, :change_voters(Change { leave: [1] })) is none
  expect bench.ask(0, 2, :change_voters(Change { leave: [2] })) == :voters([0, 1])
}

test "a change waits for each newcomer to be at most 32 entries behind, but not for an old voter" {
  var bench = Bench(5, [0, 1, 2, 3])
  bench.cut = List.filled_by(4, node => (NodeId(node), NodeId(4))) + [(0, 3), (1, 3), (2, 3)]
  bench.run(timeout_ticks)
  for id in 1..=33 { expect bench.ask(0, id, :finish("Aurora")) is not none }
  expect bench.ask(0, 0, :change_voters(Change { join: [4] })) is none
  expect bench.nodes[0].applied == 33

  // The leader hears from the newcomer, which hears nothing back and so can't catch up.
  for log_size in 0..=1 {
    status = Status { from: 4, stance: :adrift, log_size, promised: Ballot { round: 0, owner: 0 } }
    bench.nodes[0].receive(4, :status(status))
    bench.run(2)
    expect bench.answers.get(0) == if log_size == 1 { :voters([0, 1, 2, 3, 4]) } else { none }
  }
}

test "a change waits for an absent newcomer, though a majority of the new group is ready" {
  var bench = Bench(4, [0, 1, 2])
  bench.cut = [(0, 3), (1, 3), (2, 3)]
  bench.run(timeout_ticks)
  expect bench.ask(0, 1, :change_voters(Change { join: [3] })) is none
  bench.cut = []
  bench.run(4)
  expect bench.answers.get(1) == :voters([0, 1, 2, 3])
}

// For a while, the links of just under half of the voters are patchy. Those from them take the
// outward passages in turn, and those to them the inward ones.
data Spell { first_unsteady: u8, outward: Passages, inward: Passages, asked: u8 }

type Passages = List<Passage> where 1 <= it.size <= 3
type Spells = List<Spell> where 1 <= it.size <= 4

// Returns the voters that are left steady.
fn Bench.begin(edit self, spell: Spell) -> List<NodeId> {
  count = @nodes.size
  voters = List.filled_by(count, place => NodeId((Int(spell.first_unsteady) + place) % count))
  @patchy.clear()
  for node in voters[..count / 2] {
    for other in voters {
      if other == node { continue }
      @patchy[(node, other)] = spell.outward[other % spell.outward.size]
      @patchy[(other, node)] = spell.inward[other % spell.inward.size]
    }
  }

  voters[count / 2..]
}

test "a steady majority keeps answering, whatever gets through to and from the rest" (
  spells: Spells,
) {
  set_time_limit(120s)
  count = each(3, 5)
  var bench = Bench(count, List.filled_by(count, node => NodeId(node)))
  for index, spell in spells {
    steady = bench.begin(spell)

    // The last is a change of voters, though one that leaves them as they are.
    orders: List<Order> = [:finish("S"), :finish("S"), :change_voters(Change { join: [0] })]
    for place, order in orders {
      id = index * orders.size + place
      _ = bench.ask(steady[(Int(spell.asked) + place) % steady.size], id, order)
      for _ in 0..300 {
        if not bench.answers.has(id) { bench.run(1) }
      }

      expect bench.answers.has(id)
    }
  }
}

test "a leader isn't unseated by a change that has to wait, or by one voter that's stuck" {
  var bench = Bench(4, [0, 1, 2])
  bench.cut = [(0, 3), (1, 3), (2, 3)]
  for node in [0, 1] { bench.patchy[(2, node)] = :only_statuses }
  bench.run(timeout_ticks)
  for node in 0..3 {
    expect bench.ask(node, 1, :change_voters(Change { join: [3] })) is none
  }

  expect bench.ask(2, 2, :finish("Aurora")) is none
  bench.run(300)
  expect bench.nodes.map(node => node.pulse.is_stuck(node.backlog)) == [false, false, true, false]
  expect bench.nodes[..3].all(node => node.replica.saved.promised == Ballot { round: 1, owner: 0 })
}

// Of seven voters, these first few are cut off from the rest.
fn Bench.with_minority(size: Size) -> Bench {
  var bench = Bench(7, List.filled_by(7, node => NodeId(node)))
  for inside in 0..size {
    for outside in size..7 { bench.cut.push((inside, outside)) }
  }

  bench.run(4 * timeout_ticks)
  bench
}

// Some requests are made at one node, and then some ticks pass.
data Burst { node: u8, requests: u8, ticks: u8 }

type Bursts = List<Burst> where it.size <= 4

test "a minority's traffic grows with its requests plus the time, and all are answered in the end" (
  bursts: Bursts,
) {
  set_time_limit(120s)
  size = each(2, 3)
  var bench = Bench.with_minority(size), asked = 0
  for burst in bursts {
    for _ in 0..Int(burst.requests) {
      bench.nodes[Int(burst.node) % size].submit(Request { id: asked, order: :finish("S") })
      asked += 1
    }

    bench.run(burst.ticks)
    ticks = bench.nodes[0].contacts.now
    expect bench.forwarded <= size * (size - 1) * (timeout_ticks * asked + ticks)
  }

  bench.cut = []
  bench.run(4)
  expect bench.answers.size == asked
}

test "a minority's requests outlive the node that was asked, and keep their order" {
  var bench = Bench.with_minority(2)
  for id in 0..50 {
    bench.nodes[0].submit(Request { id, order: :finish("S") })
    bench.run(1)
  }

  // The other node may have lost its copies, and need them again.
  if each(false, true) {
    bench.run(timeout_ticks)
    bench.nodes[1] = Node.start(bench.nodes[1].harbor, copy bench.nodes[1].replica.saved)
    bench.run(51)
  }

  bench.cut = List.filled_by(6, node => (NodeId(0), NodeId(node + 1)))
  bench.run(4)
  expect bench.nodes[1].book.answers.keys() == List.filled_by(50, id => Size(id))
}

test "requests that were held for long are passed on as soon as there's any path to a majority" {
  var bench = Bench.with_minority(3)
  bench.cut.append([(0, 1), (0, 2)])
  for id in 0..500 { bench.nodes[0].submit(Request { id, order: :finish("S") }) }
  bench.run(4 * timeout_ticks)
  bench.cut.retain(link => link is not (0, 1) | (2, 3))
  bench.run(timeout_ticks)
  expect bench.answers.size == 500
}
