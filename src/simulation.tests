import ./network { Percent }
import ./voters { Change }

// Five nodes are running, and the first three vote.
fn five_nodes(seed: Int) -> Simulation {
  harbor = Harbor { node_count: 5, founders: [0, 1, 2], pilots: ["Ada", "Bo", "Cy"] }
  var simulation = Simulation(harbor, seed)
  simulation.play([:start(3), :start(4), :wait(1s)])
  simulation
}

// Every node votes, and no time has passed.
fn all_voting(count: Size, seed: Int = 1) -> Simulation {
  founders = List.filled_by(count, node => NodeId(node))
  Simulation(Harbor { node_count: count, founders, pilots: ["Ada"] }, seed)
}

fn Simulation.play(edit self, actions: [Action]) {
  for action in actions { @perform(action) }
}

fn Simulation.jobs(self, node: NodeId) -> List<Text> {
  @cluster.nodes[node].book.roster.jobs.map((ship, pilot) => "{pilot} {ship}")
}

test "an assignment survives everyone crashing, and then every voter being replaced" {
  var simulation = five_nodes(each(0..3))
  simulation.play([:ask(1, :assign("Aurora", :ordinary)), :wait(300ms)])
  expect simulation.unanswered() == []
  for node in 0..5 { simulation.play([:crash(node), :start(node)]) }
  simulation.play([:ask(3, :change_voters(Change { join: [3, 4], leave: [0, 1, 2] })), :wait(2s)])
  simulation.play([
    :crash(0),
    :crash(1),
    :crash(2),
    :ask(4, :assign("Borealis", :ordinary)),
    :wait(2s),
  ])
  expect simulation.jobs(3) == ["Ada Aurora", "Bo Borealis"]
}

test "only one side confirms anything, wherever the network splits during a change of voters" {
  side = each(1..16)
  group = List.filled_by(4, node => NodeId(node)).filter(node => ((side >> node) & 1) == 1)
  var simulation = five_nodes(side)
  simulation.play([
    :ask(0, :change_voters(Change { join: [3, 4], leave: [0, 1] })),
    :wait_until(each(Milestone.all)),
    :split(group),
    :ask(group[0], :assign("Aurora", :ordinary)),
    :ask(4, :assign("Borealis", :ordinary)),
    :wait(2s),
  ])

  expect simulation.audit.model.answers.count((id, _) => id > 1) <= 1
  simulation.perform(:settle)
  expect simulation.jobs(0).size == 2 and simulation.audit.model.voters == [2, 3, 4]
}

// Each reply since the last call, as the node that gave it and the request that it's for.
fn Simulation.take_answers(edit self) -> List<(NodeId, Size)> {
  @take_events().filter_map(((_, event)) => {
    if event is :answered(node, reply) { (node, reply.id) } else { none }
  })
}

// Nodes 3 and 4 take over, but only node 3 has heard of it.
fn halfway_handover() -> Simulation {
  var simulation = five_nodes(1)
  change = Change { join: [3, 4], leave: [0, 1, 2] }
  simulation.play([:crash(4), :ask(0, :change_voters(change)), :wait(1s)])
  expect simulation.cluster.nodes[3].book.voters == [3, 4]
  simulation
}

test "a handover is answered once at each node that was asked, when enough new voters have it" {
  var simulation = halfway_handover()
  simulation.play([:repeat(1, 0), :repeat(1, 1), :repeat(1, 3), :repeat(1, 3), :wait(1s)])
  expect simulation.take_answers() == [] and simulation.unanswered() == [1]
  simulation.play([:start(4), :wait(1s)])
  expect simulation.take_answers().sorted() == [(0, 1), (1, 1), (3, 1)]
}

test "the new voters needn't be in contact all at once, or still be, for a node to answer" {
  var simulation = halfway_handover()
  simulation.play([:crash(3), :wait(1s), :start(4), :wait(1s)])
  expect simulation.take_answers() == [(0, 1)]
  simulation.play([:crash(4), :wait(1s), :repeat(1, 1)])
  expect simulation.take_answers() == [(1, 1)]
}

test "a node that has restarted by itself only answers a handover if it has a later entry" {
  var simulation = halfway_handover()
  simulation.play([:start(4), :wait(2s)])
  has_later_entry = each(false, true)
  if has_later_entry {
    simulation.play([:ask(3, :assign("Aurora", :ordinary)), :wait(1s)])
  }

  _ = simulation.take_answers()
  simulation.play([:split([1]), :crash(1), :start(1), :repeat(1, 1), :wait(1s)])
  expect simulation.take_answers().has((1, 1)) == has_later_entry
}

test "no other answer waits for a handover, and later voters can stand in for its own" {
  var simulation = five_nodes(1)
  simulation.play([:crash(3), :ask(0, :assign("Aurora", :ordinary))])

  // These three share the next entry. Node 3 never hears of it.
  simulation.play([
    :ask(0, :change_voters(Change { join: [3], leave: [0, 1, 2] })),
    :ask(0, :change_voters(Change { join: [4], leave: [3] })),
    :ask(0, :assign("Borealis", :ordinary)),
    :wait(1s),
  ])

  expect simulation.take_answers() == [(0, 1), (0, 4), (0, 2), (0, 3)]
}

test "settling waits for the answer to a handover just if it takes in enough of the new voters" {
  var simulation = halfway_handover()
  simulation.perform(:settle_among([0, 1, 2, 3]))
  expect simulation.unanswered() == [1]
  simulation.play([:crash(0), :settle_among([0, 3, 4])])
  expect simulation.unanswered() == []
}

test "settling expects that answer even of nodes that lack a majority of the latest voters" {
  var simulation = five_nodes(1)
  simulation.play([:crash(3), :crash(4), :ask(0, :assign("Aurora", :ordinary))])
  simulation.play([
    :ask(0, :change_voters(Change { join: [3], leave: [0, 1, 2] })),
    :ask(0, :change_voters(Change { join: [4], leave: [3] })),
    :wait(1s),
  ])

  if each(false, true) {
    simulation.cluster.crash(0)  // The simulation doesn't know of this.
    expect simulation.perform(:settle_among([0, 3])) fails Violation { node: 0, fault: :stalled }
  } else {
    simulation.perform(:settle_among([0, 3]))
    expect simulation.unanswered() == [3]
  }
}

test "a change and its withdrawal that share an entry go by their order in it" {
  var simulation = five_nodes(1)
  change = Order.change_voters(Change { join: [3] })

  // The leader is busy with the first request, and node 4 doesn't hear the second.
  simulation.play([:crash(4), :ask(0, :assign("Aurora", :ordinary)), :ask(4, change)])
  (withdrawal, repeat) = (Action.ask(0, :withdraw(2)), Action.repeat(2, 0))
  is_in_time = each(true, false)
  simulation.play(if is_in_time { [withdrawal, repeat] } else { [repeat, withdrawal] })
  simulation.perform(:wait(1s))
  book = simulation.cluster.nodes[0].book
  expect simulation.audit.agreed.size == 2 and simulation.unanswered() == []
  expect (book.answers[2], book.answers[3])
    == if is_in_time {
      (:change_withdrawn, :withdrawn(2))
    } else {
      (:voters([0, 1, 2, 3]), :too_late(2))
    }

  expect book.voters.has(3) == not is_in_time
}

test "a withdrawn change stays withdrawn when its newcomer starts, and everyone has crashed" {
  var simulation = five_nodes(each(0..3))
  change = Change { join: [3], leave: [0, 1, 2] }
  simulation.play([:crash(3), :wait(1s), :split([2]), :ask(2, :change_voters(change))])
  simulation.play([:ask(1, :withdraw(1)), :wait(1s)])
  expect simulation.unanswered() == [1]
  for node in 0..5 { simulation.play([:crash(node), :start(node)]) }
  for node in 0..5 { simulation.perform(:repeat(1, node)) }
  simulation.perform(:settle)
  for node in simulation.cluster.nodes {
    expect node.book.voters == [0, 1, 2] and node.book.answers[1] == :change_withdrawn
  }
}

test "a later change doesn't call off one that's waiting" {
  var simulation = five_nodes(1)
  simulation.play([:crash(3), :wait(1s), :ask(0, :change_voters(Change { join: [3] }))])
  simulation.play([:ask(0, :change_voters(Change { leave: [3] })), :wait(1s)])
  expect simulation.unanswered() == [1]
  simulation.perform(:settle)
  expect simulation.audit.model.voters == [0, 1, 2, 3]
}

test "every node asks for the same ship at once, twice, and only one turn is used" {
  var simulation = five_nodes(each(0..3))
  simulation.perform(:network(Conditions { loss: 30, repeats: 50, most_delay: 200ms }))
  for node in 0..5 {
    simulation.play([:ask(node, :assign("Aurora", :ordinary)), :repeat(node + 1, (node + 1) % 5)])
  }

  simulation.play([:wait(2s), :settle, :ask(0, :assign("Borealis", :ordinary)), :settle])
  for node in 0..5 {
    expect simulation.jobs(node) == ["Ada Aurora", "Bo Borealis"]
  }
}

test "every node asks, cancels and finishes at once, and each ship ends up in just one place" {
  var simulation = five_nodes(each(0..4))
  for ship in 5..8 { simulation.perform(:ask(0, :assign("S{ship}", :ordinary))) }
  simulation.play([:settle, :network(Conditions { loss: 30, repeats: 50, most_delay: 200ms })])
  for node in 0..5 {
    simulation.perform(:ask(node, :assign("S{node}", :ordinary)))
    simulation.perform(:ask(node, :assign("S{node / 2}", :urgent)))
  }

  simulation.play([:ask(2, :finish("S5")), :ask(3, :cancel("S0")), :ask(4, :cancel("S1"))])
  simulation.play([:ask(1, :change_voters(Change { join: [3, 4], leave: [0] })), :wait(300ms)])
  simulation.play([:split([0, 3]), :crash(1), :wait(1s), :settle])
  for node in simulation.cluster.nodes {
    roster = node.book.roster
    expect roster.jobs.size == 4
    expect (roster.line.ships + roster.jobs.keys() + roster.cancelled.keys()).sorted()
      == List.filled_by(8, ship => "S{ship}")
  }
}

test "every node renames ships at once, and each ship and each name is still there just once" {
  var simulation = five_nodes(each(0..4))
  for ship in 0..8 { simulation.perform(:ask(0, :assign("S{ship}", :ordinary))) }
  simulation.play([:settle, :network(Conditions { loss: 30, repeats: 50, most_delay: 200ms })])
  line = copy simulation.cluster.nodes[0].book.roster.line.ships
  for node in 0..5 {
    // They all want other names for the first ship, and the same name for other ships.
    simulation.perform(:ask(node, :rename(line[0], "First-{node}")))
    simulation.perform(:ask(node, :rename(line[1 + node % 3], "Wanted")))
    simulation.perform(:ask(node, :assign(line[0], :ordinary)))
  }

  simulation.play([:ask(1, :change_voters(Change { join: [3, 4], leave: [0] })), :wait(300ms)])
  simulation.play([:split([0, 3]), :crash(1), :wait(1s), :settle])
  for node in simulation.cluster.nodes {
    roster = node.book.roster
    expect roster.line.ships == line.map(ship => copy (roster.retired.get(ship) else ship))
    expect roster.line.ships[0].starts_with("First-") and roster.line.ships.has("Wanted")
    expect roster.retired.size == 2
  }
}

test "nothing is confirmed while a majority is down" {
  var simulation = five_nodes(1)
  simulation.play([:crash(1), :crash(2), :ask(0, :assign("Aurora", :ordinary)), :wait(3s)])
  expect simulation.unanswered() == [1] and simulation.audit.agreed == []
  simulation.play([:start(2), :wait(2s)])
  expect simulation.unanswered() == []
}

test "settling fails if the cluster can't make progress" {
  var simulation = Simulation(Harbor { node_count: 1, founders: [], pilots: ["Ada"] }, 1)
  expect simulation.play([:ask(0, :assign("Aurora", :ordinary)), :settle]) fails Violation {
    node: 0,
    fault: :stalled,
  }
}

test "waiting for a change stops before it's confirmed, even if the leader itself was asked" {
  var simulation = five_nodes(1)
  asked = each(0, 1)
  for newcomer in [3, 4] {
    change = Change { join: [NodeId(newcomer)] }
    simulation.play([:ask(asked, :change_voters(change)), :wait_until(:proposed)])
    expect simulation.last_change_proposed is some(proposal)
      and proposal.entry.next_voters.has(newcomer)
    expect not simulation.audit.model.voters.has(newcomer)
    simulation.perform(:wait_until(:confirmed))
    expect simulation.cluster.nodes.count(node => node.book.voters.has(newcomer)) == 1
  }
}

// Real nodes never break a rule, so these tests give the audit a false idea of what's right.
test "the audit is shown each entry, reply and crash, and the end of a run" {
  harbor = Harbor { node_count: 1, founders: [0], pilots: ["Ada"] }
  var simulation = Simulation(harbor, 1)
  simulation.audit = Audit(Harbor { ..harbor, pilots: ["Bo"] })
  match each("entry", "reply", "crash", "end") {
    "entry" => expect simulation.play([
      :ask(0, :assign("Aurora", :ordinary)),
      :wait(2s),
    ]) fails Violation { fault: :wrong_roster, .. }
    "reply" => {
      step = Step { node: 0, sent: [], replies: [Reply { id: 1, answer: :no_voters_left }] }
      expect simulation.follow(step) fails Violation { fault: :early_answer, .. }
    }
    "crash" => expect simulation.perform(:crash(0)) fails Violation { fault: :wrong_roster, .. }
    else => expect simulation.recheck_all() fails Violation { fault: :wrong_roster, .. }
  }
}

test "settling fails if a node drops a request without crashing, even one that was a repeat" {
  var simulation = five_nodes(1)
  forgetful = each(1, 2)
  simulation.play([:split([1, 2]), :ask(1, :assign("Aurora", :ordinary)), :repeat(1, 2)])
  simulation.cluster.crash(forgetful)  // The simulation doesn't know of this.
  expect simulation.perform(:settle) fails Violation { fault: :stalled, .. }
}

test "settling repeats the requests that a crash lost, or that a node was down for" {
  var simulation = five_nodes(1)
  simulation.play([
    :split([1]),
    :ask(1, :assign("Aurora", :ordinary)),
    :crash(1),
    :ask(1, :assign("Borealis", :ordinary)),
  ])
  simulation.perform(:settle)
  expect simulation.unanswered() == [] and simulation.jobs(1) == ["Ada Aurora", "Bo Borealis"]
}

test "settling repeats a lost request at a node that it was repeated at, if the first is left out" {
  var simulation = five_nodes(1)
  simulation.play([:crash(0), :ask(0, :assign("Aurora", :ordinary)), :repeat(1, 1), :crash(1)])
  simulation.perform(:settle_among([1, 2]))
  expect simulation.unanswered() == [] and simulation.jobs(1) == ["Ada Aurora"]
}

// Every way to choose just over half of this many voters.
fn bare_majorities(voter_count: Int) -> List<List<NodeId>> {
  voters = List.filled_by(voter_count, node => NodeId(node))
  List
    .filled_by(1 << voter_count, chosen => voters.filter(node => ((chosen >> node) & 1) == 1))
    .filter(group => group.size == voter_count / 2 + 1)
}

// When the rest of the voters drop out.
type Timing = from_the_start | after_an_election | during_a_vote

test "any bare majority answers at each of its nodes, with no repeats and no help from the rest" {
  voter_count = each(1..=5)
  group = each(bare_majorities(voter_count))
  var simulation = all_voting(voter_count)
  match each(Timing.all) {
    :from_the_start => {}
    :after_an_election => simulation.perform(:wait(1s))
    :during_a_vote => simulation.play([:wait(1s), :ask(0, :set_duty("Ada", true)), :wait(15ms)])
  }

  if each("crashed", "cut off") == "cut off" {
    simulation.perform(:split(group))
  } else {
    for node in 0..voter_count {
      if not group.has(node) { simulation.perform(:crash(node)) }
    }
  }

  earlier = simulation.request_count()
  simulation.play(group.map(node => :ask(node, :assign("Aurora", :ordinary))))
  simulation.perform(:wait(1500ms))
  expect simulation.unanswered().all(id => id <= earlier)
  for node in group { expect simulation.jobs(node) == ["Ada Aurora"] }
}

test "a majority that settles by itself finishes what only an absent leader knew was confirmed" {
  var simulation = five_nodes(each(0..3))
  simulation.play([:ask(0, :change_voters(Change { join: [3] })), :wait_until(:confirmed)])
  simulation.play([:split([0]), :crash(0), :settle_among([1, 2, 3])])
  expect simulation.cluster.nodes[3].book.voters == [0, 1, 2, 3] and not simulation.is_up[0]
}

test "settling a majority fails if it drops a request, though the rest are down" {
  var simulation = five_nodes(1)
  simulation.play([:crash(0), :crash(3), :crash(4), :ask(2, :assign("Aurora", :ordinary))])
  simulation.cluster.crash(2)  // The simulation doesn't know of this.
  expect simulation.perform(:settle_among([1, 2])) fails Violation { node: 2, fault: :stalled }
}

test "a minority that settles only catches up with itself" {
  var simulation = five_nodes(1)
  simulation.play([:crash(3), :ask(2, :assign("Aurora", :ordinary)), :wait(1s)])
  simulation.play([:ask(2, :assign("Borealis", :ordinary)), :settle_among([2, 3]), :wait(2s)])
  expect simulation.jobs(3) == ["Ada Aurora"] and simulation.unanswered() == [2]
}

test "settling some nodes doesn't mend a cut between two of the others" {
  var simulation = five_nodes(1)
  simulation.play([:crash(2), :cut(0, 1), :ask(0, :assign("Aurora", :ordinary)), :wait(1s)])
  simulation.play([:settle_among([3, 4]), :wait(2s)])
  expect simulation.unanswered() == [1]
}

test "in a larger group, the bare majority that's last in line to lead keeps working" {
  voter_count = each(6, 7, 9, 13)
  var simulation = all_voting(voter_count)
  first_left = (voter_count - 1) / 2
  for node in 0..first_left { simulation.perform(:crash(node)) }
  simulation.play([:ask(voter_count - 1, :assign("Aurora", :ordinary)), :wait(2s)])
  expect simulation.unanswered() == [] and simulation.jobs(first_left) == ["Ada Aurora"]
}

// With the real patience, it takes some 600 voters for this to matter.
test "settling allows for the wait behind each voter that's left out" {
  var simulation = all_voting(15)
  simulation.perform(:ask(14, :assign("Aurora", :ordinary)))
  simulation.settle(simulation.all_nodes()[7..], patience: 800ms)
  expect simulation.unanswered() == [] and simulation.now > 1200ms
}

// Every other check would pass if a fault were only pretended, so these look for each one's effect.
test "a crash leaves a node with only what it saved" {
  var simulation = five_nodes(1)
  simulation.play([
    :split([0]),
    :ask(0, :assign("Aurora", :ordinary)),
    :ask(0, :assign("Borealis", :ordinary)),
  ])
  expect simulation.cluster.nodes[0].replica.campaign is not none
  simulation.play([:crash(0), :start(0)])
  expect simulation.cluster.nodes[0].replica.campaign is none
  simulation.play([:heal, :wait(3s)])
  expect simulation.unanswered() == [1, 2] and not simulation.audit.model.answers.has(2)
}

test "cut links carry nothing until they're healed" {
  var simulation = five_nodes(1)
  simulation.play([
    :cut(0, 4),
    :cut(1, 4),
    :cut(4, 2),
    :cut(4, 3),
    :ask(4, :assign("Aurora", :ordinary)),
    :wait(2s),
  ])
  expect simulation.audit.agreed == []
  simulation.play([:heal, :wait(1s)])
  expect simulation.unanswered() == []
}

test "even a short cut loses the messages that were on their way, or were sent into it" {
  var simulation = five_nodes(1)
  simulation.perform(:network(Conditions { least_delay: 200ms, most_delay: 200ms }))
  (propose, cut_off) = (Action.ask(0, :assign("Aurora", :ordinary)), Action.split([0]))
  simulation.play(if each(true, false) { [propose, cut_off] } else { [cut_off, propose] })
  simulation.play([:crash(0), :wait(100ms), :heal, :wait(3s)])
  expect simulation.jobs(1) == []
}

test "messages take as long as the network says" {
  var simulation = five_nodes(1)
  simulation.perform(:network(Conditions { least_delay: 200ms, most_delay: 200ms }))

  // The leader needs one round trip.
  simulation.play([:ask(0, :assign("Aurora", :ordinary)), :wait(399ms)])
  expect simulation.unanswered() == [1]
  simulation.perform(:wait(2ms))
  expect simulation.unanswered() == []
}

test "a repeated message arrives again" {
  repeats: Percent = each(0, 100)
  var simulation = five_nodes(1)
  simulation.perform(:network(Conditions { repeats }))

  // The leader's proposal first arrives while the voters are down.
  simulation.play([
    :crash(1),
    :ask(0, :assign("Aurora", :ordinary)),
    :crash(0),
    :crash(2),
    :wait(25ms),
  ])
  simulation.play([:start(1), :wait(3s)])
  expect (simulation.cluster.nodes[1].replica.saved.last_vote is not none) == (repeats == 100)
}

test "a lost message never arrives" {
  var simulation = five_nodes(1)
  simulation.play([
    :network(Conditions { loss: 100 }),
    :ask(0, :assign("Aurora", :ordinary)),
    :wait(2s),
  ])
  expect simulation.cluster.nodes[1].replica.saved.last_vote is none
}

type OneOfFive = NodeId where it < 5
type Group = List<OneOfFive> where 1 <= it.size <= 4

type Move =
  | cut(OneOfFive, OneOfFive)
  | split(Group)
  | heal
  | crash(OneOfFive)
  | start(OneOfFive)
  | settle(Group)

// Each move comes with a number that says how long to run after it.
type Moves = List<(Move, u8)> where it.size <= 12

fn Move.action(self) -> Action {
  match self {
    :cut(a, b) => :cut(a, b)
    :split(group) => :split(group.map(node => NodeId(node)))
    :heal => :heal
    :crash(node) => :crash(node)
    :start(node) => :start(node)
    :settle(group) => :settle_among(group.map(node => NodeId(node)))
  }
}

fn is_in(group: [OneOfFive], node: NodeId) -> Bool { group.any(member => member == node) }

// Says which messages should get through, going by the moves so far and by README.md.
type Forecast {
  moves: List<Move> = [],
  doomed: Set<PacketId> = Set(),  // Their link was cut, even if it has been healed since.
}

fn Forecast.make(edit self, move: Move, edit simulation: Simulation) {
  // The move may heal a cut, which doesn't save the messages that are in it.
  for packet, envelope in simulation.cluster.packets {
    if @is_cut(envelope.from, envelope.to) { @doomed.add(packet) }
  }

  simulation.perform(move.action())
  @moves.push(move)
}

// A copy of this message that's due now should fail to arrive.
fn Forecast.is_missed(self, packet: PacketId, simulation: Simulation) -> Bool {
  envelope = simulation.cluster.packets[packet]
  @doomed.has(packet) or @is_cut(envelope.from, envelope.to) or @is_down(envelope.to)
}

fn Forecast.is_down(self, node: NodeId) -> Bool {
  for move in reverse @moves {
    match move {
      :crash(crashed) if crashed == node => return true
      :start(started) if started == node => return false
      :settle(group) if is_in(group, node) => return false
      else => {}
    }
  }

  false
}

fn Forecast.is_cut(self, a: NodeId, b: NodeId) -> Bool {
  for move in reverse @moves {
    match move {
      :cut(x, y) if a != b and ((a == x and b == y) or (a == y and b == x)) => return true
      :split(group) | :settle(group) if is_in(group, a) != is_in(group, b) => return true
      :settle(group) if is_in(group, a) => return false
      :heal => return false
      else => {}
    }
  }

  false
}

test "a message arrives just if its link was whole all the way, and its node is up" (moves: Moves) {
  var simulation = five_nodes(1), forecast = Forecast {}
  simulation.play([:network(Conditions { least_delay: 1ms, most_delay: 200ms }), :wait(100ms)])
  for (move, task_count) in moves {
    forecast.make(move, edit simulation)
    for _ in 0..Int(task_count) {
      next = simulation.schedule.peek() else panic("each node has a tick planned")
      is_lost = next.task is :arrive(packet, ..) and forecast.is_missed(packet, simulation)
      lost = simulation.totals.lost
      _ = simulation.run_next(next.due)
      expect (simulation.totals.lost > lost) == is_lost
    }
  }
}

test "a message is lost, once, just if none of its copies arrives" (moves: Moves) {
  set_time_limit(120s)
  var simulation = five_nodes(1), forecast = Forecast {}
  var missed = Set<PacketId>(), arrived = Set<PacketId>()
  simulation.perform(:network(Conditions { repeats: 50, most_delay: 200ms }))
  for (move, hundredths) in moves {
    if move is :settle(_) { continue }  // It would let copies arrive unseen.
    forecast.make(move, edit simulation)
    deadline = simulation.now + Int(hundredths) * 10ms
    while simulation.schedule.peek() is some(next) and next.due <= deadline {
      if next.task is :arrive(packet, ..) {
        if forecast.is_missed(packet, simulation) {
          missed.add(packet)
        } else {
          arrived.add(packet)
        }
      }

      _ = simulation.run_next(deadline)
    }

    expect simulation.totals.lost == missed.count(
      packet => not arrived.has(packet) and not simulation.cluster.packets.has(packet)
    )
  }
}

// Each request is made at the first of its nodes and repeated at the rest, after a move.
type Requests = List<(Move, Group)> where it.size <= 6

test "a majority that settles answers all that was put to any of its nodes" (requests: Requests) {
  var simulation = five_nodes(1)
  for index, (move, nodes) in requests {
    simulation.play([move.action(), :ask(nodes[0], :assign("Ship-{index}", :ordinary))])
    for node in nodes[1..] { simulation.perform(:repeat(index + 1, node)) }
  }

  for node in 0..5 { simulation.perform(:crash(node)) }
  group = each(bare_majorities(3))
  simulation.perform(:settle_among(group))
  for id in simulation.unanswered() { expect not requests[id - 1].1.any(node => group.has(node)) }
}

type Outage = crash | split | cut_from_one

// How long the unsteady voters stay before each outage.
type Stay = briefly | about_one_delay | about_a_second | until_one_stands

// Each is done to one of the unsteady voters, or to all of them.
data Lapse { stay: Stay, extra_ms: u8, outage: Outage, length_ms: u8, victim: u8? }

type Rhythm = List<Lapse> where 1 <= it.size <= 3

fn Simulation.go_through(edit self, lapse: Lapse, steady: [NodeId]) {
  unsteady = @all_nodes().filter(node => not steady.has(node))
  match lapse.stay {
    :briefly => @wait(1ms)
    :about_one_delay => @wait(@network.conditions.most_delay + 1ms)
    :about_a_second => @wait(1s)
    :until_one_stands => for _ in 0..100 {
      @wait(20ms)
      if unsteady.any(node => @cluster.nodes[node].replica.campaign is not none) { break }
    }
  }

  @wait(Int(lapse.extra_ms) * 1ms)
  victims = unsteady.filter(node => {
    victim = lapse.victim else return true
    node == unsteady[Int(victim) % unsteady.size]
  })

  @play(victims.map(node => match lapse.outage {
    :crash => :crash(node)
    :split => :split([node])
    :cut_from_one => :cut(node, steady[0])
  }))

  @play([:wait(Int(lapse.length_ms) * 1ms), :heal])
  @play(victims.map(node => :start(node)))
}

test "a steady majority keeps answering, however the rest come and go" (
  rhythm: Rhythm,
  seed: u8,
  choice: u8,
) {
  set_time_limit(120s)
  (voter_count, delay) = (each(3, 5), each(10ms, 300ms))
  majorities = bare_majorities(voter_count)
  steady = majorities[Int(choice) % majorities.size]
  var simulation = all_voting(voter_count, seed)
  simulation.perform(:network(Conditions { least_delay: delay, most_delay: delay }))
  for node in steady {
    simulation.perform(:ask(node, :assign("Ship-{node}", :ordinary)))
    deadline = simulation.now + 30s
    while not simulation.unanswered().is_empty() {
      for lapse in rhythm { simulation.go_through(lapse, steady) }
      expect simulation.now <= deadline
    }
  }
}

test "a leader isn't unseated just because the links are slow" {
  delay = each(300ms, 3s)
  var simulation = five_nodes(1)
  simulation.perform(:network(Conditions { least_delay: delay, most_delay: delay }))
  simulation.perform(:wait(delay * 10))
  elections = simulation.totals.elections
  for ship in 0..20 {
    for node in 0..3 {
      simulation.perform(:ask(node, :assign("S{ship}", :ordinary)))
    }

    simulation.perform(:wait(delay))
  }

  simulation.perform(:wait(delay * 6))
  expect simulation.unanswered() == [] and simulation.totals.elections == elections
}
