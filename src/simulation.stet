// Runs a cluster on a simulated clock and network, and has the audit check each node's every step.
import ./audit { Audit, Violation }
import ./ballots { Ballot, Proposal, Tally }
import ./book { Order, Request }
import ./cluster { Cluster, PacketId, Step }
import ./network { Conditions, Era, Network }
import ./node { Harbor, Reply }
import ./voters { NodeId, is_majority }

const tick_period = 50ms

pub const milestone_patience = 5s

// How long `settle` waits for any sign of progress.
const default_patience = 30s

// A voter waits this long for each one ahead of it to stand, even for one that's absent.
const patience_per_absentee = 100ms

// The two moments that are halfway through a change of voters: when only the leader knows that it's
// proposed, and when only the leader knows that it's confirmed.
pub type Milestone = proposed | confirmed

// Something that's done to the cluster from outside.
pub type Action =
  | ask(NodeId, Order)  // Requests are numbered from 1.
  | repeat(id: Size, NodeId)
  | crash(NodeId)
  | start(NodeId)
  | split(List<NodeId>)  // Cuts these off from all the rest.
  | cut(NodeId, NodeId)
  | heal
  | network(Conditions)
  | wait(Duration)
  | wait_until(Milestone)
  | settle
  | settle_among(List<NodeId>)

// Something that came of it.
pub type Event =
  | unheard(NodeId, id: Size)
  | elected(Ballot)
  | change_proposed(Proposal)
  | confirmed(Tally)
  | answered(NodeId, Reply)
  | gave_up_waiting
  | settled
  | settled_among(has_majority: Bool)

pub data Totals {
  messages: Size = 0,
  lost: Size = 0,  // No copy arrived, perhaps because of a cut link or a node that was down.
  repeated: Size = 0,
  crashes: Size = 0,
  elections: Size = 0,
  changes_confirmed: Size = 0,
  requests_confirmed: Size = 0,
}

pub fn Totals.add(edit self, more: Totals) {
  @messages += more.messages
  @lost += more.lost
  @repeated += more.repeated
  @crashes += more.crashes
  @elections += more.elections
  @changes_confirmed += more.changes_confirmed
  @requests_confirmed += more.requests_confirmed
}

type Task = tick(NodeId) | arrive(PacketId, sent_in: Era, is_last_copy: Bool)

// Tasks that are due at the same time run in the order that they were scheduled.
data Scheduled { due: Duration, sequence: Size, task: Task }

fn is_sooner(a: Scheduled, b: Scheduled) -> Bool { (a.due, a.sequence) < (b.due, b.sequence) }

// A request, and the nodes that it was put to, in order. They may not all have heard it.
data Call { request: Request, nodes: List<NodeId> = [], is_answered: Bool = false }

pub type Simulation {
  pub readonly cluster: Cluster,
  pub readonly audit: Audit,
  pub readonly is_up: List<Bool>,
  pub readonly now: Duration = 0s,
  pub readonly totals: Totals = Totals {},
  network: Network,
  schedule: Heap<Scheduled> = Heap(),
  next_sequence: Size = 0,
  arrived: Set<PacketId> = Set(),  // Only those that have another copy on its way.
  calls: List<Call> = [],
  winning_ballots: Set<Ballot> = Set(),
  last_change_proposed: Proposal? = none,
  just_reached: Set<Milestone> = Set(),  // In the latest task, or since.
  events: List<(Duration, Event)> = [],
}

// Only the founders are running at first. The rest are off, and have saved nothing.
pub fn Simulation.new(harbor: Harbor, seed: Int) -> Simulation {
  var simulation = Simulation {
    cluster: Cluster(harbor),
    audit: Audit(harbor),
    is_up: List.filled_by(harbor.node_count, node => harbor.founders.has(node)),
    network: Network(seed),
  }

  for node in 0..harbor.node_count {
    simulation.plan(simulation.network.between(0s, tick_period), :tick(node))
  }

  simulation
}

pub fn Simulation.take_events(edit self) -> List<(Duration, Event)> { replace(edit @events, []) }

pub fn Simulation.request_count(self) -> Size { @calls.size }

pub fn Simulation.request(self, id: Size) -> read Request { @calls[id - 1].request }

pub fn Simulation.has_won(self, ballot: Ballot) -> Bool { @winning_ballots.has(ballot) }

pub fn Simulation.unanswered(self) -> List<Size> {
  @calls.filter(call => not call.is_answered).map(call => call.request.id)
}

pub fn Simulation.perform(edit self, action: Action) {
  match action {
    :ask(node, order) => {
      request = Request { id: @calls.size + 1, order }
      @audit.saw_request(request)
      @calls.push(Call { request })
      @submit(request.id, node)
    }
    :repeat(id, node) => @submit(id, node)
    :crash(node) => @crash(node)
    :start(node) => @is_up[node] = true
    :split(group) => @split(group)
    :cut(a, b) => @network.cut(a, b)
    :heal => @network.heal(@all_nodes())
    :network(conditions) => @network.conditions = conditions
    :wait(duration) => @wait(duration)
    :wait_until(milestone) => @wait_until(milestone)
    :settle => {
      @settle(@all_nodes())
      @note(:settled)
    }
    :settle_among(group) => {
      @settle(group)
      @note(:settled_among(@audit.has_majority(group)))
    }
  }
}

fn Simulation.all_nodes(self) -> List<NodeId> { List.filled_by(@is_up.size, node => node) }

fn Simulation.submit(edit self, id: Size, node: NodeId) {
  @calls[id - 1].nodes.push_unique(node)
  if not @is_up[node] {
    @note(:unheard(node, id))
    return
  }

  @audit.saw_node_hear(node, id)
  @follow(@cluster.submit(node, @calls[id - 1].request))
}

fn Simulation.crash(edit self, id: NodeId) {
  if not @is_up[id] { return }
  @is_up[id] = false
  @totals.crashes += 1
  @recheck(id)
  @cluster.crash(id)
  @audit.saw_crash(id)
  @recheck(id)
}

// Audits each node's whole log and book, as a run ends.
pub fn Simulation.recheck_all(edit self) {
  for id in 0..@is_up.size { @recheck(id) }
}

fn Simulation.recheck(edit self, id: NodeId) {
  node = @cluster.nodes[id]
  @audit.recheck_node(id, node.replica.saved.log, node.book)
}

fn Simulation.wait(edit self, duration: Duration) {
  deadline = @now + duration
  while @run_next(deadline) {}
}

// A leader proposes a change as soon as it's asked, so there may be no need to wait.
fn Simulation.wait_until(edit self, milestone: Milestone) {
  deadline = @now + milestone_patience
  while not @just_reached.swap_remove(milestone) {
    if not @run_next(deadline) {
      @note(:gave_up_waiting)
      return
    }
  }
}

fn Simulation.split(edit self, group: [NodeId]) {
  for other in 0..@is_up.size {
    if group.has(other) { continue }
    for node in group { @network.cut(node, other) }
  }
}

// Ends every fault among these nodes, and cuts them off from the rest. Then it fails unless they
// catch up, and answer every request that they can without the rest.
fn Simulation.settle(edit self, group: [NodeId], patience: Duration = default_patience) {
  @network.heal(group)
  @network.conditions = Conditions {}
  @split(group)
  for node in group { @is_up[node] = true }

  // Only a request that was lost to a crash is repeated, or a node could drop one unnoticed.
  for id in @unanswered() {
    node = @calls[id - 1].nodes.first_where(asked => group.has(asked)) else continue
    if not @audit.is_owed(node, id) { @submit(id, node) }
  }

  allowed = patience + patience_per_absentee * (@is_up.size - Set.of(group).size)

  // Messages that are still held up may mislead the nodes until the last of them has arrived.
  var deadline = (@schedule.unordered().map(next => next.due).max() else @now) + allowed
  while @audit.straggler(group) is some(node) {
    if @now >= deadline { fail Violation { node, fault: :stalled } }
    before = @entries_held()
    @wait(tick_period)
    if @entries_held() > before { deadline = max(deadline, @now + allowed) }
  }
}

fn Simulation.entries_held(self) -> Int { @cluster.nodes.sum(node => node.replica.saved.log.size) }

fn Simulation.plan(edit self, delay: Duration, task: Task) {
  @schedule.push(Scheduled { due: @now + delay, sequence: @next_sequence, task }, is_sooner)
  @next_sequence += 1
}

// Runs the next task. If none is due by the deadline, it moves on to then and returns false.
fn Simulation.run_next(edit self, deadline: Duration) -> Bool {
  @just_reached.clear()
  if not (@schedule.peek() is some(next) and next.due <= deadline) {
    @now = deadline
    return false
  }

  scheduled = @schedule.pop(is_sooner) else panic("a task is due")
  @now = scheduled.due
  match scheduled.task {
    :tick(node) => {
      @plan(tick_period, :tick(node))
      if @is_up[node] { @follow(@cluster.tick(node)) }
    }
    :arrive(packet, sent_in, is_last_copy) => {
      (from, to) = (@cluster.packets[packet].from, @cluster.packets[packet].to)
      arrives = @is_up[to] and @network.carries(from, to, sent_in)
      if arrives { @follow(@cluster.deliver(packet)) }
      if is_last_copy {
        has_arrived_before = @arrived.swap_remove(packet)
        if not arrives and not has_arrived_before { @totals.lost += 1 }
        @cluster.discard(packet)
      } else if arrives {
        @arrived.add(packet)
      }
    }
  }

  true
}

// Audits what a node has just done, and puts its messages on the network.
fn Simulation.follow(edit self, step: Step) {
  @watch_log(step.node)
  @watch_campaign(step.node)
  for reply in step.replies {
    @audit.check_reply(step.node, reply)
    @calls[reply.id - 1].is_answered = true
    @note(:answered(step.node, reply))
  }

  for packet in step.sent { @transmit(packet) }
}

fn Simulation.transmit(edit self, packet: PacketId) {
  envelope = @cluster.packets[packet]
  if envelope.message is :vote(vote) { @audit.saw_vote(vote) }
  delays = @network.delays(envelope.from, envelope.to)
  if envelope.from != envelope.to { @totals.messages += 1 }
  if delays.size > 1 { @totals.repeated += 1 }
  for index, delay in delays {
    @plan(delay, :arrive(packet, @network.era, index == delays.size - 1))
  }

  if delays.is_empty() {
    @totals.lost += 1
    @cluster.discard(packet)
  }
}

fn Simulation.watch_log(edit self, id: NodeId) {
  first_new_slot = @audit.agreed.size
  voters = @audit.model.voters
  @audit.check_node(id, @cluster.nodes[id].replica.saved.log, @cluster.nodes[id].book)
  @totals.requests_confirmed = @audit.model.answers.size
  if @audit.model.voters != voters {
    @totals.changes_confirmed += 1
    @just_reached.add(:confirmed)
  }

  for slot in first_new_slot..@audit.agreed.size {
    @note(:confirmed(@cluster.nodes[id].replica.saved.log[slot]))
  }
}

fn Simulation.watch_campaign(edit self, id: NodeId) {
  replica = @cluster.nodes[id].replica
  campaign = replica.campaign else return
  voters = replica.saved.voters()
  if not @has_won(campaign.ballot) and is_majority(campaign.backers(), voters) {
    @winning_ballots.add(campaign.ballot)
    @totals.elections += 1
    @events.push((@now, :elected(campaign.ballot)))
  }

  tally = campaign.tally else return
  if tally.proposal.entry.next_voters != voters and is_new(tally.proposal, @last_change_proposed) {
    @last_change_proposed = tally.proposal
    @just_reached.add(:proposed)
    @events.push((@now, :change_proposed(tally.proposal)))
  }
}

fn is_new(proposal: Proposal, last: Proposal?) -> Bool {
  earlier = last else return true
  (proposal.slot, proposal.ballot) > (earlier.slot, earlier.ballot)
}

fn Simulation.note(edit self, take event: Event) { @events.push((@now, event)) }
