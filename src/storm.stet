// Makes up a run from a seed, with many requests and faults. It watches the cluster as it goes, so
// as to aim faults at leaders and at changes of voters. It also writes down all that it does as a
// script, which gives the same run when it's played.
import random
import ./audit { Violation }
import ./book { Order }
import ./line { Priority }
import ./network { Conditions }
import ./node { Harbor }
import ./script { Script }
import ./simulation { Action, Milestone, Simulation }
import ./voters { Change, NodeId }

const node_names: List<Text> = ["Head", "Quay", "Tern", "Osprey", "Light", "Petrel", "Skua"]
const pilot_names: List<Text> = ["Ada", "Bo", "Cy", "Dee", "Eli", "Flo"]

table Move      | weight: F64 {
  assign        | 20.0
  cancel        | 4.0
  rename        | 6.0
  finish        | 14.0
  set_duty      | 5.0
  repeat        | 8.0
  change_voters | 8.0
  withdraw      | 3.0
  crash         | 4.0
  reboot        | 6.0
  power_cut     | 1.0
  start         | 10.0
  split         | 4.0
  cut           | 3.0
  heal          | 10.0
  weather       | 5.0
  bare_majority | 2.0
}

pub type Storm {
  pub readonly script: Script,
  pub readonly simulation: Simulation,
  pub readonly violation: Violation? = none,  // The storm stops at the first.
  rng: random.Rng,
  ship_count: Size = 0,
  changes: List<Size> = [],  // The id of each request to change the voters.
}

pub fn blow(seed: Int, moves: Size) -> Storm {
  // A broken promise is never hushed up.
  claim if result.violation is none { Storm.make_moves returned _ }

  // The network has a generator of its own, so playing the script draws the same numbers from it.
  var rng = random.stream(seed, 1)
  names = node_names.first_items(rng.between(3, node_names.size))
  founders = List.filled_by(rng.between(1, min(names.size, 5)), node => NodeId(node))
  pilots = pilot_names.first_items(rng.between(2, pilot_names.size))
  harbor = Harbor { node_count: names.size, founders, pilots }
  simulation = Simulation(harbor, seed)
  var storm = Storm { script: Script { names, harbor, seed }, simulation, rng }
  storm.make_moves(moves) catch violation { storm.violation = violation }
  storm.script.commands.push(:show)
  storm
}

fn Storm.make_moves(edit self, moves: Size) {
  claim if succeeds {
    Simulation.recheck_all returned _ and Simulation.perform never failed
  }

  weights = Move.all.map(move => move.weight)
  for _ in 0..moves {
    @make(Move.all[@rng.weighted(weights) else panic("the weights are positive")])

    // Short pauses let the next fault land in the middle of a vote, and long ones let elections
    // end.
    longest_ms = @pick([10, 60, 60, 400, 1500])
    @act(:wait(@rng.between(0, longest_ms) * 1ms))
  }

  @act(:settle)
  @simulation.recheck_all()
}

fn Storm.make(edit self, move: Move) {
  match move {
    :assign => @ask(@assignment())
    :cancel => @cancel()
    :rename => @rename()
    :finish => {
      ships = @simulation.audit.model.rotation().filter_map(pilot => pilot.aboard)
      if @rng.choice(ships) is some(ship) { @ask(:finish(ship)) }
    }
    :set_duty => @ask(:set_duty(@pick(@script.harbor.pilots), @rng.chance(0.7)))
    :repeat => if @simulation.request_count() > 0 {
      @act(:repeat(@rng.between(1, @simulation.request_count()), @any_node()))
    }
    :change_voters => @change_voters()
    :withdraw => @withdraw()
    :crash => @act(:crash(@victim()))
    :reboot => @reboot([@victim()])
    :power_cut => @reboot(@nodes_where(is_up: true))
    :start => for node in @nodes_where(is_up: false) {
      if @rng.chance(0.7) { @act(:start(node)) }
    }
    :split => @split()
    :cut => @act(:cut(@victim(), @any_node()))
    :heal => @act(:heal)
    :weather => @change_weather()
    :bare_majority => @leave_bare_majority()
  }
}

fn Storm.change_weather(edit self) {
  (loss, repeats) = (@pick([0, 5, 20, 40]), @pick([0, 10, 50]))
  most_delay = @pick([10ms, 30ms, 100ms, 400ms])
  @act(:network(Conditions { loss, repeats, least_delay: 1ms, most_delay }))
}

// Just over half of the voters, and perhaps a few listeners, have to carry on by themselves from
// whatever state the storm has left them in.
fn Storm.leave_bare_majority(edit self) {
  voters = copy @simulation.audit.model.voters
  var group = copy voters
  @rng.shuffle(edit group)
  group.truncate(voters.size / 2 + 1)
  for node in 0..@script.names.size {
    if not voters.has(node) and @rng.chance(0.3) { group.push(node) }
  }

  if @rng.chance(0.7) { @act(:ask(@pick(group), @assignment())) }
  @act(:settle_among(group))
  @change_weather()
}

// The longer the line, the likelier this is for a ship that's in it. That lets the line run out at
// times, which it has to for a ship to have a choice of pilots. Otherwise most are for a new ship.
fn Storm.assignment(edit self) -> Order {
  priority: Priority = if @rng.chance(0.3) { :urgent } else { :ordinary }
  waiting = @simulation.audit.model.line()
  if @rng.below(4) < waiting.size { return :assign(@pick(waiting), priority) }
  if @ship_count == 0 or @rng.chance(0.8) { @ship_count += 1 }
  :assign("Ship-{@ship_count}", priority)
}

// This is for a waiting ship, the latest one, whose request may still be on its way, or the next.
fn Storm.cancel(edit self) {
  recent: List<Text> = ["Ship-{@ship_count}", "Ship-{@ship_count + 1}"]
  @ask(:cancel(@pick(@simulation.audit.model.line() + recent)))
}

// Most give a waiting ship a fresh name. The rest have any earlier name, which may be in use or
// retired. Some are raced by another request for the old name.
fn Storm.rename(edit self) {
  waiting = @simulation.audit.model.line()
  ship = if @rng.chance(0.1) { @earlier_name() } else { @rng.choice(waiting) else return }
  var new_name = @earlier_name()
  if new_name == ship or @rng.chance(0.6) {
    @ship_count += 1
    new_name = "Ship-{@ship_count}"
  }

  @ask(:rename(ship, new_name))
  rivals: List<Order> = [:assign(ship, :urgent), :cancel(ship), :finish(ship)]
  if @rng.chance(0.3) { @ask(@pick(rivals)) }
}

fn Storm.earlier_name(edit self) -> Text { "Ship-{@rng.between(0, @ship_count)}" }

// Any number of voters may join and leave at once, and a fault usually strikes halfway through.
fn Storm.change_voters(edit self) {
  var change = Change {}
  share = @pick([0.2, 0.5, 1.0])
  for node in 0..@script.names.size {
    if not @rng.chance(share) { continue }
    if @simulation.audit.model.voters.has(node) {
      change.leave.push(node)
    } else {
      change.join.push(node)
    }
  }

  if change == Change {} { return }
  for node in change.join {
    if not @simulation.is_up[node] { @act(:start(node)) }
  }

  @ask(:change_voters(change))
  @changes.push(@simulation.request_count())
  if @rng.chance(0.15) { @ask(:withdraw(@simulation.request_count())) }
  if @rng.chance(0.3) { return }
  @act(:wait_until(@pick(Milestone.all)))
  @act(:wait(@pick([0ms, 0ms, 5ms, 20ms])))
  if @rng.chance(0.7) { @split() } else { @reboot([@victim()]) }
}

// Most are of a change that has yet to be answered, if there is one.
fn Storm.withdraw(edit self) {
  unanswered = @simulation.unanswered().filter(id => @changes.has(id))
  choices = if unanswered.is_empty() or @rng.chance(0.3) { @changes } else { unanswered }
  if @rng.choice(choices) is some(id) { @ask(:withdraw(id)) }
}

fn Storm.split(edit self) {
  var group: List<NodeId> = [@victim()]
  for _ in 0..@rng.below(@script.names.size / 2 + 1) { group.push_unique(@any_node()) }
  @act(:heal)
  @act(:split(group))
}

fn Storm.reboot(edit self, nodes: [NodeId]) {
  for node in nodes {
    @act(:crash(node))
    @act(:start(node))
  }
}

fn Storm.ask(edit self, order: Order) {
  node = @rng.choice(@nodes_where(is_up: true)) else @any_node()
  @act(:ask(node, order))
}

// Half of the time, this is a node that's leading.
fn Storm.victim(edit self) -> NodeId {
  leader = @simulation.cluster.nodes.find_where(node => node.replica.campaign is not none)
  if leader is some(node) and @rng.chance(0.5) { node } else { @any_node() }
}

fn Storm.any_node(edit self) -> NodeId { @rng.below(@script.names.size) }

fn Storm.nodes_where(self, is_up: Bool) -> List<NodeId> {
  List
    .filled_by(@script.names.size, node => NodeId(node))
    .filter(node => @simulation.is_up[node] == is_up)
}

fn Storm.pick<T: Copy>(edit self, choices: [T]) -> T {
  @rng.choice(choices) else panic("there's a choice")
}

fn Storm.act(edit self, action: Action) {
  @script.commands.push(:act(action))
  @simulation.perform(action)
  _ = @simulation.take_events()
}
