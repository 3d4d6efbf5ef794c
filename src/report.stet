// Plays a script, and tells what happened.
import unicode
import ./audit { Violation }
import ./book { Answer, Order }
import ./line { Line }
import ./roster { Pilot, Standing }
import ./script { Script }
import ./simulation { Event, Simulation, Totals, milestone_patience }
import ./voters { NodeId }

// Passes each line of the story to `print`. Returns false if a promise was broken.
pub fn play(script: Script, print: fn(Str)) -> Bool {
  // A run passes only if it got to the last audit and passed that, and no earlier one failed.
  claim result == (Simulation.recheck_all returned _)
  claim if result { Simulation.perform never failed }

  var simulation = Simulation(script.harbor, script.seed)
  play_commands(script, edit simulation, print) catch violation {
    tell_events(script, edit simulation, print)
    print(broken(script, simulation.now, violation))
    return false
  }

  if script.commands.last() != :show { print("") }
  print(summary(simulation.totals))
  unanswered = simulation.unanswered().map(id => "#{id}")
  if not unanswered.is_empty() { print("Not answered yet: {unanswered.join(", ")}.") }
  print("No promise was broken.")
  true
}

fn play_commands(script: Script, edit simulation: Simulation, print: fn(Str)) {
  for command in script.commands {
    :act(action) = command else {
      print("\n{copies(script, simulation)}")
      continue
    }

    number = if action is :ask(_, _) { "  (#{simulation.request_count() + 1})" } else { "" }
    print("{clock(simulation.now)} > {script.action_text(action)}{number}")
    simulation.perform(action)
    tell_events(script, edit simulation, print)
  }

  simulation.recheck_all()
}

pub fn broken(script: Script, now: Duration, violation: Violation) -> Text {
  "BROKEN PROMISE at {clock(now).trim()}: {script.names[violation.node]} {violation.fault.message}."
}

pub fn summary(totals: Totals) -> Text {
  counts = [
    totals.requests_confirmed.with_noun("request", "requests") + " confirmed",
    totals.changes_confirmed.with_noun("change of voters", "changes of voters"),
    totals.elections.with_noun("election", "elections"),
    totals.crashes.with_noun("crash", "crashes"),
  ]

  "{counts.join(", ")}.\n{totals.messages.with_noun("message", "messages")} sent, "
    + "{totals.lost.with_commas()} lost, {totals.repeated.with_commas()} repeated."
}

fn clock(now: Duration) -> Text { "{now.float_seconds().to_fixed(3)}s".pad_start(8) }

fn tell_events(script: Script, edit simulation: Simulation, print: fn(Str)) {
  for (at, event) in simulation.take_events() {
    for line in describe(script, simulation, event) { print("{clock(at)}     {line}") }
  }
}

fn describe(script: Script, simulation: Simulation, event: Event) -> List<Text> {
  match event {
    :unheard(node, id) => ["{script.names[node]} is down, and doesn't hear #{id}"]
    :elected(ballot) => ["{script.names[ballot.owner]} leads, in round {ballot.round}"]
    :change_proposed(proposal) => {
      leader = script.names[proposal.ballot.owner]
      ["{leader} proposes new voters: {script.spell(proposal.entry.next_voters)}"]
    }
    :confirmed(tally) => tally.proposal.entry.requests.map(request => {
      answer = answer_text(script, request.order, simulation.audit.model.answers[request.id])
      "#{request.id} is confirmed by {script.spell(tally.ayes.sorted())}: {answer}"
    })
    :answered(node, reply) => {
      answer = answer_text(script, simulation.request(reply.id).order, reply.answer)
      ["{script.names[node]} answers #{reply.id}: {answer}"]
    }
    :gave_up_waiting => ["that didn't happen within {milestone_patience}"]
    :settled => ["every request is answered, and every node has caught up"]
    :settled_among(true) => ["they have caught up, and answered all that they can by themselves"]
    :settled_among(false) => ["they lack a majority, and have only caught up with each other"]
  }
}

fn answer_text(script: Script, order: Order, answer: Answer) -> Text {
  subject: Str = match order {
    :assign(name, _) | :cancel(name) | :finish(name) | :set_duty(name, _) => name
    :rename(name, _) => name
    :change_voters(_) | :withdraw(_) => "the voters"
  }

  match answer {
    :roster(:assigned(pilot)) => "{pilot} takes {subject}"
    :roster(:already_assigned(pilot)) => "{subject} was already given to {pilot}"
    :roster(:waits(number)) => "{subject} waits, number {number} in line"
    :roster(:now_urgent(number)) => "{subject} is now urgent, number {number} in line"
    :roster(:already_waiting(number)) => "{subject} is already waiting, number {number} in line"
    :roster(:was_cancelled) => "{subject} was cancelled"
    :roster(:cancelled) => "{subject} is cancelled"
    :roster(:too_late_to_cancel(pilot)) =>
      "it's too late to cancel {subject}, which was given to {pilot}"
    :roster(:renamed(number)) => "{subject} is now {new_name(order)}, number {number} in line"
    :roster(:was_renamed(name, successor)) => "{name} was renamed {successor}"
    :roster(:not_waiting) => "{subject} isn't waiting"
    :roster(:name_in_use(standing)) =>
      "{subject} can't be renamed: {new_name(order)} {standing_text(standing)}"
    :roster(:released(pilot, next)) => "{pilot} is back from {subject}{next_job_text(pilot, next)}"
    :roster(:no_pilot_aboard) => "no pilot is aboard {subject}"
    :roster(:duty_set(next)) => {
      duty = if order is :set_duty(_, true) { "on" } else { "off" }
      "{subject} is {duty} duty{next_job_text(subject, next)}"
    }
    :roster(:unknown_pilot) => "there's no pilot called {subject}"
    :voters(group) => "{subject} are {script.spell(group)}"
    :no_voters_left => "{subject} can't all leave"
    :change_withdrawn => "this change was withdrawn"
    :withdrawn(id) => "#{id} is withdrawn"
    :too_late(id) => "it's too late to withdraw #{id}"
  }
}

fn new_name(order: Order) -> Str {
  :rename(_, name) = order else panic("only a renaming gets an answer about a new name")
  name
}

table standing_text(standing: Standing) -> Str {
  :waiting   => "is already waiting"
  :served    => "has had a pilot"
  :cancelled => "was cancelled"
}

fn next_job_text(pilot: Str, next: Text?) -> Text {
  if next is some(ship) { "; {pilot} takes {ship}" } else { "" }
}

// A table of each node's own copy. For a node that's down, it's what that node has saved.
fn copies(script: Script, simulation: Simulation) -> Text {
  var rows: List<List<Text>> = [["  node", "state", "entries", "voters", "pilots in turn"]]
  for id, node in simulation.cluster.nodes {
    rows.push([
      "  {script.names[id]}",
      state(simulation, id),
      "{node.replica.saved.log.size}",
      script.spell(node.book.voters),
      node.book.roster.rotation.map(pilot_text).join(", "),
    ])
  }

  nodes = simulation.cluster.nodes
  if nodes.any(node => not node.book.roster.line.ships.is_empty()) {
    rows[0].push("waiting")
    for id, node in nodes { rows[id + 1].push(line_text(node.book.roster.line)) }
  }

  unicode.format_table(rows, [:left, :left, :right])
}

fn state(simulation: Simulation, id: NodeId) -> Str {
  node = simulation.cluster.nodes[id]
  if not simulation.is_up[id] { return "down" }
  if node.replica.campaign is some(campaign) {
    return if simulation.has_won(campaign.ballot) { "leading" } else { "standing" }
  }

  if node.book.voters.has(id) { "voting" } else { "listening" }
}

fn pilot_text(pilot: Pilot) -> Text {
  var text = copy pilot.name
  if pilot.aboard is some(ship) { text.add(" (aboard {ship})") }
  if not pilot.is_on_duty { text.add(" (off)") }
  text
}

fn line_text(line: Line) -> Text {
  if line.ships.is_empty() { return "-" }
  urgent = line.ships[..line.urgent_count].map(ship => "{ship} (urgent)")
  (urgent + line.ships[line.urgent_count..]).join(", ")
}
