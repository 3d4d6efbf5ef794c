// Real nodes never break a rule, so these tests show the audit forged evidence.
import ./ballots { Ballot, Proposal }
import ./voters { Change }

const four_voters = Harbor { node_count: 5, founders: [0, 1, 2, 3], pilots: ["Ada", "Bo"] }
const one_voter = Harbor { ..four_voters, founders: [0] }
const one_pilot = Harbor { ..one_voter, pilots: ["Ada"] }

const ballot = Ballot { round: 1, owner: 0 }

// An imaginary run, in which these batches of requests were confirmed, one in each slot. A test
// forges evidence by mixing the audit, the log and the book of different runs.
data Run { harbor: Harbor, batches: List<List<Request>> }

// Each order is a request in a slot of its own, and they're numbered from 1.
fn run_of(harbor: Harbor, orders: [Order]) -> Run {
  var run = Run { harbor, batches: [] }
  for at, order in orders { run.batches.push([Request { id: at + 1, order }]) }
  run
}

fn Run.until(self, slot: Int) -> Run { Run { ..self, batches: @batches[..slot] } }

fn Run.book(self) -> Book {
  var book = Book(@harbor.pilots, @harbor.founders)
  for batch in @batches {
    for request in batch { _ = book.apply(request) }
  }

  book
}

// Each tally says that all the founders voted for it.
fn Run.log(self) -> List<Tally> {
  List.filled_by(@batches.size, slot => {
    entry = Entry { requests: @batches[slot], next_voters: @until(slot + 1).book().voters }
    Tally { proposal: Proposal { slot, ballot, entry }, ayes: @harbor.founders }
  })
}

// An audit that has seen every request, and the whole log at each of the `holders`. In every slot,
// it has seen the votes of `ayes`, or else of a bare majority of the founders.
fn Run.audit(self, ayes: List<NodeId>? = none, holders: [NodeId] = []) -> Audit {
  voted = ayes else @harbor.founders[..@harbor.founders.size / 2 + 1]
  var audit = Audit(@harbor)
  for slot, batch in @batches {
    for request in batch { audit.saw_request(request) }
    for from in voted { audit.saw_vote(Vote { from, slot, ballot }) }
  }

  for node in holders { audit.check(node, self) }
  audit
}

fn Audit.check(edit self, node: NodeId, run: Run) { @check_node(node, run.log(), run.book()) }

fn assign(ship: Str) -> Order { :assign(ship, :ordinary) }

const aurora = run_of(four_voters, [assign("Aurora")])

test "a first confirmation needs real votes, a real request and the right voters" {
  expect aurora.audit(ayes: [0, 1, 2]).check(0, aurora) succeeds
  expect aurora.audit(ayes: [0, 1, 4]).check(0, aurora) fails Violation { fault: :no_majority, .. }

  var log = aurora.log()
  log[0].proposal.entry.next_voters = [0]
  expect aurora.audit().check_node(0, log, aurora.book()) fails Violation {
    fault: :wrong_voters,
    ..,
  }

  forged = run_of(four_voters, [assign("Calypso")])
  expect aurora.audit().check(0, forged) fails Violation { fault: :invented_request, .. }
}

test "a vote in another slot or ballot doesn't count toward a majority" {
  var audit = aurora.audit(ayes: [0, 1])
  audit.saw_vote(
    each(
      Vote { from: 2, slot: 1, ballot },
      Vote { from: 2, slot: 0, ballot: Ballot { round: 2, owner: 0 } },
    )
  )

  expect audit.check(0, aurora) fails Violation { fault: :no_majority, .. }
}

test "a confirmed entry can't be rivaled, lost or misapplied" {
  borealis = Request { id: 2, order: assign("Borealis") }
  rival = Run { harbor: four_voters, batches: [[borealis]] }
  var audit = aurora.audit(holders: [0])
  audit.saw_request(borealis)
  expect audit.check(1, rival) fails Violation { node: 1, fault: :rival_entry }
  expect audit.check_node(2, aurora.log(), rival.book()) fails Violation {
    node: 2,
    fault: :wrong_roster,
  }

  expect audit.check_node(0, [], aurora.book()) fails Violation { fault: :lost_entry, .. }
  expect audit.recheck_node(0, [], aurora.book()) fails Violation { fault: :lost_entry, .. }
  expect audit.recheck_node(0, rival.log(), rival.book()) fails Violation {
    fault: :rival_entry,
    ..,
  }
}

test "an answer has to be confirmed, and name the pilot who was next in turn" {
  var audit = aurora.audit()
  right = Reply { id: 1, answer: :roster(:assigned("Ada")) }
  wrong = Reply { id: 1, answer: :roster(:assigned("Bo")) }
  expect audit.check_reply(0, right) fails Violation { fault: :early_answer, .. }
  audit.check(0, aurora)
  expect audit.check_reply(0, right) succeeds
  expect audit.check_reply(1, right) fails Violation { node: 1, fault: :early_answer }
  expect audit.check_reply(0, wrong) fails Violation { fault: :wrong_answer, .. }
}

// Ada takes Aurora and comes back, and two requests are refused. The last is in a second slot.
const history = Run {
  harbor: one_voter,
  batches: [
    [
      Request { id: 1, order: assign("Aurora") },
      Request { id: 2, order: :finish("Aurora") },
      Request { id: 3, order: :finish("Zephyr") },
    ],
    [Request { id: 4, order: :finish("Zephyr") }],
  ],
}

type Flaw = rotation | voters | answer | extra_answer | ship

// The history, or its first slot, changed so that its book differs in just this way.
fn with_flaw(take run: Run, flaw: Flaw) -> Run {
  match flaw {
    :rotation => run.harbor.pilots = ["Ada", "Cy"]
    :voters => run.harbor.founders = [0, 1]
    :answer => run.batches[0][2].order = :set_duty("Zed", true)
    :extra_answer => run.batches.push([Request { id: 9, order: :finish("Zephyr") }])
    :ship => {
      run.batches[0][0].order = assign("Calypso")
      run.batches[0][1].order = :finish("Calypso")
    }
  }

  run
}

test "each part of a book is compared, whether or not its node has caught up" {
  run = history.until(each(1, 2))
  flawed = with_flaw(run, each(Flaw.all)).book()
  expect history.audit(holders: [0]).check(1, run) succeeds
  expect history.audit(holders: [0]).check_node(1, run.log(), flawed) fails Violation {
    node: 1,
    fault: :wrong_roster,
  }
}

test "a recheck finds a flaw that came after its entry was checked" {
  var audit = history.audit(holders: [0])
  flawed = with_flaw(history, each(Flaw.all)).book()
  expect audit.recheck_node(0, history.log(), history.book()) succeeds
  expect audit.recheck_node(0, history.log(), flawed) fails Violation {
    node: 0,
    fault: :wrong_roster,
  }
}

test "a recheck compares the book of a node that has no entries" {
  var audit = history.audit(holders: [0])
  expect audit.recheck_node(1, [], history.until(0).book()) succeeds
  expect audit.recheck_node(1, [], history.book()) fails Violation { fault: :wrong_roster, .. }
}

test "a group only owes the answers that need nobody else" {
  cases: List<(List<NodeId>, Order, Bool)> = [
    ([0, 1, 2], assign("Aurora"), true),
    ([0, 1, 4], assign("Aurora"), false),
    ([0, 1, 2], :change_voters(Change { leave: [3] }), true),
    ([0, 1, 2], :change_voters(Change { leave: [1] }), true),
    ([0, 1, 2], :change_voters(Change { leave: [1, 2] }), false),
    ([0, 1, 2], :change_voters(Change { leave: [0, 1, 2, 3] }), true),
    ([0, 1, 2], :change_voters(Change { join: [3] }), true),
    ([0, 1, 2], :change_voters(Change { join: [4] }), false),
    ([0, 1, 2, 4], :change_voters(Change { join: [4], leave: [1, 2] }), true),
  ]

  (group, order, is_due) = each(cases)
  var audit = run_of(four_voters, [order]).audit(ayes: [])
  audit.saw_node_hear(1, 1)
  expect audit.straggler(group) == if is_due { 1 } else { none }
  audit.saw_crash(1)
  expect audit.straggler(group) is none
}

test "a majority has to learn every entry, and a minority those that one of them has" {
  audit = aurora.audit(holders: [3])
  expect audit.straggler([0, 1, 2]) == 0
  expect audit.straggler([0, 1]) is none
  expect audit.straggler([3, 1]) == 1
}

// Node 0 is the only voter at first. It confirms that 1, 2 and 3 take over, and that 4 takes over
// from them, in one entry.
const handovers = Run {
  harbor: one_voter,
  batches: [
    [
      Request { id: 1, order: :change_voters(Change { join: [1, 2, 3], leave: [0] }) },
      Request { id: 2, order: :change_voters(Change { join: [4], leave: [1, 2, 3] }) },
    ],
  ],
}

// Some nodes, one of the handovers, and whether they're a majority of its voters or of later ones.
const takeovers: List<(List<NodeId>, Size, Bool)> = [
  ([0], 1, false),
  ([0, 1], 1, false),
  ([0, 1, 3], 1, true),
  ([0, 4], 1, true),
  ([0, 1, 2, 3], 2, false),
  ([0, 4], 2, true),
]

test "a change may only be answered once a majority of its voters, or of later ones, has it" {
  (holders, id, is_safe) = each(takeovers)
  var audit = handovers.audit(holders: holders)
  reply = Reply { id, answer: handovers.book().answers[id] }
  if is_safe {
    expect audit.check_reply(0, reply) succeeds
  } else {
    expect audit.check_reply(0, reply) fails Violation { node: 0, fault: :early_handover }
  }
}

test "a group owes the answer to a confirmed change just if it has such a majority" {
  (group, id, is_due) = each(takeovers)
  var audit = handovers.audit(holders: group)
  audit.saw_node_hear(0, id)
  expect audit.straggler(group) == if is_due { 0 } else { none }
}

test "a change that has taken effect can't be answered as withdrawn" {
  var audit = handovers.audit(holders: [0])
  reply = Reply { id: 3, answer: :withdrawn(1) }
  expect audit.check_reply(0, reply) fails Violation { node: 0, fault: :not_withdrawn }
}

// Node 4 is asked to join, but that's withdrawn first.
const withdrawal = Run {
  harbor: four_voters,
  batches: [
    [Request { id: 2, order: :withdraw(1) }],
    [Request { id: 1, order: :change_voters(Change { join: [4] }) }],
  ],
}

test "a change that's answered as withdrawn can't take effect, even if the model would let it" {
  var audit = withdrawal.audit()
  audit.check(0, withdrawal.until(1))
  audit.check_reply(0, Reply { id: 2, answer: :withdrawn(1) })

  var log = withdrawal.log()
  log[1].proposal.entry.next_voters = [0, 1, 2, 3, 4]
  book = withdrawal.book()
  expect (copy audit).check(0, withdrawal) succeeds
  expect (copy audit).check_node(0, log, book) fails Violation { fault: :wrong_voters, .. }
  audit.model = Model(four_voters.pilots, four_voters.founders)
  expect audit.check_node(0, log, book) fails Violation { node: 0, fault: :not_withdrawn }
}

test "a majority owes the answer to a withdrawn change, though its newcomer is absent" {
  var audit = withdrawal.audit()
  for node in 0..3 { audit.check(node, withdrawal.until(1)) }
  audit.check_reply(0, Reply { id: 2, answer: :withdrawn(1) })
  audit.saw_node_hear(1, 1)
  expect audit.straggler([0, 1, 2]) == 1 and audit.straggler([0, 1]) is none
}

test "no ship may wait while a pilot is on duty and free" {
  busy: List<Pilot> = [Pilot { name: "Ada", aboard: "S1" }, Pilot { name: "Bo", is_on_duty: false }]
  free = busy + [Pilot { name: "Cy" }]
  expect check_nobody_idles(0, busy, ["S2"]) succeeds
  expect check_nobody_idles(0, free, []) succeeds
  expect check_nobody_idles(0, free, ["S2"]) fails Violation { fault: :needless_wait, .. }
}

test "a line is compared with the log, even if every answer is right" {
  run = run_of(one_pilot, [assign("S1"), assign("S2"), assign("S3")])
  forgeries: List<List<Order>> = [
    [assign("S1"), assign("S3"), assign("S2")],
    [assign("S1"), assign("S2"), assign("S9")],
    [assign("S1"), :assign("S2", :urgent), assign("S3")],
  ]

  (log, forged) = (run.log(), run_of(one_pilot, each(forgeries)).book())
  expect forged.answers == run.book().answers
  expect run.audit().check_node(0, log, forged) fails Violation { fault: :wrong_line, .. }
  var audit = run.audit(holders: [0])
  expect audit.recheck_node(0, log, forged) fails Violation { fault: :wrong_line, .. }
}

test "a ship can't be served ahead of its place, or cancelled in place of another" {
  run = run_of(one_pilot, [assign("S1"), assign("S2"), assign("S3"), :finish("S1"), :cancel("S8")])
  forgeries: List<List<Order>> = [
    [assign("S1"), assign("S3"), assign("S2"), :finish("S1"), :cancel("S8")],
    [assign("S1"), assign("S2"), assign("S3"), :finish("S1"), :cancel("S9")],
  ]

  forged = run_of(one_pilot, each(forgeries)).book()
  var audit = run.audit()
  audit.check(0, run.until(3))
  expect audit.check_node(0, run.log(), forged) fails Violation { fault: :wrong_roster, .. }
}

test "a ship that has had a pilot can't be answered as cancelled" {
  var audit = run_of(one_pilot, [assign("S1"), :cancel("S1")]).audit(holders: [0])
  reply = Reply { id: 2, answer: :roster(:cancelled) }
  expect audit.check_reply(0, reply) fails Violation { fault: :not_cancelled, .. }
}

test "a ship that's answered as cancelled can't get a pilot, even if the model would let it" {
  ways: List<List<Order>> = [
    [:cancel("S"), assign("S")],
    [:cancel("S"), assign("First"), assign("S"), :finish("First")],
    [:cancel("S"), :set_duty("Ada", false), assign("S"), :set_duty("Ada", true)],
  ]

  run = run_of(one_pilot, each(ways))
  var audit = run.audit()
  audit.check(0, run.until(1))
  audit.check_reply(0, Reply { id: 1, answer: :roster(:cancelled) })
  audit.model = Model(one_pilot.pilots, one_pilot.founders)
  expect audit.check(0, run) fails Violation { fault: :not_cancelled, .. }
}

test "retired names are compared with the log, even if the line and every answer are right" {
  run = run_of(one_pilot, [assign("S1"), assign("S2"), :rename("S2", "T2")])
  forged = run_of(one_pilot, [assign("S1"), assign("S9"), :rename("S9", "T2")]).book()
  expect forged.answers == run.book().answers and forged.roster.line.ships == ["T2"]
  expect run.audit().check_node(0, run.log(), forged) fails Violation { fault: :wrong_roster, .. }
  var audit = run.audit(holders: [0])
  expect audit.recheck_node(0, run.log(), forged) fails Violation { fault: :wrong_roster, .. }
}

test "a renamed ship has to be in its old place" {
  run = run_of(one_pilot, [assign("S1"), assign("S2"), assign("S3"), :rename("S2", "T2")])
  (renaming, model) = (run.batches[3][0], run.audit(holders: [0]).model)
  expect is_in_place(renaming, ["T2", "S3"], model)
  expect not is_in_place(renaming, ["S3", "T2"], model)
  expect not is_in_place(renaming, ["S2", "S3"], model)
}
