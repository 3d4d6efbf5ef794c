// Real nodes never break a rule, so these tests show the audit forged evidence.
import ./ballots { Ballot, Proposal }
import ./voters { Change }

const ballot = Ballot { round: 1, owner: 0 }
const aurora = Request { id: 1, order: :assign("Aurora", :ordinary) }
const borealis = Request { id: 2, order: :assign("Borealis", :ordinary) }

// It has seen both requests, and these nodes' votes in the first slot.
fn audit_with_votes(ayes: [NodeId]) -> Audit {
  var audit = Audit(Harbor { node_count: 5, founders: [0, 1, 2, 3], pilots: ["Ada", "Bo"] })
  audit.saw_request(aurora)
  audit.saw_request(borealis)
  for from in ayes { audit.saw_vote(Vote { from, slot: 0, ballot }) }
  audit
}

fn log_of(request: Request, next_voters: [NodeId] = [0, 1, 2, 3]) -> List<Tally> {
  proposal = Proposal { slot: 0, ballot, entry: Entry { requests: [request], next_voters } }
  [Tally { proposal, ayes: [0, 1, 2, 3] }]
}

fn book_of(request: Request) -> Book {
  var book = Book(["Ada", "Bo"], [0, 1, 2, 3])
  _ = book.apply(request)
  book
}

test "a first confirmation needs real votes, a real request and the right voters" {
  expect audit_with_votes([0, 1, 2]).check_node(0, log_of(aurora), book_of(aurora)) succeeds
  expect audit_with_votes([0, 1, 4])
    .check_node(0, log_of(aurora), book_of(aurora)) fails Violation { fault: :no_majority, .. }
  expect audit_with_votes([0, 1, 2])
    .check_node(0, log_of(aurora, [0]), book_of(aurora)) fails Violation {
      fault: :wrong_voters,
      ..,
    }

  forged = Request { id: 1, order: :assign("Calypso", :ordinary) }
  expect audit_with_votes([0, 1, 2])
    .check_node(0, log_of(forged), book_of(forged)) fails Violation { fault: :invented_request, .. }
}

test "a vote in another slot or ballot doesn't count toward a majority" {
  var audit = audit_with_votes([0, 1])
  audit.saw_vote(
    each(
      Vote { from: 2, slot: 1, ballot },
      Vote { from: 2, slot: 0, ballot: Ballot { round: 2, owner: 0 } },
    )
  )

  expect audit.check_node(0, log_of(aurora), book_of(aurora)) fails Violation {
    fault: :no_majority,
    ..,
  }
}

test "a confirmed entry can't be rivaled, lost or misapplied" {
  var audit = audit_with_votes([0, 1, 2])
  audit.check_node(0, log_of(aurora), book_of(aurora))
  expect audit.check_node(1, log_of(borealis), book_of(borealis)) fails Violation {
    node: 1,
    fault: :rival_entry,
  }

  expect audit.check_node(2, log_of(aurora), book_of(borealis)) fails Violation {
    node: 2,
    fault: :wrong_roster,
  }

  expect audit.check_node(0, [], book_of(aurora)) fails Violation { fault: :lost_entry, .. }
  expect audit.recheck_node(0, [], book_of(aurora)) fails Violation { fault: :lost_entry, .. }
  expect audit.recheck_node(0, log_of(borealis), book_of(borealis)) fails Violation {
    fault: :rival_entry,
    ..,
  }
}

test "an answer has to be confirmed, and name the pilot who was next in turn" {
  var audit = audit_with_votes([0, 1, 2])
  right = Reply { id: 1, answer: :roster(:assigned("Ada")) }
  expect audit.check_reply(0, right) fails Violation { fault: :early_answer, .. }
  audit.check_node(0, log_of(aurora), book_of(aurora))
  expect audit.check_reply(0, right) succeeds
  expect audit.check_reply(1, right) fails Violation { node: 1, fault: :early_answer }
  expect audit.check_reply(0, Reply { id: 1, answer: :roster(:assigned("Bo")) }) fails Violation {
    fault: :wrong_answer,
    ..,
  }
}

// Ada takes Aurora and comes back, and two requests are refused. The last is in a second slot.
const history: List<Request> = [
  aurora,
  Request { id: 2, order: :finish("Aurora") },
  Request { id: 3, order: :finish("Zephyr") },
  Request { id: 4, order: :finish("Zephyr") },
]

fn long_log() -> List<Tally> {
  batches: List<List<Request>> = [history[..3], history[3..]]
  List.filled_by(2, slot => {
    entry = Entry { requests: batches[slot], next_voters: [0] }
    Tally { proposal: Proposal { slot, ballot, entry }, ayes: [0] }
  })
}

fn book_after(requests: [Request], pilots: [Text] = ["Ada", "Bo"], voters: [NodeId] = [0]) -> Book {
  var book = Book(pilots, voters)
  for request in requests { _ = book.apply(request) }
  book
}

// Node 0 has confirmed all of the history, and node 1 none of it.
fn audit_of_history() -> Audit {
  var audit = Audit(Harbor { node_count: 2, founders: [0], pilots: ["Ada", "Bo"] })
  for request in history { audit.saw_request(request) }
  for slot in 0..2 { audit.saw_vote(Vote { from: 0, slot, ballot }) }
  audit.check_node(0, long_log(), book_after(history))
  audit
}

type Flaw = rotation | voters | answer | extra_answer | ship

// It differs in just this way from the book that these requests add up to.
fn flawed_book(flaw: Flaw, requests: [Request]) -> Book {
  match flaw {
    :rotation => book_after(requests, pilots: ["Ada", "Cy"])
    :voters => book_after(requests, voters: [0, 1])
    :answer => {
      unknown_pilot = Request { id: 3, order: :set_duty("Zed", true) }
      book_after(requests[..2] + [unknown_pilot] + requests[3..])
    }
    :extra_answer => book_after(requests + [Request { id: 9, order: :finish("Zephyr") }])
    :ship => {
      renamed: List<Request> = [
        Request { id: 1, order: :assign("Calypso", :ordinary) },
        Request { id: 2, order: :finish("Calypso") },
      ]

      book_after(renamed + requests[2..])
    }
  }
}

test "each part of a book is compared, whether or not its node has caught up" {
  (slots, requests) = each((1, 3), (2, 4))
  (log, done) = (long_log().first_items(slots), history[..requests])
  expect audit_of_history().check_node(1, log, book_after(done)) succeeds
  expect audit_of_history().check_node(1, log, flawed_book(each(Flaw.all), done)) fails Violation {
    node: 1,
    fault: :wrong_roster,
  }
}

test "a recheck finds a flaw that came after its entry was checked" {
  var audit = audit_of_history()
  expect audit.recheck_node(0, long_log(), book_after(history)) succeeds
  expect audit.recheck_node(0, long_log(), flawed_book(each(Flaw.all), history)) fails Violation {
    node: 0,
    fault: :wrong_roster,
  }
}

test "a recheck compares the book of a node that has no entries" {
  var audit = audit_of_history()
  expect audit.recheck_node(1, [], book_after([])) succeeds
  expect audit.recheck_node(1, [], book_after(history)) fails Violation { fault: :wrong_roster, .. }
}

test "a group only owes the answers that need nobody else" {
  // The voters are 0, 1, 2 and 3.
  cases: List<(List<NodeId>, Order, Bool)> = [
    ([0, 1, 2], :assign("Aurora", :ordinary), true),
    ([0, 1, 4], :assign("Aurora", :ordinary), false),
    ([0, 1, 2], :change_voters(Change { leave: [3] }), true),
    ([0, 1, 2], :change_voters(Change { leave: [1] }), true),
    ([0, 1, 2], :change_voters(Change { leave: [1, 2] }), false),
    ([0, 1, 2], :change_voters(Change { leave: [0, 1, 2, 3] }), true),
    ([0, 1, 2], :change_voters(Change { join: [3] }), true),
    ([0, 1, 2], :change_voters(Change { join: [4] }), false),
    ([0, 1, 2, 4], :change_voters(Change { join: [4], leave: [1, 2] }), true),
  ]

  (group, order, is_due) = each(cases)
  var audit = audit_with_votes([])
  audit.saw_request(Request { id: 3, order })
  audit.saw_node_hear(1, 3)
  expect audit.straggler(group) == if is_due { 1 } else { none }
  audit.saw_crash(1)
  expect audit.straggler(group) is none
}

test "a majority has to learn every entry, and a minority those that one of them has" {
  var audit = audit_with_votes([0, 1, 2])
  audit.check_node(3, log_of(aurora), book_of(aurora))
  expect audit.straggler([0, 1, 2]) == 0
  expect audit.straggler([0, 1]) is none
  expect audit.straggler([3, 1]) == 1
}

// Node 0 is the only voter at first. It confirms that 1, 2 and 3 take over, and that 4 takes over
// from them, in one entry.
const handovers: List<Request> = [
  Request { id: 1, order: :change_voters(Change { join: [1, 2, 3], leave: [0] }) },
  Request { id: 2, order: :change_voters(Change { join: [4], leave: [1, 2, 3] }) },
]

fn audit_of_handovers(holders: [NodeId]) -> Audit {
  var audit = Audit(Harbor { node_count: 5, founders: [0], pilots: ["Ada", "Bo"] })
  for request in handovers { audit.saw_request(request) }
  audit.saw_vote(Vote { from: 0, slot: 0, ballot })
  proposal = Proposal { slot: 0, ballot, entry: Entry { requests: handovers, next_voters: [4] } }
  for node in holders {
    audit.check_node(node, [Tally { proposal, ayes: [0] }], book_after(handovers))
  }

  audit
}

// Some nodes, one of the handovers, and whether they're a majority of its voters or of later ones.
const takeovers: List<(List<NodeId>, Size, Bool)> = [
  ([0], 1, false),
  ([0, 1], 1, false),
  ([0, 1, 3], 1, true),
  ([0, 4], 1, true),
  ([0, 1, 2, 3], 2, false),
  ([0, 4], 2, true),
]

test "a change may only be answered once a majority of its voters, or of later ones, has it" {
  (holders, id, is_safe) = each(takeovers)
  var audit = audit_of_handovers(holders)
  reply = Reply { id, answer: book_after(handovers).answers[id] }
  if is_safe {
    expect audit.check_reply(0, reply) succeeds
  } else {
    expect audit.check_reply(0, reply) fails Violation { node: 0, fault: :early_handover }
  }
}

test "a group owes the answer to a confirmed change just if it has such a majority" {
  (group, id, is_due) = each(takeovers)
  var audit = audit_of_handovers(group)
  audit.saw_node_hear(0, id)
  expect audit.straggler(group) == if is_due { 0 } else { none }
}

test "a change that has taken effect can't be answered as withdrawn" {
  expect audit_of_handovers([0])
    .check_reply(0, Reply { id: 3, answer: :withdrawn(1) }) fails Violation {
      node: 0,
      fault: :not_withdrawn,
    }
}

const join = Request { id: 1, order: :change_voters(Change { join: [4] }) }
const withdrawal = Request { id: 2, order: :withdraw(1) }

// Node 0 has confirmed and answered the withdrawal, and there are enough votes for a second slot.
fn audit_of_withdrawal() -> Audit {
  var audit = audit_with_votes([0, 1, 2])
  for request in [join, withdrawal] { audit.saw_request(request) }
  for from in 0..3 { audit.saw_vote(Vote { from, slot: 1, ballot }) }
  audit.check_node(0, log_of(withdrawal), book_of(withdrawal))
  audit.check_reply(0, Reply { id: 2, answer: :withdrawn(1) })
  audit
}

test "a change that's answered as withdrawn can't take effect, even if the model would let it" {
  var audit = audit_of_withdrawal()
  book = book_after([withdrawal, join], voters: [0, 1, 2, 3])
  log = log_of(withdrawal) + log_of(join, [0, 1, 2, 3, 4])
  expect audit_of_withdrawal().check_node(0, log_of(withdrawal) + log_of(join), book) succeeds
  expect audit_of_withdrawal().check_node(0, log, book) fails Violation { fault: :wrong_voters, .. }
  audit.model = Model(["Ada", "Bo"], [0, 1, 2, 3])
  expect audit.check_node(0, log, book) fails Violation { node: 0, fault: :not_withdrawn }
}

test "a majority owes the answer to a withdrawn change, though its newcomer is absent" {
  var audit = audit_of_withdrawal()
  for node in 1..3 {
    audit.check_node(node, log_of(withdrawal), book_of(withdrawal))
  }

  audit.saw_node_hear(1, join.id)
  expect audit.straggler([0, 1, 2]) == 1 and audit.straggler([0, 1]) is none
}

fn numbered(orders: [Order]) -> List<Request> {
  List.filled_by(orders.size, at => Request { id: at + 1, order: orders[at] })
}

// An audit that has seen node 0, the only voter, vote for each order in a slot of its own, and that
// log.
fn audit_and_log(orders: [Order]) -> (Audit, List<Tally>) {
  var audit = Audit(Harbor { node_count: 1, founders: [0], pilots: ["Ada"] }), log = List<Tally>()
  for slot, request in numbered(orders) {
    audit.saw_request(request)
    audit.saw_vote(Vote { from: 0, slot, ballot })
    log.append(log_of(request, [0]))
  }

  (audit, log)
}

fn adas_book(orders: [Order]) -> Book { book_after(numbered(orders), pilots: ["Ada"]) }

fn assign(ship: Str) -> Order { :assign(ship, :ordinary) }

test "no ship may wait while a pilot is on duty and free" {
  busy: List<Pilot> = [Pilot { name: "Ada", aboard: "S1" }, Pilot { name: "Bo", is_on_duty: false }]
  free = busy + [Pilot { name: "Cy" }]
  expect check_nobody_idles(0, busy, ["S2"]) succeeds
  expect check_nobody_idles(0, free, []) succeeds
  expect check_nobody_idles(0, free, ["S2"]) fails Violation { fault: :needless_wait, .. }
}

test "a line is compared with the log, even if every answer is right" {
  orders: List<Order> = [assign("S1"), assign("S2"), assign("S3")]
  forgeries: List<List<Order>> = [
    [assign("S1"), assign("S3"), assign("S2")],
    [assign("S1"), assign("S2"), assign("S9")],
    [assign("S1"), :assign("S2", :urgent), assign("S3")],
  ]

  forged = adas_book(each(forgeries))
  expect forged.answers == adas_book(orders).answers
  var (audit, log) = audit_and_log(orders)
  if each(false, true) {
    audit.check_node(0, log, adas_book(orders))
    expect audit.recheck_node(0, log, forged) fails Violation { fault: :wrong_line, .. }
  } else {
    expect audit.check_node(0, log, forged) fails Violation { fault: :wrong_line, .. }
  }
}

test "a ship can't be served ahead of its place, or cancelled in place of another" {
  orders: List<Order> = [assign("S1"), assign("S2"), assign("S3"), :finish("S1"), :cancel("S8")]
  forgeries: List<List<Order>> = [
    [assign("S1"), assign("S3"), assign("S2"), :finish("S1"), :cancel("S8")],
    [assign("S1"), assign("S2"), assign("S3"), :finish("S1"), :cancel("S9")],
  ]

  var (audit, log) = audit_and_log(orders)
  audit.check_node(0, log[..3], adas_book(orders[..3]))
  expect audit.check_node(0, log, adas_book(each(forgeries))) fails Violation {
    fault: :wrong_roster,
    ..,
  }
}

test "a ship that has had a pilot can't be answered as cancelled" {
  orders: List<Order> = [assign("S1"), :cancel("S1")]
  var (audit, log) = audit_and_log(orders)
  audit.check_node(0, log, adas_book(orders))
  reply = Reply { id: 2, answer: :roster(:cancelled) }
  expect audit.check_reply(0, reply) fails Violation { fault: :not_cancelled, .. }
}

test "a ship that's answered as cancelled can't get a pilot, even if the model would let it" {
  ways: List<List<Order>> = [
    [:cancel("S"), assign("S")],
    [:cancel("S"), assign("First"), assign("S"), :finish("First")],
    [:cancel("S"), :set_duty("Ada", false), assign("S"), :set_duty("Ada", true)],
  ]

  orders = each(ways)
  var (audit, log) = audit_and_log(orders)
  audit.check_node(0, log[..1], adas_book(orders[..1]))
  audit.check_reply(0, Reply { id: 1, answer: :roster(:cancelled) })
  audit.model = Model(["Ada"], [0])
  expect audit.check_node(0, log, adas_book(orders)) fails Violation { fault: :not_cancelled, .. }
}

test "retired names are compared with the log, even if the line and every answer are right" {
  orders: List<Order> = [assign("S1"), assign("S2"), :rename("S2", "T2")]
  forged = adas_book([assign("S1"), assign("S9"), :rename("S9", "T2")])
  expect forged.answers == adas_book(orders).answers and forged.roster.line.ships == ["T2"]
  var (audit, log) = audit_and_log(orders)
  if each(false, true) {
    audit.check_node(0, log, adas_book(orders))
    expect audit.recheck_node(0, log, forged) fails Violation { fault: :wrong_roster, .. }
  } else {
    expect audit.check_node(0, log, forged) fails Violation { fault: :wrong_roster, .. }
  }
}

test "a renamed ship has to be in its old place" {
  orders: List<Order> = [assign("S1"), assign("S2"), assign("S3"), :rename("S2", "T2")]
  book = adas_book(orders)
  var (audit, log) = audit_and_log(orders)
  audit.check_node(0, log, book)
  renaming = numbered(orders)[3]
  expect is_in_place(renaming, ["T2", "S3"], audit.model)
  expect not is_in_place(renaming, ["S3", "T2"], audit.model)
  expect not is_in_place(renaming, ["S2", "S3"], audit.model)
}
