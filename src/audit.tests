// Real nodes never break a rule, so these tests show the audit forged evidence.
import ./ballots { Ballot, Proposal }

const ballot = Ballot { round: 1, owner: 0 }
const aurora = Request { id: 1, order: :assign("Aurora") }
const borealis = Request { id: 2, order: :assign("Borealis") }

// It has seen both requests, and these nodes' votes in the first slot.
fn audit_with_votes(ayes: [NodeId]) -> Audit {
  var audit = Audit(Harbor { node_count: 5, founders: [0, 1, 2, 3], pilots: ["Ada", "Bo"] })
  audit.saw_request(aurora)
  audit.saw_request(borealis)
  for from in ayes { audit.saw_vote(Vote { from, slot: 0, ballot }) }
  audit
}

fn log_of(request: Request, next_voters: [NodeId] = [0, 1, 2, 3]) -> List<Tally> {
  proposal = Proposal { slot: 0, ballot, entry: Entry { requests: [request], next_voters } }
  [Tally { proposal, ayes: [0, 1, 2, 3] }]
}

fn book_of(request: Request) -> Book {
  var book = Book(["Ada", "Bo"], [0, 1, 2, 3])
  _ = book.apply(request)
  book
}

test "a first confirmation needs real votes, a real request and the right voters" {
  expect audit_with_votes([0, 1, 2]).check_node(0, log_of(aurora), book_of(aurora)) succeeds
  expect audit_with_votes([0, 1, 4])
    .check_node(0, log_of(aurora), book_of(aurora)) fails Violation { fault: :no_majority, .. }
  expect audit_with_votes([0, 1, 2])
    .check_node(0, log_of(aurora, [0]), book_of(aurora)) fails Violation {
      fault: :wrong_voters,
      ..,
    }

  forged = Request { id: 1, order: :assign("Calypso") }
  expect audit_with_votes([0, 1, 2])
    .check_node(0, log_of(forged), book_of(forged)) fails Violation { fault: :invented_request, .. }
}

test "a confirmed entry can't be rivaled, lost or misapplied" {
  var audit = audit_with_votes([0, 1, 2])
  audit.check_node(0, log_of(aurora), book_of(aurora))
  expect audit.check_node(1, log_of(borealis), book_of(borealis)) fails Violation {
    node: 1,
    fault: :rival_entry,
  }

  expect audit.check_node(2, log_of(aurora), book_of(borealis)) fails Violation {
    node: 2,
    fault: :wrong_roster,
  }

  expect audit.check_node(0, [], book_of(aurora)) fails Violation { fault: :lost_entry, .. }
  expect audit.recheck_node(0, [], book_of(aurora)) fails Violation { fault: :lost_entry, .. }
  expect audit.recheck_node(0, log_of(borealis), book_of(borealis)) fails Violation {
    fault: :rival_entry,
    ..,
  }
}

test "an answer has to be confirmed, and name the pilot who was next in turn" {
  var audit = audit_with_votes([0, 1, 2])
  right = Reply { id: 1, answer: :roster(:assigned("Ada")) }
  expect audit.check_reply(0, right) fails Violation { fault: :early_answer, .. }
  audit.check_node(0, log_of(aurora), book_of(aurora))
  expect audit.check_reply(0, right) succeeds
  expect audit.check_reply(0, Reply { id: 1, answer: :roster(:assigned("Bo")) }) fails Violation {
    fault: :wrong_answer,
    ..,
  }
}
