// Watches a run from outside, and fails at the first broken promise. It trusts no node's counting:
// it counts the votes that were sent, and works out the voters and the answers from its own model.
import ./ballots { Entry, Tally, Vote }
import ./book { Book, Order, Request }
import ./model { Model }
import ./node { Harbor, Reply }
import ./voters { NodeId }

pub table Fault    | message: Str {
  lost_entry       | "lost an entry that it had confirmed"
  rival_entry      | "confirmed a rival entry"
  no_majority      | "confirmed an entry without a majority of its voters"
  wrong_voters     | "confirmed an entry that names the wrong voters"
  invented_request | "confirmed a request that nobody made"
  wrong_roster     | "has a roster that doesn't follow from its log"
  early_answer     | "answered a request that isn't confirmed"
  wrong_answer     | "gave the wrong answer to a request"
  stalled          | "stopped making progress, though all nodes were running and in contact"
}

pub data Violation { node: NodeId, fault: Fault }

pub type Audit {
  pub readonly model: Model,
  pub readonly agreed: List<Entry> = [],  // Each slot's entry, as it was first confirmed anywhere.
  checked: List<Size>,  // How much of each node's log has been compared with that.
  asked: Map<Size, Order> = Map(),
  votes: Set<Vote> = Set(),
}

pub fn Audit.new(harbor: Harbor) -> Audit {
  Audit { model: Model(harbor.pilots, harbor.founders), checked: List.filled(harbor.node_count, 0) }
}

pub fn Audit.saw_request(edit self, request: Request) { @asked[request.id] = request.order }

pub fn Audit.saw_vote(edit self, vote: Vote) { @votes.add(vote) }

// Checks what a node has added to its log since the last time.
pub fn Audit.check_node(edit self, node: NodeId, log: [Tally], book: Book) {
  if log.size < @checked[node] { fail Violation { node, fault: :lost_entry } }
  if log.size == @checked[node] { return }
  for slot in @checked[node]..log.size {
    if slot == @agreed.size { @admit(node, log[slot]) }
    if log[slot].proposal.entry != @agreed[slot] { fail Violation { node, fault: :rival_entry } }
  }

  @checked[node] = log.size
  if log.size == @agreed.size and not @matches(book) {
    fail Violation { node, fault: :wrong_roster }
  }
}

// Checks a node's whole log again, as after a crash.
pub fn Audit.recheck_node(edit self, node: NodeId, log: [Tally], book: Book) {
  if log.size < @checked[node] { fail Violation { node, fault: :lost_entry } }
  @checked[node] = 0
  @check_node(node, log, book)
}

pub fn Audit.check_reply(self, node: NodeId, reply: Reply) {
  expected = @model.answers.get(reply.id) else fail Violation { node, fault: :early_answer }
  if reply.answer != expected { fail Violation { node, fault: :wrong_answer } }
}

fn Audit.matches(self, book: Book) -> Bool {
  book.roster.rotation == @model.rotation()
    and book.voters == @model.voters
    and book.answers.size == @model.answers.size
}

// Checks an entry that no node had confirmed before.
fn Audit.admit(edit self, node: NodeId, tally: Tally) {
  (slot, ballot, entry) = (@agreed.size, tally.proposal.ballot, tally.proposal.entry)
  ayes = @model.voters.count(from => @votes.has(Vote { from, slot, ballot }))
  if ayes <= @model.voters.size - ayes { fail Violation { node, fault: :no_majority } }
  for request in entry.requests {
    if @asked.get(request.id) != request.order { fail Violation { node, fault: :invented_request } }
    @model.apply(request)
  }

  if entry.next_voters != @model.voters { fail Violation { node, fault: :wrong_voters } }
  @agreed.push(entry)
}
