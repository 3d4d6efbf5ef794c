// Watches a run from outside, and fails at the first broken promise. It trusts no node's counting:
// it counts the votes that were sent, and works out the voters and the answers from its own model.
import ./ballots { Entry, Tally, Vote }
import ./book { Answer, Book, Order, Request }
import ./model { Model }
import ./node { Harbor, Reply }
import ./roster { Pilot }
import ./voters { NodeId }

pub table Fault    | message: Str {
  lost_entry       | "lost an entry that it had confirmed"
  rival_entry      | "confirmed a rival entry"
  no_majority      | "confirmed an entry without a majority of its voters"
  wrong_voters     | "confirmed an entry that names the wrong voters"
  invented_request | "confirmed a request that nobody made"
  wrong_roster     | "has a roster that doesn't follow from its log"
  early_answer     | "answered a request that isn't confirmed"
  wrong_answer     | "gave the wrong answer to a request"
  early_handover   | "answered a change of voters before a majority of them had saved it"
  not_withdrawn    | "let a change of voters take effect, though it was answered as withdrawn"
  needless_wait    | "keeps a ship waiting while a pilot is available"
  wrong_line       | "has a line of waiting ships that doesn't follow from its log"
  not_cancelled    | "let a ship have a pilot, though it was answered as cancelled"
  stalled          | "stopped making progress, though the nodes it needed were running and in contact"
}

pub data Violation { node: NodeId, fault: Fault }

// What the audit expects of one node.
data NodeCopy {
  entry_count: Size = 0,    // How much of its log has been checked.
  model: Model,             // What those entries add up to.
  owed: Set<Size> = Set(),  // The requests it has heard since it last crashed, and not answered.
}

// A change of voters that was confirmed and not refused, and the voters that it left.
data Handover { id: Size, slot: Size, voters: List<NodeId> }

pub type Audit {
  pub readonly model: Model,
  pub readonly agreed: List<Entry> = [],  // Each slot's entry, as it was first confirmed anywhere.
  copies: List<NodeCopy>,
  asked: Map<Size, Order> = Map(),
  votes: Set<Vote> = Set(),
  handovers: List<Handover> = [],  // In the order of the log.
  called_off: Set<Size> = Set(),   // The changes that some node has answered are withdrawn.
  cancelled: Set<Text> = Set(),    // The ships that some node has answered are cancelled.
}

pub fn Audit.new(harbor: Harbor) -> Audit {
  model = Model(harbor.pilots, harbor.founders)
  Audit { model, copies: List.filled(harbor.node_count, NodeCopy { model }) }
}

pub fn Audit.saw_request(edit self, request: Request) { @asked[request.id] = request.order }

pub fn Audit.saw_node_hear(edit self, node: NodeId, id: Size) { @copies[node].owed.add(id) }

pub fn Audit.saw_crash(edit self, node: NodeId) { @copies[node].owed.clear() }

pub fn Audit.saw_vote(edit self, vote: Vote) { @votes.add(vote) }

// Checks what a node has added to its log since the last time, and what that did to its book.
pub fn Audit.check_node(edit self, node: NodeId, log: [Tally], book: Book) {
  checked = @copies[node].entry_count
  if log.size < checked { fail Violation { node, fault: :lost_entry } }
  if log.size == checked { return }
  for slot in checked..log.size {
    if slot == @agreed.size { @admit(node, log[slot]) }
    if log[slot].proposal.entry != @agreed[slot] { fail Violation { node, fault: :rival_entry } }
    for request in @agreed[slot].requests { @copies[node].model.apply(request) }
  }

  @copies[node].entry_count = log.size

  // Comparing every answer and ship each time would make a long run take quadratic time.
  @check_book(node, book, @agreed[checked..log.size])
}

// Checks a node's whole log and whole book, including the parts that have been checked before.
pub fn Audit.recheck_node(edit self, node: NodeId, log: [Tally], book: Book) {
  @check_node(node, log, book)
  for slot, tally in log {
    if tally.proposal.entry != @agreed[slot] { fail Violation { node, fault: :rival_entry } }
  }

  @check_book(node, book, @agreed[..log.size])
  if book.roster.line.ships != @copies[node].model.line() {
    fail Violation { node, fault: :wrong_line }
  }
}

// The request has to be in the log of the node that replies.
pub fn Audit.check_reply(edit self, node: NodeId, reply: Reply) {
  if reply.answer is :withdrawn(id) {
    if @place_of(id) is not none { fail Violation { node, fault: :not_withdrawn } }
    @called_off.add(id)
  }

  if reply.answer == :roster(:cancelled) and @asked.get(reply.id) is some(:cancel(ship)) {
    if @model.served.has(ship) { fail Violation { node, fault: :not_cancelled } }
    @cancelled.add(ship)
  }

  answers = @copies[node].model.answers
  expected = answers.get(reply.id) else fail Violation { node, fault: :early_answer }
  if reply.answer != expected { fail Violation { node, fault: :wrong_answer } }
  if reply.answer is :voters(_) and not @can_take_over(@holders(reply.id), reply.id, @agreed.size) {
    fail Violation { node, fault: :early_handover }
  }

  _ = @copies[node].owed.swap_remove(reply.id)
}

// The nodes that have this change of voters in their saved logs.
fn Audit.holders(self, id: Size) -> List<NodeId> {
  List
    .filled_by(@copies.size, node => NodeId(node))
    .filter(node => @copies[node].model.answers.has(id))
}

// The group has a majority of this change's voters, or of any later ones in this many entries.
fn Audit.can_take_over(self, group: [NodeId], id: Size, entry_count: Size) -> Bool {
  place = @place_of(id) else return false
  @handovers[place..].any(later => later.slot < entry_count and suffices(group, later.voters))
}

// Where this request is among the handovers, if it's one of them.
fn Audit.place_of(self, id: Size) -> Size? {
  @handovers.find_last_where(handover => handover.id == id)
}

pub fn Audit.is_owed(self, node: NodeId, id: Size) -> Bool { @copies[node].owed.has(id) }

// True if these nodes can confirm entries by themselves. That goes by the longest of their logs,
// since they can't act on a later change of voters until they've heard of it.
pub fn Audit.has_majority(self, group: [NodeId]) -> Bool {
  suffices(group, @furthest(group).model.voters)
}

// One of these nodes that has work left which needs no help from outside them.
pub fn Audit.straggler(self, group: [NodeId]) -> NodeId? {
  furthest = @furthest(group)
  model = furthest.model
  has_majority = @has_majority(group)
  entry_count = if has_majority { @agreed.size } else { furthest.entry_count }
  group.first_where(node => @copies[node].entry_count < entry_count)
    else group.first_where(node => @copies[node].owed.any(id => {
      if model.answers.get(id) is some(answer) {
        answer is not :voters(_) or @can_take_over(group, id, entry_count)
      } else {
        has_majority and (model.withdrawn.has(id) or can_confirm(group, @asked[id], model.voters))
      }
    }))
}

fn Audit.furthest(self, group: [NodeId]) -> read NodeCopy {
  @copies[group.max_by(node => @copies[node].entry_count) else panic("a group has a node")]
}

// A change of voters may wait for each newcomer, and for a majority of the new voters.
fn can_confirm(group: [NodeId], order: Order, voters: [NodeId]) -> Bool {
  :change_voters(change) = order else return true
  newcomers = change.join.filter(node => not voters.has(node) and not change.leave.has(node))
  staying = voters.filter(node => not change.leave.has(node))
  newcomers.all(node => group.has(node)) and suffices(group, staying + newcomers)
}

// The group lacks none of these voters, or fewer than half.
fn suffices(group: [NodeId], voters: [NodeId]) -> Bool {
  absent = voters.count(voter => not group.has(voter))
  absent == 0 or absent < voters.size - absent
}

// Compares a book with the node's model. Of the answers, the ships waiting, served and cancelled,
// the names retired and the changes withdrawn, it compares how many there are, and those that these
// entries are about.
fn Audit.check_book(self, node: NodeId, book: Book, entries: [Entry]) {
  model = @copies[node].model
  line = book.roster.line
  check_nobody_idles(node, book.roster.rotation, line.ships)
  if book.roster.rotation != model.rotation()
      or book.voters != model.voters
      or book.answers.size != model.answers.size
      or book.roster.jobs.size != model.served.size
      or book.roster.cancelled.size != model.cancelled.size
      or book.roster.retired.size != model.successors.size
      or book.withdrawn.size != model.withdrawn.size
      or not entries.all(entry => entry.requests.all(request => agree_on(request, book, model))) {
    fail Violation { node, fault: :wrong_roster }
  }

  if line.ships.size != model.waiting_count()
      or line.urgent_count != model.urgent_count()
      or not entries.all(
        entry => entry.requests.all(request => is_in_place(request, line.ships, model))
      ) {
    fail Violation { node, fault: :wrong_line }
  }
}

fn check_nobody_idles(node: NodeId, rotation: [Pilot], waiting: [Text]) {
  if not waiting.is_empty() and rotation.any(pilot => pilot.is_on_duty and pilot.aboard is none) {
    fail Violation { node, fault: :needless_wait }
  }
}

fn agree_on(request: Request, book: Book, model: Model) -> Bool {
  answer = model.answers[request.id]
  if ship_served(request.order, answer) is some(ship)
      and book.roster.jobs.get(ship) != model.served.get(ship) {
    return false
  }

  book.answers.get(request.id) == answer and match request.order {
    :assign(ship, _) => book.roster.jobs.get(ship) == model.served.get(ship)
    :cancel(ship) => book.roster.cancelled.has(ship) == model.cancelled.has(ship)
    :rename(ship, _) => book.roster.retired.get(ship) == model.successors.get(ship)
    :withdraw(id) => book.withdrawn.has(id) == model.withdrawn.has(id)
    else => true
  }
}

// If the request is for a ship that should be waiting, that ship has the right place in this line.
fn is_in_place(request: Request, waiting: [Text], model: Model) -> Bool {
  :assign(ship, _) | :rename(_, ship) = request.order else return true
  number = model.number_in_line(ship) else return true
  waiting.get(number - 1) == ship
}

// The ship that this answer gave a pilot to, if any.
fn ship_served(order: Order, answer: Answer) -> Str? {
  match answer {
    :roster(:released(_, some(ship)) | :duty_set(some(ship))) => ship
    :roster(:assigned(_)) => if order is :assign(ship, _) { ship } else { none }
    else => none
  }
}

// Checks an entry that no node had confirmed before.
fn Audit.admit(edit self, node: NodeId, tally: Tally) {
  (slot, ballot, entry) = (@agreed.size, tally.proposal.ballot, tally.proposal.entry)
  ayes = @model.voters.count(from => @votes.has(Vote { from, slot, ballot }))
  if ayes <= @model.voters.size - ayes { fail Violation { node, fault: :no_majority } }
  for request in entry.requests {
    if @asked.get(request.id) != request.order { fail Violation { node, fault: :invented_request } }
    if @model.answers.has(request.id) { continue }
    @model.apply(request)
    answer = @model.answers[request.id]
    if ship_served(request.order, answer) is some(ship) and @cancelled.has(ship) {
      fail Violation { node, fault: :not_cancelled }
    }

    if answer is :voters(voters) {
      if @called_off.has(request.id) { fail Violation { node, fault: :not_withdrawn } }
      @handovers.push(Handover { id: request.id, slot, voters })
    }
  }

  if entry.next_voters != @model.voters { fail Violation { node, fault: :wrong_voters } }
  @agreed.push(entry)
}
