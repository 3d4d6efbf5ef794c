// What the confirmed requests add up to: the roster, the voters, and the answer to each request.
// Every node works out its own book, by applying the same requests in the same order.
import ./line { Priority }
import ./roster {
  Outcome, Roster, is_assigned, is_cancelled, is_duty_set, is_finished, is_renamed, same_order,
}
import ./voters { Change, NodeId }

pub type Order =
  | assign(ship: Text, Priority)
  | cancel(ship: Text)
  | rename(ship: Text, new_name: Text)
  | finish(ship: Text)
  | set_duty(pilot: Text, is_on_duty: Bool)
  | change_voters(Change)
  | withdraw(id: Size)  // Calls off that change of voters.

// Whoever makes a request gives it an id of its own, and uses that id again to repeat it.
pub data Request { id: Size, order: Order }

pub type Answer =
  | roster(Outcome)
  | voters(List<NodeId>)
  | no_voters_left
  | change_withdrawn     // To the change itself.
  | withdrawn(id: Size)  // To its withdrawal.
  | too_late(id: Size)

spec fn is_refusal(answer: Answer) -> Bool {
  match answer {
    :roster(:assigned(_) | :waits(_) | :now_urgent(_) | :released(_, _) | :duty_set(_)) => false
    :roster(:cancelled | :renamed(_)) | :voters(_) | :withdrawn(_) => false
    :roster(:was_cancelled | :too_late_to_cancel(_)) => true
    :roster(:not_waiting | :name_in_use(_) | :was_renamed(_, _)) => true
    :roster(:already_assigned(_) | :already_waiting(_) | :no_pilot_aboard | :unknown_pilot) => true
    :no_voters_left | :change_withdrawn | :too_late(_) => true
  }
}

pub type Book {
  pub readonly roster: Roster,
  pub readonly voters: List<NodeId>,
  pub readonly answers: Map<Size, Answer> = Map(),
  pub readonly withdrawn: Set<Size> = Set(),  // The changes that were called off in time.
}
  // A change that's said to be withdrawn is never answered with new voters.
  claim every _, answer in @answers {
    if answer is :withdrawn(id) { @withdrawn.has(id) }
  }
  claim every id, answer in @answers {
    if answer is :voters(_) { not @withdrawn.has(id) }
  }

pub fn Book.new(pilots: [Text], founders: [NodeId]) -> Book {
  claim identical(result.roster, Roster.new(pilots))
  claim result.voters == founders and result.answers.is_empty() and result.withdrawn.is_empty()

  Book { roster: Roster.new(pilots), voters: founders }
}

// The same book at a later time. It has forgotten no answer, and no ship.
pub spec fn Book.follows(self, earlier: Book) -> Bool {
  (every id, answer in earlier.answers { @answers.get(id) == answer })
    and @roster.follows(earlier.roster)
}

// These two let a claim name the books that `new` and `apply` give. To a proof, the result is none
// if the call doesn't return.
pub fn Book.blank(pilots: [Text], founders: [NodeId]) -> Book? { Book(pilots, founders) }

pub fn Book.after(self, request: Request) -> Book? {
  var next = copy self
  _ = next.apply(request)
  next
}

pub spec fn has_id(requests: [Request], id: Size) -> Bool {
  any request in requests { request.id == id }
}

// One of these requests withdraws the one with this id, and comes before it.
pub spec fn is_withdrawn(requests: [Request], id: Size) -> Bool {
  last = requests.last() else return false
  earlier = requests[..requests.size - 1]
  is_withdrawn(earlier, id)
    or (last.order == :withdraw(id) and not has_id(earlier, last.id) and not has_id(earlier, id))
}

// The voters that these requests ask for. A repeat doesn't count, nor does a change that has been
// withdrawn, or one to no voters.
pub spec fn voters_after(founders: [NodeId], requests: [Request]) -> [NodeId] {
  last = requests.last() else return founders
  earlier = requests[..requests.size - 1]
  voters = voters_after(founders, earlier)
  :change_voters(change) = last.order else return voters
  if has_id(earlier, last.id) or is_withdrawn(earlier, last.id) { return voters }
  if change.wanted(voters).is_empty() { voters } else { change.wanted(voters) }
}

// The book that these requests add up to.
pub spec fn replayed(pilots: [Text], founders: [NodeId], requests: [Request]) -> Book? {
  claim if result is some(book) {
    every id: Size { book.answers.has(id) == has_id(requests, id) }
  }

  claim if result is some(book) {
    every id: Size { book.withdrawn.has(id) == is_withdrawn(requests, id) }
  }

  claim if result is some(book) { book.voters == voters_after(founders, requests) }

  last = requests.last() else return Book.blank(pilots, founders)
  (try replayed(pilots, founders, requests[..requests.size - 1])).after(last)
}

// The voters are just as the change asks, unless it was withdrawn or would leave none.
spec fn is_changed(id: Size, change: Change, before: Book, after: Book, answer: Answer) -> Bool {
  if before.withdrawn.has(id) { return answer == :change_withdrawn }
  if change.wanted(before.voters).is_empty() { return answer == :no_voters_left }
  after.voters == change.wanted(before.voters) and answer == :voters(after.voters)
}

// A withdrawal is in time unless its change came first. It withdraws no other, and undoes none.
spec fn is_called_off(id: Size, before: Book, after: Book, answer: Answer) -> Bool {
  if before.answers.has(id) and not before.withdrawn.has(id) {
    return answer == :too_late(id) and after.withdrawn == before.withdrawn
  }

  answer == :withdrawn(id) and every other: Size {
    after.withdrawn.has(other) == (other == id or before.withdrawn.has(other))
  }
}

// The rule for each kind of new request.
spec fn is_carried_out(request: Request, before: Book, after: Book, answer: Answer) -> Bool {
  (was, now) = (before.roster, after.roster)
  match (request.order, answer) {
    (:assign(ship, priority), :roster(outcome)) => is_assigned(ship, priority, was, now, outcome)
    (:cancel(ship), :roster(outcome)) => is_cancelled(ship, was, now, outcome)
    (:rename(ship, new_name), :roster(outcome)) => is_renamed(ship, new_name, was, now, outcome)
    (:finish(ship), :roster(outcome)) => is_finished(ship, was, now, outcome)
    (:set_duty(name, is_on), :roster(outcome)) => is_duty_set(name, is_on, was, now, outcome)
    (:change_voters(change), _) => is_changed(request.id, change, before, after, answer)
    (:withdraw(id), _) => is_called_off(id, before, after, answer)
    else => false
  }
}

pub fn Book.apply(edit self, request: Request) -> Answer {
  // A repeated request gets its first answer, and changes nothing. A new one does what it asks.
  claim if (old @answers).get(request.id) is some(first) {
    result == first and identical(self, old self)
  } else {
    is_carried_out(request, old self, self, result)
  }

  // No request does the work of another kind.
  claim request.order is :cancel(_) or identical(@roster.cancelled, old @roster.cancelled)
  claim request.order is :rename(_, _) or identical(@roster.retired, old @roster.retired)
  claim request.order is :withdraw(_) or @withdrawn == old @withdrawn
  claim request.order is :change_voters(_) or @voters == old @voters
  claim if request.order is :change_voters(_) | :withdraw(_) { identical(@roster, old @roster) }

  // Nobody gains or loses a place, and no ship is served, unless the answer is an assignment.
  claim if result is not :roster(:assigned(_) | :released(_, some(_)) | :duty_set(some(_))) {
    same_order(@roster.rotation, old @roster.rotation) and identical(@roster.jobs, old @roster.jobs)
  }

  // Renaming moves no ship and no pilot, and makes no ship more or less urgent.
  claim if request.order is :rename(ship, new_name) {
    @roster.rotation == old @roster.rotation
      and @roster.line.urgent_count == old @roster.line.urgent_count
      and @roster.line.ships.size == old @roster.line.ships.size
      and every place, name in old @roster.line.ships {
        @roster.line.ships[place] == name
          or (name == ship and @roster.line.ships[place] == new_name)
      }
  }

  // No ship is lost or overtaken.
  claim @roster.follows(old @roster) and @roster.is_fair_after(old @roster)

  // A refusal changes neither the roster nor the voters.
  claim if is_refusal(result) { @roster == old @roster and @voters == old @voters }

  // Each answer is remembered for good, and none is made up.
  claim @answers.get(request.id) == result
  claim every id, answer in old @answers { @answers.get(id) == answer }
  claim every id, _ in @answers { id == request.id or (old @answers).has(id) }

  if @answers.get(request.id) is some(first) { return first }
  answer: Answer = match request.order {
    :assign(ship, priority) => :roster(@roster.assign(ship, priority))
    :cancel(ship) => :roster(@roster.cancel(ship))
    :rename(ship, new_name) => :roster(@roster.rename(ship, new_name))
    :finish(ship) => :roster(@roster.finish(ship))
    :set_duty(pilot, is_on_duty) => :roster(@roster.set_duty(pilot, is_on_duty))
    :change_voters(change) => @change_voters(request.id, change)
    :withdraw(id) => @withdraw(id)
  }

  @answers[request.id] = answer
  answer
}

fn Book.change_voters(edit self, id: Size, change: Change) -> Answer {
  if @withdrawn.has(id) { return :change_withdrawn }
  @voters = change.applied_to(@voters) else return :no_voters_left
  :voters(@voters)
}

fn Book.withdraw(edit self, id: Size) -> Answer {
  if @answers.has(id) and not @withdrawn.has(id) { return :too_late(id) }
  @withdrawn.add(id)
  :withdrawn(id)
}
