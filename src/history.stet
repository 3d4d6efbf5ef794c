// What follows for a book from the requests that it has applied. None of this is built into the
// program.
import ./book { Answer, Book, Order, Request, replayed, voters_after }
import ./node { Harbor }
import ./roster { Roster, is_next_in_turn }

// A book's first pilots and voters, and all the requests that it has applied since.
pub spec data History { harbor: Harbor, requests: List<Request> }

// The book as it was after this many of the requests.
pub spec fn History.book_after(self, count: Int) -> Book? {
  if count < 0 or count > @requests.size { return none }
  replayed(@harbor.pilots, @harbor.founders, @requests[..count])
}

// The request at this place was new to the book, and applying it gave this answer.
pub spec fn History.gave(self, at: Int, id: Size, answer: Answer) -> Bool {
  0 <= at < @requests.size
    and @requests[at].id == id
    and @book_after(at) is some(before)
    and not before.answers.has(id)
    and before.after(@requests[at]) is some(after)
    and after.answers.get(id) == answer
}

// A book keeps every answer, and every ship's pilot, that an earlier one had.
pub proof fn books_only_grow(history: History, earlier: Int, later: Int) {
  require 0 <= earlier <= later
  decreases later
  claim if history.book_after(later) is some(book) {
    history.book_after(earlier) is some(before) and book.follows(before)
  }

  if earlier < later <= history.requests.size { books_only_grow(history, earlier, later - 1) }
}

// Each answer in a book came from applying a request with that id.
pub proof fn answers_were_given(history: History, count: Int, id: Size) {
  decreases max(count, 0)
  claim if history.book_after(count) is some(book) and book.answers.get(id) is some(answer) {
    any at in 0..count { history.gave(at, id, answer) }
  }

  if 0 < count <= history.requests.size {
    prove history.requests[..count][..count - 1] == history.requests[..count - 1]
    answers_were_given(history, count - 1, id)
  }
}

// If this answer assigns a pilot, they were next in turn, and the request at this place was for a
// ship that had had no pilot.
pub spec fn History.was_in_turn(self, at: Int, answer: Answer) -> Bool {
  :roster(:assigned(name)) = answer else return true
  0 <= at < @requests.size
    and @requests[at].order is :assign(ship, _)
    and @book_after(at) is some(before)
    and not before.roster.jobs.has(ship)
    and any place, pilot in before.roster.rotation {
      is_next_in_turn(before.roster.rotation, place) and pilot.name == name
    }
}

pub proof fn assignments_go_in_turn(history: History, at: Int, id: Size, answer: Answer) {
  require history.gave(at, id, answer)
  claim history.was_in_turn(at, answer)
}

// The voters after the request at this place are the same as before it.
pub spec fn History.keeps_voters(self, at: Int) -> Bool {
  0 <= at < @requests.size
    and voters_after(@harbor.founders, @requests[..at + 1])
      == voters_after(@harbor.founders, @requests[..at])
}

// A request only changes the voters if the last book has them as its answer.
pub proof fn changes_are_answered(history: History, at: Int) {
  require 0 <= at < history.requests.size
  claim if history.book_after(history.requests.size) is some(book) {
    history.keeps_voters(at) or book.answers.get(history.requests[at].id) is some(:voters(_))
  }

  prove history.requests[..at + 1][..at] == history.requests[..at]

  books_only_grow(history, at + 1, history.requests.size)
}

// The roster bears out this answer to this order. A pilot who was said to take a ship is still that
// ship's pilot. A ship that was told it waits is still in line under its latest name, unless it has
// got a pilot or been cancelled. One that was told it's cancelled or renamed still is.
pub spec fn is_borne_out(order: Order, answer: Answer, roster: Roster) -> Bool {
  match answer {
    :roster(:assigned(pilot)) => order is :assign(ship, _) and roster.jobs.get(ship) == pilot
    :roster(:waits(_) | :now_urgent(_) | :already_waiting(_)) =>
      order is :assign(ship, _) and roster.accounts_for(ship)
    :roster(:cancelled) => order is :cancel(ship) and roster.cancelled.has(ship)
    :roster(:renamed(_)) => order is :rename(ship, new_name)
      and roster.retired.get(ship) == new_name
      and roster.accounts_for(ship)
      and roster.accounts_for(new_name)
    :roster(:released(pilot, some(ship))) => roster.jobs.get(ship) == pilot
    :roster(:duty_set(some(ship))) =>
      order is :set_duty(pilot, _) and roster.jobs.get(ship) == pilot
    else => true
  }
}

pub proof fn answers_are_borne_out(history: History, at: Int, id: Size, answer: Answer) {
  require history.gave(at, id, answer)
  claim if history.book_after(history.requests.size) is some(book) {
    is_borne_out(history.requests[at].order, answer, book.roster)
  }

  books_only_grow(history, at + 1, history.requests.size)
}

pub proof fn later_rosters_bear_out(order: Order, answer: Answer, earlier: Roster, later: Roster) {
  require is_borne_out(order, answer, earlier), later.follows(earlier)
  claim is_borne_out(order, answer, later)
}

// The name that this answer to this order puts out of use for good, if any.
pub spec fn dropped_name(order: Order, answer: Answer) -> Text? {
  match answer {
    :roster(:cancelled) if order is :cancel(ship) => ship
    :roster(:renamed(_)) if order is :rename(ship, _) => ship
    else => none
  }
}
