import ./book { Book, Order }

// With few names and ids, requests often collide.
type Few = Int where 0 <= it <= 3
type Ship = Int where 0 <= it <= 7  // Enough to keep every pilot busy, and form a line.
type RequestId = Int where 0 <= it <= 40

type Move =
  | assign(Ship, Priority)
  | cancel(Ship)
  | rename(Ship, Ship)
  | finish(Ship)
  | set_duty(Few, Bool)
  | change(join: Few, leave: Few, Few)
  | withdraw(RequestId)

test "the book agrees with the model" (moves: List<(RequestId, Move)>) {
  pilots = List.filled_by(each(1, 3), number => "P{number}")
  var book = Book(pilots, [0, 1]), model = Model(pilots, [0, 1])
  for (id, move) in moves {
    order: Order = match move {
      :assign(ship, priority) => :assign("S{ship}", priority)
      :cancel(ship) => :cancel("S{ship}")
      :rename(ship, new_name) => :rename("S{ship}", "S{new_name}")
      :finish(ship) => :finish("S{ship}")
      :set_duty(pilot, is_on_duty) => :set_duty("P{pilot}", is_on_duty)
      :change(join, first, second) =>
        :change_voters(Change { join: [join], leave: [first, second] })
      :withdraw(earlier) => :withdraw(earlier)
    }

    model.apply(Request { id, order })
    expect book.apply(Request { id, order }) == model.answers[id]
    expect book.roster.rotation == model.rotation() and book.voters == model.voters
    expect book.roster.jobs == model.served and book.answers == model.answers
    expect book.withdrawn == model.withdrawn and book.roster.line.ships == model.line()
    expect book.roster.line.urgent_count == model.urgent_count()
    expect book.roster.cancelled == model.cancelled and book.roster.retired == model.successors
  }
}
