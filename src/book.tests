test "a late repeat doesn't undo what came after it" {
  var book = Book.new(["Ada", "Bo"], [0])
  off_duty = Request { id: 1, order: :set_duty("Ada", false) }
  expect book.apply(off_duty) == :roster(:duty_set(none))
  expect book.apply(Request { id: 2, order: :set_duty("Ada", true) }) == :roster(:duty_set(none))
  expect book.apply(off_duty) == :roster(:duty_set(none))
  expect book.apply(Request { id: 3, order: :assign("Aurora", :ordinary) })
    == :roster(:assigned("Ada"))
}

test "a refusal is repeated too, but a new request may succeed" {
  var book = Book.new(["Ada"], [0])
  refused = Request { id: 1, order: :finish("Aurora") }
  expect book.apply(refused) == :roster(:no_pilot_aboard)
  _ = book.apply(Request { id: 2, order: :assign("Aurora", :ordinary) })
  expect book.apply(refused) == :roster(:no_pilot_aboard)
  expect book.apply(Request { id: 3, order: :finish("Aurora") }) == :roster(:released("Ada", none))
}

test "a repeat gives a ship's first place in line, and a new request says how it stands now" {
  var book = Book.new(["Ada"], [0])
  _ = book.apply(Request { id: 1, order: :set_duty("Ada", false) })
  first = Request { id: 2, order: :assign("Aurora", :ordinary) }
  expect book.apply(first) == :roster(:waits(1))
  _ = book.apply(Request { id: 3, order: :set_duty("Ada", true) })
  expect book.apply(first) == :roster(:waits(1)) and book.roster.line.ships == []
  expect book.apply(Request { ..first, id: 4 }) == :roster(:already_assigned("Ada"))
}

test "voters join and leave, but the last one can't" {
  var book = Book.new(["Ada"], [0])
  join = Request { id: 1, order: :change_voters(Change { join: [1] }) }
  expect book.apply(join) == :voters([0, 1])
  expect book.apply(Request { id: 2, order: :change_voters(Change { leave: [1] }) }) == :voters([0])
  expect book.apply(join) == :voters([0, 1])
  expect book.apply(Request { id: 3, order: :change_voters(Change { leave: [0] }) })
    == :no_voters_left
  expect book.voters == [0]
}
