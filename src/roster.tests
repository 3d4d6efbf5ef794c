fn three_pilots() -> Roster { Roster.new(["Ada", "Bo", "Cy"]) }

test "pilots take ships in turn, until nobody is left" {
  var roster = three_pilots()
  expect roster.assign("Aurora") == :assigned("Ada")
  expect roster.assign("Borealis") == :assigned("Bo")
  expect roster.finish("Aurora") == :released("Ada")
  expect roster.assign("Calypso") == :assigned("Cy")
  expect roster.assign("Dorado") == :assigned("Ada")
  expect roster.assign("Electra") == :no_pilot_available
}

test "a pilot who is passed over keeps their place" {
  var roster = three_pilots()
  expect roster.set_duty("Ada", false) == :duty_set
  expect roster.assign("Aurora") == :assigned("Bo")
  expect roster.set_duty("Ada", true) == :duty_set
  expect roster.assign("Borealis") == :assigned("Ada")
}

test "a ship never uses a second turn, even after its job is finished" {
  var roster = three_pilots()
  expect roster.assign("Aurora") == :assigned("Ada")
  expect roster.assign("Aurora") == :already_assigned("Ada")
  expect roster.finish("Aurora") == :released("Ada")
  expect roster.assign("Aurora") == :already_assigned("Ada")
  expect roster.assign("Borealis") == :assigned("Bo")
}

test "finishing an old job again doesn't take the pilot off the next one" {
  var roster = Roster.new(["Ada"])
  expect roster.assign("Aurora") == :assigned("Ada")
  expect roster.finish("Aurora") == :released("Ada")
  expect roster.assign("Borealis") == :assigned("Ada")
  expect roster.finish("Aurora") == :no_pilot_aboard
  expect roster.assign("Calypso") == :no_pilot_available
}

test "a pilot who went off duty aboard a ship stays off duty afterward" {
  var roster = Roster.new(["Ada"])
  expect roster.assign("Aurora") == :assigned("Ada")
  expect roster.set_duty("Ada", false) == :duty_set
  expect roster.finish("Aurora") == :released("Ada")
  expect roster.assign("Borealis") == :no_pilot_available
}

test "an empty roster refuses everything" {
  var roster = Roster.new([])
  expect roster.assign("Aurora") == :no_pilot_available
  expect roster.set_duty("Ada", true) == :unknown_pilot
}
