fn three_pilots() -> Roster { Roster.new(["Ada", "Bo", "Cy"]) }

test "pilots take ships in turn, until nobody is left" {
  var roster = three_pilots()
  expect roster.assign("Aurora", :ordinary) == :assigned("Ada")
  expect roster.assign("Borealis", :ordinary) == :assigned("Bo")
  expect roster.finish("Aurora") == :released("Ada", none)
  expect roster.assign("Calypso", :ordinary) == :assigned("Cy")
  expect roster.assign("Dorado", :ordinary) == :assigned("Ada")
  expect roster.assign("Electra", :ordinary) == :waits(1)
}

test "a pilot who is passed over keeps their place" {
  var roster = three_pilots()
  expect roster.set_duty("Ada", false) == :duty_set(none)
  expect roster.assign("Aurora", :ordinary) == :assigned("Bo")
  expect roster.set_duty("Ada", true) == :duty_set(none)
  expect roster.assign("Borealis", :ordinary) == :assigned("Ada")
}

test "a ship never uses a second turn, even after its job is finished" {
  var roster = three_pilots()
  expect roster.assign("Aurora", :ordinary) == :assigned("Ada")
  expect roster.assign("Aurora", :ordinary) == :already_assigned("Ada")
  expect roster.finish("Aurora") == :released("Ada", none)
  expect roster.assign("Aurora", :ordinary) == :already_assigned("Ada")
  expect roster.assign("Borealis", :ordinary) == :assigned("Bo")
}

test "finishing an old job again doesn't take the pilot off the next one" {
  var roster = Roster.new(["Ada"])
  expect roster.assign("Aurora", :ordinary) == :assigned("Ada")
  expect roster.finish("Aurora") == :released("Ada", none)
  expect roster.assign("Borealis", :ordinary) == :assigned("Ada")
  expect roster.finish("Aurora") == :no_pilot_aboard
  expect roster.assign("Calypso", :ordinary) == :waits(1)
}

test "a pilot who went off duty aboard a ship stays off duty afterward" {
  var roster = Roster.new(["Ada"])
  expect roster.assign("Aurora", :ordinary) == :assigned("Ada")
  expect roster.set_duty("Ada", false) == :duty_set(none)
  expect roster.finish("Aurora") == :released("Ada", none)
  expect roster.assign("Borealis", :ordinary) == :waits(1)
}

test "an empty roster has no pilot to give or to put on duty" {
  var roster = Roster.new([])
  expect roster.assign("Aurora", :ordinary) == :waits(1)
  expect roster.set_duty("Ada", true) == :unknown_pilot
}

test "a pilot who becomes available takes the first ship in line, and goes to the back" {
  var roster = Roster.new(["Ada", "Bo"])
  expect roster.set_duty("Ada", false) == :duty_set(none)
  expect roster.assign("Aurora", :ordinary) == :assigned("Bo")
  expect roster.assign("Borealis", :ordinary) == :waits(1)
  expect roster.assign("Calypso", :ordinary) == :waits(2)
  expect roster.finish("Calypso") == :no_pilot_aboard
  expect roster.set_duty("Ada", true) == :duty_set("Borealis")
  expect roster.rotation.map(pilot => pilot.name) == ["Bo", "Ada"]
  expect roster.assign("Calypso", :ordinary) == :already_waiting(1)
  expect roster.finish("Aurora") == :released("Bo", "Calypso")
  expect roster.assign("Calypso", :ordinary) == :already_assigned("Bo")
}

test "a pilot takes no waiting ship while aboard or off duty" {
  var roster = Roster.new(["Ada"])
  expect roster.assign("Aurora", :ordinary) == :assigned("Ada")
  expect roster.assign("Borealis", :ordinary) == :waits(1)
  expect roster.set_duty("Ada", true) == :duty_set(none)
  expect roster.set_duty("Ada", false) == :duty_set(none)
  expect roster.finish("Aurora") == :released("Ada", none)
  expect roster.line.ships == ["Borealis"]
}
