// The rotation of pilots. It knows nothing of nodes or votes.

pub data Pilot { name: Text, is_on_duty: Bool = true, aboard: Text? = none }

pub fn Pilot.is_available(self) -> Bool { @is_on_duty and @aboard is none }

pub type Roster {
  pub readonly rotation: List<Pilot>,          // The first is next in turn.
  pub readonly jobs: Map<Text, Text> = Map(),  // Each ship that has had a pilot, and who it was.
}
  // A pilot is only ever aboard a ship that they were given, and no ship has two.
  claim every pilot in @rotation {
    if pilot.aboard is some(ship) { @jobs.get(ship) == pilot.name }
  }
  claim every a in 0..@rotation.size {
    every b in 0..a {
      @rotation[a].aboard is none or @rotation[a].aboard != @rotation[b].aboard
    }
  }

pub type Outcome =
  | assigned(Text)
  | already_assigned(Text)
  | no_pilot_available
  | released(Text)
  | no_pilot_aboard
  | duty_set
  | unknown_pilot

pub fn Roster.new(names: [Text]) -> Roster {
  claim result.jobs.is_empty() and result.rotation.size == names.size
  claim every place, pilot in result.rotation {
    pilot.name == names[place] and pilot.is_on_duty and pilot.aboard is none
  }

  Roster { rotation: names.map(name => Pilot { name }) }
}

// The pilot at this place is on duty and free, and nobody ahead of them is.
pub spec fn is_next_in_turn(rotation: [Pilot], place: Int) -> Bool {
  0 <= place < rotation.size
    and rotation[place].is_on_duty
    and rotation[place].aboard is none
    and every ahead in 0..place {
      not rotation[ahead].is_on_duty or rotation[ahead].aboard is not none
    }
}

// Gives the ship to the available pilot who is next in turn, and sends that pilot to the back.
pub fn Roster.assign(edit self, ship: Text) -> Outcome {
  // A ship that has had a pilot is told who it was, and uses no turn.
  claim if (old @jobs).get(ship) is some(name) {
    result == :already_assigned(name) and identical(self, old self)
  }

  // Any other ship gets the pilot who is next in turn, and the rest keep their order.
  claim every place, pilot in old @rotation {
    if not (old @jobs).has(ship) and is_next_in_turn(old @rotation, place) {
      result == :assigned(pilot.name)
        and @jobs.get(ship) == pilot.name
        and @rotation == (old @rotation).without(place) + [Pilot { ..pilot, aboard: ship }]
    }
  }

  // If nobody is available, the ship is told so and nothing changes.
  claim if not (old @jobs).has(ship)
      and every pilot in old @rotation { not pilot.is_on_duty or pilot.aboard is not none } {
    result == :no_pilot_available and identical(self, old self)
  }

  // No pilot is taken off a ship, or called out while off duty.
  claim every pilot in old @rotation {
    if pilot.aboard is not none or not pilot.is_on_duty { @rotation.has(pilot) }
  }

  // No ship's pilot is ever changed or forgotten, and no other ship gains one.
  claim every other, name in old @jobs { @jobs.get(other) == name }
  claim every other, _ in @jobs { other == ship or (old @jobs).has(other) }

  if @jobs.get(ship) is some(name) { return :already_assigned(name) }
  place = @rotation.find_where(pilot => pilot.is_available()) else return :no_pilot_available
  pilot = @rotation.remove(place)
  @jobs[ship] = pilot.name
  @rotation.push(Pilot { ..pilot, aboard: ship })
  :assigned(pilot.name)
}

// The pilot who was aboard this ship, if any, is named and no longer aboard. Nothing else changed.
pub spec fn is_finished(ship: Text, before: [Pilot], after: [Pilot], outcome: Outcome) -> Bool {
  (every place, pilot in before {
    if pilot.aboard == ship {
      outcome == :released(pilot.name)
        and after == before.with_item_at(place, Pilot { ..pilot, aboard: none })
    }
  })
    and if every pilot in before { pilot.aboard != ship } {
      outcome == :no_pilot_aboard and after == before
    }
}

// Frees the pilot who is aboard the ship.
pub fn Roster.finish(edit self, ship: Text) -> Outcome {
  claim identical(@jobs, old @jobs) and same_order(@rotation, old @rotation)
  claim is_finished(ship, old @rotation, @rotation, result)

  place = @rotation.find_where(pilot => pilot.aboard == ship) else return :no_pilot_aboard
  @rotation[place].aboard = none
  :released(@rotation[place].name)
}

// The first pilot of this name, if any, is on or off duty as asked. Nothing else changed.
pub spec fn is_duty_set(
  name: Text,
  is_on_duty: Bool,
  before: [Pilot],
  after: [Pilot],
  outcome: Outcome,
) -> Bool {
  (every place, pilot in before {
    if pilot.name == name and every ahead in 0..place { before[ahead].name != name } {
      outcome == :duty_set and after == before.with_item_at(place, Pilot { ..pilot, is_on_duty })
    }
  })
    and if every pilot in before { pilot.name != name } {
      outcome == :unknown_pilot and after == before
    }
}

// A pilot who goes off duty while aboard a ship still finishes that job.
pub fn Roster.set_duty(edit self, name: Text, is_on_duty: Bool) -> Outcome {
  claim identical(@jobs, old @jobs) and same_order(@rotation, old @rotation)
  claim is_duty_set(name, is_on_duty, old @rotation, @rotation, result)

  place = @rotation.find_where(pilot => pilot.name == name) else return :unknown_pilot
  @rotation[place].is_on_duty = is_on_duty
  :duty_set
}

pub spec fn same_order(a: [Pilot], b: [Pilot]) -> Bool {
  a.size == b.size and every place in 0..a.size { a[place].name == b[place].name }
}
