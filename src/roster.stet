// The rotation of pilots, and the ships that wait for them. It knows nothing of nodes or votes.
import ./line { Line, Priority }

pub data Pilot { name: Text, is_on_duty: Bool = true, aboard: Text? = none }

pub fn Pilot.is_available(self) -> Bool { @is_on_duty and @aboard is none }

pub type Roster {
  pub readonly rotation: List<Pilot>,          // The first is next in turn.
  pub readonly jobs: Map<Text, Text> = Map(),  // Each ship that has had a pilot, and who it was.
  pub readonly line: Line = Line.new(),
  pub readonly cancelled: Set<Text> = Set(),
  pub readonly retired: Map<Text, Text> = Map(),  // Each old name, and the one that replaced it.
}
  // A pilot is only ever aboard a ship that they were given, and no ship has two.
  claim every pilot in @rotation {
    if pilot.aboard is some(ship) { @jobs.get(ship) == pilot.name }
  }
  claim every a in 0..@rotation.size {
    every b in 0..a {
      @rotation[a].aboard is none or @rotation[a].aboard != @rotation[b].aboard
    }
  }
  // No ship waits while a pilot is available.
  claim @line.ships.is_empty() or is_nobody_available(@rotation)
  // A ship is at most one of waiting, served and cancelled.
  claim every ship in @line.ships { not @jobs.has(ship) and not @cancelled.has(ship) }
  claim every ship in @cancelled { not @jobs.has(ship) }
  // A retired name is none of those.
  claim every name, _ in @retired { not @holds(name) }
  // No ship is lost or overtaken. `send_aboard` is only half of a step, so its callers answer for
  // it.
  claim every method except [send_aboard] { @follows(old self) and @is_fair_after(old self) }

// How things stand with a ship that the roster knows of.
pub type Standing = waiting | served | cancelled

// Numbers in line count from 1. `next` is the waiting ship that the pilot went on to take.
pub type Outcome =
  | assigned(Text)
  | already_assigned(Text)
  | waits(number: Int)
  | now_urgent(number: Int)
  | already_waiting(number: Int)
  | was_cancelled
  | cancelled
  | too_late_to_cancel(Text)
  | renamed(number: Int)
  | not_waiting
  | name_in_use(Standing)
  | was_renamed(name: Text, successor: Text)
  | released(Text, next: Text?)
  | no_pilot_aboard
  | duty_set(next: Text?)
  | unknown_pilot

pub fn Roster.new(names: [Text]) -> Roster {
  claim result.line.ships.is_empty() and result.cancelled.is_empty() and result.retired.is_empty()
  claim result.jobs.is_empty() and result.rotation.size == names.size
  claim every place, pilot in result.rotation {
    pilot.name == names[place] and pilot.is_on_duty and pilot.aboard is none
  }

  Roster { rotation: names.map(name => Pilot { name }) }
}

pub spec fn Roster.needs_pilot(self, ship: Text) -> Bool {
  not @jobs.has(ship) and not @cancelled.has(ship) and not @retired.has(ship)
}

pub spec fn Roster.holds(self, ship: Text) -> Bool {
  @line.ships.has(ship) or @jobs.has(ship) or @cancelled.has(ship)
}

// What this ship is called after each of these renamings in turn.
pub spec fn name_after(renamings: [MapEntry<Text, Text>], ship: Text) -> Text {
  claim if every renaming in renamings { renaming.key != ship } { result == ship }

  last = renamings.last() else return ship
  name = name_after(renamings[..renamings.size - 1], ship)
  if name == last.key { last.value } else { name }
}

// Under its latest name, this ship is waiting, has had a pilot or is cancelled.
pub spec fn Roster.accounts_for(self, ship: Text) -> Bool {
  @holds(name_after(@retired.entry_list(), ship))
}

// The same roster at a later time. It has forgotten no ship's pilot, no cancellation and no
// renaming, and a ship has only left the line by getting a pilot or being cancelled.
pub spec fn Roster.follows(self, earlier: Roster) -> Bool {
  (every ship, name in earlier.jobs { @jobs.get(ship) == name })
    and (every ship in earlier.cancelled { @cancelled.has(ship) })
    and (every name, successor in earlier.retired { @retired.get(name) == successor })
    and every ship: Text {
      if earlier.accounts_for(ship) { @accounts_for(ship) }
    }
}

// If a ship has just got a pilot, no other was ahead of it in line.
pub spec fn Roster.is_fair_after(self, before: Roster) -> Bool {
  every ship, _ in @jobs {
    before.jobs.has(ship) or before.line.ships.is_empty() or before.line.ships[0] == ship
  }
}

// The pilot at this place is on duty and free, and nobody ahead of them is.
pub spec fn is_next_in_turn(rotation: [Pilot], place: Int) -> Bool {
  0 <= place < rotation.size
    and rotation[place].is_on_duty
    and rotation[place].aboard is none
    and every ahead in 0..place {
      not rotation[ahead].is_on_duty or rotation[ahead].aboard is not none
    }
}

pub spec fn is_nobody_available(rotation: [Pilot]) -> Bool {
  every pilot in rotation { not pilot.is_on_duty or pilot.aboard is not none }
}

// This name is retired. The answer gives the one that replaced it, and nothing changed.
pub spec fn is_turned_away(name: Text, before: Roster, after: Roster, outcome: Outcome) -> Bool {
  before.retired.get(name) is some(successor)
    and outcome == :was_renamed(name, successor)
    and identical(after, before)
}

// The ship is told its place in line. It joins if it's new, and moves up if it has just become
// urgent. The other ships keep their order, and no turn is used.
pub spec fn is_lined_up(
  ship: Text,
  priority: Priority,
  before: Roster,
  after: Roster,
  outcome: Outcome,
) -> Bool {
  (ships, urgent_count) = (before.line.ships, before.line.urgent_count)
  place = ships.find(ship)
  after.rotation == before.rotation
    and identical(after.jobs, before.jobs)
    and if place is some(at) and (priority == :ordinary or at < urgent_count) {
      outcome is :already_waiting(number) and number == at + 1 and identical(after, before)
    } else if priority == :ordinary {
      outcome is :waits(number)
        and number == ships.size + 1
        and after.line.ships == ships + [ship]
        and after.line.urgent_count == urgent_count
    } else {
      others = if place is some(at) { ships.without(at) } else { ships }
      outcome is :waits(number) | :now_urgent(number)
        and (outcome is :waits(_)) == (place is none)
        and number == urgent_count + 1
        and urgent_count <= others.size
        and after.line.ships == others[..urgent_count] + [ship] + others[urgent_count..]
        and after.line.urgent_count == urgent_count + 1
    }
}

// The ship gets the pilot who is next in turn, who goes to the back, and the rest keep their order.
// If nobody is available, it waits. One that has had a pilot or was cancelled is just told so.
pub spec fn is_assigned(
  ship: Text,
  priority: Priority,
  before: Roster,
  after: Roster,
  outcome: Outcome,
) -> Bool {
  if before.retired.has(ship) { return is_turned_away(ship, before, after, outcome) }
  if before.jobs.get(ship) is some(name) {
    return outcome == :already_assigned(name) and identical(after, before)
  }

  if before.cancelled.has(ship) {
    return outcome == :was_cancelled and identical(after, before)
  }

  if is_nobody_available(before.rotation) {
    return is_lined_up(ship, priority, before, after, outcome)
  }

  every place, pilot in before.rotation {
    if is_next_in_turn(before.rotation, place) {
      outcome == :assigned(pilot.name)
        and after.jobs.get(ship) == pilot.name
        and after.line.ships.is_empty()
        and after.rotation == before.rotation.without(place) + [Pilot { ..pilot, aboard: ship }]
    }
  }
}

// Gives the ship to the available pilot who is next in turn, and sends that pilot to the back.
pub fn Roster.assign(edit self, ship: Text, priority: Priority) -> Outcome {
  claim is_assigned(ship, priority, old self, self, result)

  // No pilot is taken off a ship, or called out while off duty.
  claim every pilot in old @rotation {
    if pilot.aboard is not none or not pilot.is_on_duty { @rotation.has(pilot) }
  }

  // No other ship gains a pilot.
  claim every other, _ in @jobs { other == ship or (old @jobs).has(other) }

  if @refuse_retired(ship) is some(refusal) { return refusal }
  if @jobs.get(ship) is some(name) { return :already_assigned(name) }
  if @cancelled.has(ship) { return :was_cancelled }
  if @rotation.find_where(pilot => pilot.is_available()) is some(place) {
    return :assigned(@send_aboard(place, ship))
  }

  place = @line.place_of(ship) else return :waits(@line.join(ship, priority) + 1)
  if priority == :ordinary or @line.is_urgent(place) { return :already_waiting(place + 1) }
  _ = @line.remove(place)
  :now_urgent(@line.join(ship, :urgent) + 1)
}

fn Roster.refuse_retired(self, name: Text) -> Outcome? {
  :was_renamed(name, try @retired.get(name))
}

// The pilot at this place takes the ship, and goes to the back. Returns their name.
fn Roster.send_aboard(edit self, place: Size, ship: Text) -> Text {
  proved require @needs_pilot(ship), not @line.ships.has(ship)

  name = @rotation.remove(place).name
  @jobs[ship] = name
  @rotation.push(Pilot { name, aboard: ship })
  name
}

// The pilot at this place became `pilot`. If that made them available while a ship was waiting,
// they took the first in line, which is `next`, and went to the back.
pub spec fn is_updated(
  place: Int,
  pilot: Pilot,
  before: Roster,
  after: Roster,
  next: Text?,
) -> Bool {
  0 <= place < before.rotation.size
    and if pilot.is_on_duty and pilot.aboard is none and before.line.ships.first() is some(ship) {
      next == ship
        and after.rotation == before.rotation.without(place) + [Pilot { ..pilot, aboard: ship }]
        and after.jobs.get(ship) == pilot.name
        and after.line.is_without(before.line, 0)
    } else {
      next is none
        and after.rotation == before.rotation.with_item_at(place, pilot)
        and identical(after.jobs, before.jobs)
        and identical(after.line, before.line)
    }
}

// Returns the waiting ship that the pilot takes, if any. Nobody else is available while a ship
// waits, so it's their turn.
fn Roster.update_pilot(edit self, place: Size, take pilot: Pilot) -> Text? {
  proved require place < @rotation.size, pilot.name == @rotation[place].name
  proved require pilot.aboard is none or pilot.aboard == @rotation[place].aboard
  claim is_updated(place, old pilot, old self, self, result)
  claim @follows(old self) and @is_fair_after(old self)

  if @line.ships.is_empty() or not pilot.is_available() {
    @rotation[place] = pilot
    return none
  }

  ship = @line.remove(0)
  _ = @send_aboard(place, ship)
  ship
}

// The pilot who was aboard this ship is named and has left it. If there's none, nothing changed.
pub spec fn is_finished(ship: Text, before: Roster, after: Roster, outcome: Outcome) -> Bool {
  if before.retired.has(ship) { return is_turned_away(ship, before, after, outcome) }
  (every place, pilot in before.rotation {
    if pilot.aboard == ship {
      outcome is :released(name, next)
        and name == pilot.name
        and is_updated(place, Pilot { ..pilot, aboard: none }, before, after, next)
    }
  })
    and if every pilot in before.rotation { pilot.aboard != ship } {
      outcome == :no_pilot_aboard and identical(after, before)
    }
}

// Frees the pilot who is aboard the ship.
pub fn Roster.finish(edit self, ship: Text) -> Outcome {
  claim is_finished(ship, old self, self, result)

  if @refuse_retired(ship) is some(refusal) { return refusal }
  place = @rotation.find_where(pilot => pilot.aboard == ship) else return :no_pilot_aboard
  freed = Pilot { ..@rotation[place], aboard: none }
  :released(freed.name, @update_pilot(place, freed))
}

// The first pilot of this name is on or off duty as asked. If there's none, nothing changed.
pub spec fn is_duty_set(
  name: Text,
  is_on_duty: Bool,
  before: Roster,
  after: Roster,
  outcome: Outcome,
) -> Bool {
  (every place, pilot in before.rotation {
    if pilot.name == name and every ahead in 0..place { before.rotation[ahead].name != name } {
      outcome is :duty_set(next)
        and is_updated(place, Pilot { ..pilot, is_on_duty }, before, after, next)
    }
  })
    and if every pilot in before.rotation { pilot.name != name } {
      outcome == :unknown_pilot and identical(after, before)
    }
}

// A pilot who goes off duty while aboard a ship still finishes that job.
pub fn Roster.set_duty(edit self, name: Text, is_on_duty: Bool) -> Outcome {
  claim is_duty_set(name, is_on_duty, old self, self, result)

  place = @rotation.find_where(pilot => pilot.name == name) else return :unknown_pilot
  :duty_set(@update_pilot(place, Pilot { ..@rotation[place], is_on_duty }))
}

// It's too late for a ship that has had a pilot. Any other is cancelled, and leaves the line.
pub spec fn is_cancelled(ship: Text, before: Roster, after: Roster, outcome: Outcome) -> Bool {
  if before.retired.has(ship) { return is_turned_away(ship, before, after, outcome) }
  if before.jobs.get(ship) is some(name) {
    return outcome == :too_late_to_cancel(name) and identical(after, before)
  }

  outcome == :cancelled
    and (every other: Text {
      after.cancelled.has(other) == (other == ship or before.cancelled.has(other))
    })
    and if before.line.ships.find(ship) is some(place) {
      after.line.is_without(before.line, place)
    } else {
      identical(after.line, before.line)
    }
}

// Even a ship that nobody has asked for is remembered, since its request may be held up somewhere.
pub fn Roster.cancel(edit self, ship: Text) -> Outcome {
  claim is_cancelled(ship, old self, self, result)

  if @refuse_retired(ship) is some(refusal) { return refusal }
  if @jobs.get(ship) is some(name) { return :too_late_to_cancel(name) }
  if @line.place_of(ship) is some(place) { _ = @line.remove(place) }
  @cancelled.add(ship)
  :cancelled
}

// A waiting ship takes a name that has never been used, in the same place, and its old one is
// retired. Otherwise nothing changed, and the answer says why.
pub spec fn is_renamed(
  ship: Text,
  new_name: Text,
  before: Roster,
  after: Roster,
  outcome: Outcome,
) -> Bool {
  if before.retired.has(ship) { return is_turned_away(ship, before, after, outcome) }
  if before.retired.has(new_name) { return is_turned_away(new_name, before, after, outcome) }
  place =
    before.line.ships.find(ship) else return outcome == :not_waiting and identical(after, before)
  if before.holds(new_name) {
    return identical(after, before) and match outcome {
      :name_in_use(:waiting) => before.line.ships.has(new_name)
      :name_in_use(:served) => before.jobs.has(new_name)
      :name_in_use(:cancelled) => before.cancelled.has(new_name)
      else => false
    }
  }

  outcome is :renamed(number)
    and number == place + 1
    and after.line.ships == before.line.ships.with_item_at(place, new_name)
    and after.retired.get(ship) == new_name
    and every other: Text {
      other == ship or after.retired.get(other) == before.retired.get(other)
    }
}

// A name stands for one ship, so the new one can't be in use, and the old one is never used again.
pub fn Roster.rename(edit self, ship: Text, new_name: Text) -> Outcome {
  claim is_renamed(ship, new_name, old self, self, result)

  if @refuse_retired(ship) is some(refusal) { return refusal }
  if @refuse_retired(new_name) is some(refusal) { return refusal }
  place = @line.place_of(ship) else return :not_waiting
  if @line.place_of(new_name) is not none { return :name_in_use(:waiting) }
  if @jobs.has(new_name) { return :name_in_use(:served) }
  if @cancelled.has(new_name) { return :name_in_use(:cancelled) }
  @line.rename(place, new_name)
  @retired[ship] = new_name
  :renamed(place + 1)
}

pub spec fn same_order(a: [Pilot], b: [Pilot]) -> Bool {
  a.size == b.size and every place in 0..a.size { a[place].name == b[place].name }
}
