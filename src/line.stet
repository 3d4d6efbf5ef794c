// The line of ships that are waiting for a pilot. Places count from 0 here.

pub type Priority = ordinary | urgent

pub type Line {
  pub readonly ships: List<Text> = [],  // The first is next to be served.
  pub readonly urgent_count: Size = 0,  // This many at the front are urgent.
  members: Set<Text> = Set(),           // So that a new ship needn't search the whole line.
}
  claim @urgent_count <= @ships.size
  claim every ship: Text { @members.has(ship) == @ships.has(ship) }
  // No ship is in line twice.
  claim every a in 0..@ships.size {
    every b in 0..a { @ships[a] != @ships[b] }
  }

pub fn Line.new() -> Line { Line {} }

pub fn Line.place_of(self, ship: Text) -> Size? {
  claim result == @ships.find(ship)

  if @members.has(ship) { @ships.find(ship) } else { none }
}

pub fn Line.is_urgent(self, place: Int) -> Bool { place < @urgent_count }

// An urgent ship goes behind the urgent ones, and any other at the back. Returns its place.
pub fn Line.join(edit self, ship: Text, priority: Priority) -> Size {
  proved require not @ships.has(ship)
  claim every other: Text {
    @ships.has(other) == (other == ship or (old @ships).has(other))
  }

  place = if priority == :urgent { @urgent_count } else { @ships.size }
  @ships.insert(place, ship)
  @members.add(ship)
  if priority == :urgent { @urgent_count += 1 }
  place
}

// The ship at this place has left the line. The rest keep their order, and are as urgent as before.
pub spec fn Line.is_without(self, before: Line, place: Int) -> Bool {
  0 <= place < before.ships.size
    and @ships == before.ships.without(place)
    and @urgent_count == before.urgent_count - if place < before.urgent_count { 1 } else { 0 }
}

pub fn Line.remove(edit self, place: Size) -> Text {
  claim @is_without(old self, place) and result == (old @ships)[place]
  claim every other: Text {
    @ships.has(other) == (other != result and (old @ships).has(other))
  }

  ship = @ships.remove(place)
  _ = @members.swap_remove(ship)
  if place < @urgent_count { @urgent_count -= 1 }
  ship
}

// The ship at this place keeps it, and stays as urgent as it was.
pub fn Line.rename(edit self, place: Size, new_name: Text) {
  proved require not @ships.has(new_name)
  claim every other: Text {
    @ships.has(other)
      == (other == new_name or (other != (old @ships)[place] and (old @ships).has(other)))
  }

  _ = @members.swap_remove(@ships[place])
  @members.add(new_name)
  @ships[place] = new_name
}
