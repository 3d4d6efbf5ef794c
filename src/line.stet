// The line of ships that are waiting for a pilot. Places count from 0 here.

pub type Line {
  pub readonly ships: List<Text> = [],  // The first is next to be served.
  members: Set<Text> = Set(),           // So that a new ship needn't search the whole line.
}

pub fn Line.new() -> Line { Line {} }

pub fn Line.place_of(self, ship: Text) -> Size? {
  if @members.has(ship) { @ships.find(ship) } else { none }
}

// Returns the ship's place.
pub fn Line.join(edit self, ship: Text) -> Size {
  @ships.push(ship)
  @members.add(ship)
  @ships.size - 1
}

pub fn Line.remove(edit self, place: Size) -> Text {
  ship = @ships.remove(place)
  _ = @members.swap_remove(ship)
  ship
}
