// Which egg is at a place, and where an egg is.
part of marsh

// The id of the egg at a place, in a nest or on the shore.
pub fn Marsh.egg_under(self, at: Vec2) -> Size? {
  if land.seat_under(at) is some(seat) { return @commons.ledger.seats[seat] }
  shore.exhibit_under(@shore, at, @now)?.egg
}

// Where an egg can be seen, if it's in a nest or on the shore.
pub fn Marsh.place_of(self, id: Size) -> Vec2? {
  egg = @commons.ledger.eggs[id]
  if egg.fate is none { return land.seat_at(egg.seat) }
  row = try @shore.get(egg.year - 1)
  row.exhibits.first_where(exhibit => exhibit.egg == id)?.at(shore.row_y(row.year, @now))
}
