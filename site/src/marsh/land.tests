test "no two nests touch" (a: NestId, b: NestId) {
  expect a == b or (nest_at(a) - nest_at(b)).length() > 2 * nest_radius + 2
}

test "every nest is over the water, and on the first screen" (nest: NestId) {
  at = nest_at(nest)
  expect nest_radius < at.x < size.x - nest_radius
  expect nest_radius < at.y < waterline(at.x) - nest_radius
}

test "pointing at a seat finds it" (seat: Seat) { expect seat_under(seat_at(seat)) == seat }

expect seat_under(vec2(80, 90)) is none

test "every nest has open water to drop an egg in" (nest: NestId, turn: u8) {
  expect is_open_water(open_water(nest, F32(turn) / 40))
}
