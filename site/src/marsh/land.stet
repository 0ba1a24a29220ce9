// Where things are. The marsh is seen from above, with y running down toward the shore.
import math { tau }
import shading { Vec2, direction, noise, random, sin, vec2 }
import ../rules/ledger { NestId, Seat }

// The part of the world that the first screen shows.
pub const size = vec2(160, 100)

// Birds come from, and leave for, this y, which is above the top of any window.
pub const out_of_sight: F32 = -45

pub const nest_radius: F32 = 7.5

// Half of an egg's length.
pub const egg_size: F32 = 2.7

// The y at which the water meets the shore.
pub fn waterline(x: F32) -> F32 {
  71.5 + sin(x * 0.055 + 1) * 0.9 + noise(vec2(x * 0.13, 3)) * 1.6
}

// Nests are numbered from left to right, and no two are directly above one another.
pub fn column(nest: NestId) -> F32 { 15.5 + F32(nest) * 7.9 }

pub fn nest_at(nest: NestId) -> Vec2 {
  row = F32((nest + 2) % 3)
  vec2(column(nest) + random(nest + 70) * 3 - 3.5, 17 + row * 20 + random(nest + 31) * 6)
}

// The direction from the middle of a nest to one of its seats.
pub fn seat_angle(seat: Seat) -> F32 {
  (F32(seat) / F32(ledger.clutch_size) + random(ledger.nest_of(seat))) * tau
}

pub fn seat_at(seat: Seat) -> Vec2 {
  nest_at(ledger.nest_of(seat)) + direction(seat_angle(seat)) * 3.25
}

pub fn nest_under(at: Vec2) -> NestId? {
  for nest in 0..ledger.nest_count {
    if (nest_at(nest) - at).length() < nest_radius { return nest }
  }

  none
}

pub fn seat_under(at: Vec2) -> Seat? {
  ledger.seats_in(try nest_under(at)).min_by(seat => (seat_at(seat) - at).length())
}

// A place to feed, in the reed bed or at the water's edge, whichever is nearer to a nest. `across`
// runs from -1 to 1, and `into` from 0 to 1.
pub fn feeding_place(nest: NestId, across: F32, into: F32) -> Vec2 {
  home = nest_at(nest)
  x = (home.x + across * 26).clamp(3, size.x - 3)
  vec2(x, if home.y < 40 { 7 - into * 5 } else { waterline(x) + 0.5 - into * 2 })
}

// A place near a nest where an egg would fall in the water. The search starts at `angle`.
pub fn open_water(nest: NestId, angle: F32) -> Vec2 {
  places = List.filled_by(12, k => nest_at(nest) + direction(angle + F32(k) * tau / 12) * 13)
  places.first_where(is_open_water) else places[0]
}

fn is_open_water(at: Vec2) -> Bool {
  at.y < waterline(at.x) - 3
    and List
      .filled_by(ledger.nest_count, nest => nest_at(nest))
      .all(center => (center - at).length() > nest_radius + 3)
}
