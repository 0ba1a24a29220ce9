// A reed warbler, the host of one nest. While there are eggs in it, she's never handed the ledger.
// She gets a Glimpse and answers with a Deed, which nesting.stet carries out.
import math { tau }
import random { Rng }
import shading { Vec2, direction, vec2 }
import ../rules/ledger { NestId, Seat }
import ../rules/look { Look }
import ../rules/mind { Mind }
import ../rules/pattern { Pattern }
import ./commons { Commons, Glimpse, random_between }
import ./flight { Flight, Posture }
import ./heredity
import ./land
import ./season { Season }

const speed = 22.0
const seconds_per_egg = 0.45
const longest_trip_seconds = 8.0
const ticks_to_calm = 12
pub const most_years = 3

// She worries about a cuckoo that's this near her nest. From her perch, she can see all of that.
pub const alarm_radius: F32 = 12.5
const perch_radius: F32 = 8.3
const sight = perch_radius + alarm_radius

// How long it takes before another sight of a cuckoo adds to her fear.
const seconds_between_frights = 2.5

pub type Errand = laying | guarding | foraging | returning | inspecting(Seat) | discarding

// She takes an egg that she rejects in her beak, and drops it once she's over the water.
pub type Deed = lay(Seat, Pattern) | reject(Seat) | drop(at: Vec2)

// She `leaves_after` that year, unless a painted egg's chick takes her nest sooner. She keeps at
// her errand until `busy_until`, and then chooses the next. `has_doubts` says that she'll look over
// her eggs as soon as she can. She knows nothing of her family.
pub type Warbler {
  pub readonly id: Int,
  pub readonly nest: NestId,
  pub readonly genes: Look,
  pub readonly first_year: Int,
  pub readonly leaves_after: Int,
  pub readonly mind: Mind,
  pub readonly flight: Flight,
  pub readonly errand: Errand = :laying,
  busy_until: F64,
  frightened_until: F64 = 0,
  has_doubts: Bool = false,
}
  claim if @errand is :inspecting(seat) { ledger.nest_of(seat) == @nest }
  // She stays the same bird, and never forgets or replaces what she has learned.
  claim every pub method {
    @id == old @id
      and @nest == old @nest
      and @first_year == old @first_year
      and (old @mind.memory is none or @mind.memory == old @mind.memory)
  }

// She flies in from the reeds, and will nest for two or three years.
pub fn Warbler.new(nest: NestId, genes: Look, edit commons: Commons) -> Warbler {
  var flight = Flight.still(far_from(nest))
  flight.head_for(perch(nest), commons.between(34, 44), commons.now())
  Warbler {
    id: commons.next_bird_id(),
    nest,
    genes,
    first_year: commons.ledger.year,
    leaves_after: commons.ledger.year + commons.rng.between(1, most_years - 1),
    mind: Mind(),
    flight,
    busy_until: flight.ends,
  }
}

fn far_from(nest: NestId) -> Posture {
  Posture { at: vec2(land.column(nest), land.out_of_sight), angle: tau / 4, lift: 1 }
}

pub fn Warbler.start_year(edit self, edit commons: Commons) {
  (@errand, @busy_until) = (:laying, commons.later(0.3, 3))
}

// The way that she leaves the marsh for good.
pub fn Warbler.last_flight(self, now: F64) -> Flight {
  var flight = @flight
  flight.head_for(Posture { ..far_from(@nest), angle: -tau / 4 }, speed * 1.5, now)
  flight
}

// She stands on the rim at one side, where she hides neither her eggs nor her neighbors'.
pub fn perch(nest: NestId) -> Posture {
  side = direction(tau / 2 + shading.random(nest + 11) * 1.1 - 0.55)
  Posture.facing(land.nest_at(nest) + side * perch_radius, land.nest_at(nest))
}

// The reeds have been stirred, which makes her look. It tells her nothing about any egg.
pub fn Warbler.disturb(edit self) { @has_doubts = true }

// She only notices a cuckoo that she can see, and that's near her own nest. For a moment after one
// fright, she notices no other.
pub fn Warbler.notices(self, threat: Vec2, now: F64) -> Bool {
  now >= @frightened_until
    and (threat - land.nest_at(@nest)).length() < alarm_radius
    and (threat - @flight.posture(now).at).length() < sight
}

// `threats` are the places of everything that's shaped like a cuckoo. Returns whether she has taken
// fright.
pub fn Warbler.keep_watch(edit self, ticks: Int, now: F64, threats: [Vec2]) -> Bool {
  claim result == any threat in threats { (old self).notices(threat, now) }
  claim if result {
    @mind.suspicion > old @mind.suspicion or @mind.suspicion == 100
  }

  claim if not result { @mind.suspicion <= old @mind.suspicion }

  sees_one = threats.any(threat => @notices(threat, now))
  if ticks % ticks_to_calm == 0 { @mind.calm_down() }
  if sees_one {
    @mind.see_cuckoo()
    (@has_doubts, @frightened_until) = (true, now + seconds_between_frights)
  }

  sees_one
}

// Doubts cut her guarding short, but no other errand.
pub fn Warbler.is_busy(self, now: F64) -> Bool {
  now < @busy_until and not (@errand == :guarding and @has_doubts)
}

// Finishes her errand, and starts the next.
pub fn Warbler.step(edit self, seen: Glimpse, edit rng: Rng) -> Deed? {
  match @errand {
    :laying => return @lay(seen, edit rng)
    :inspecting(seat) => return @decide(seen, seat, edit rng)
    :discarding => return @let_go(seen.now)
    :guarding if @has_doubts => @inspect_clutch(seen.now)
    :guarding => if has_time_to_feed(seen.now) { @forage(seen.now, edit rng) }
    :foraging => @come_home(seen.now)
    :returning => @inspect_clutch(seen.now)
  }

  none
}

// She lays until the nest is full, whoever filled it, and then takes in how it looks. If it keeps
// being robbed, she gives up in time for the rest to hatch.
fn Warbler.lay(edit self, seen: Glimpse, edit rng: Rng) -> Deed? {
  if seen.season is :laying | :prowling and seen.clutch.find(none) is some(place) {
    egg = heredity.egg(@genes, edit rng)
    @busy_until = seen.now + random_between(edit rng, 0.9, 1.5)
    return :lay(ledger.seats_in(@nest)[place], egg)
  }

  @mind.learn(seen.clutch.filter_map(egg => egg))
  @inspect_clutch(seen.now)
  none
}

// She won't leave until her neighbors have laid, or so late that she could miss the hatching.
fn has_time_to_feed(now: F64) -> Bool {
  Season.laying.ends <= season.clock(now) < Season.sitting.ends - longest_trip_seconds
}

// She hunts insects in the reed bed or the shallows, which leaves her nest open.
fn Warbler.forage(edit self, now: F64, edit rng: Rng) {
  at = land.feeding_place(
    @nest,
    F32(random_between(edit rng, -1, 1)),
    F32(random_between(edit rng, 0, 1)),
  )
  @flight.head_for(Posture { at, angle: F32(random_between(edit rng, 0, tau)) }, speed, now)
  (@errand, @busy_until) = (:foraging, @flight.ends + random_between(edit rng, 0.8, 2))
}

fn Warbler.come_home(edit self, now: F64) {
  @flight.head_for(perch(@nest), speed, now)
  (@errand, @busy_until) = (:returning, @flight.ends)
}

fn Warbler.inspect_clutch(edit self, now: F64) {
  @has_doubts = false
  @inspect(now, ledger.seats_in(@nest)[0])
}

fn Warbler.inspect(edit self, now: F64, seat: Seat) {
  proved require ledger.nest_of(seat) == @nest

  @flight.head_for(Posture.facing(perch(@nest).at, land.seat_at(seat)), speed, now)
  (@errand, @busy_until) = (:inspecting(seat), now + seconds_per_egg)
}

fn Warbler.decide(edit self, seen: Glimpse, seat: Seat, edit rng: Rng) -> Deed? {
  proved require ledger.nest_of(seat) == @nest

  place = seat % ledger.clutch_size
  if not seen.is_hatching and seen.clutch[place] is some(egg) and not @mind.accepts(egg) {
    water = land.open_water(@nest, F32(random_between(edit rng, 0, tau)))
    outward = flight.angle_of(water - land.nest_at(@nest))
    over_water = Posture { at: water - direction(outward) * beak_reach, angle: outward, lift: 1 }
    @flight.head_for(over_water, speed / 2, seen.now)
    (@errand, @busy_until) = (:discarding, @flight.ends)
    return :reject(seat)
  }

  if place + 1 < ledger.clutch_size {
    @inspect(seen.now, seat + 1)
  } else {
    @flight.head_for(perch(@nest), speed, seen.now)
    (@errand, @busy_until) = (:guarding, seen.now + random_between(edit rng, 2, 11))
  }

  none
}

// How far in front of her she carries an egg.
pub const beak_reach: F32 = 5.2

fn Warbler.let_go(edit self, now: F64) -> Deed {
  at = @flight.to.ahead(beak_reach)
  @come_home(now)
  :drop(at)
}
