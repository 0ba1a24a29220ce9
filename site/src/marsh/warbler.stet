// A reed warbler, the host of one nest.
import math { tau }
import shading { Vec2, direction, random, vec2 }
import ../rules/ledger { Mother, NestId, Seat }
import ../rules/look { Look }
import ../rules/mind { Mind }
import ./commons { Commons }
import ./flight { Flight, Posture }
import ./heredity
import ./land
import ./season { Season }

const speed = 22.0
const seconds_per_egg = 0.45
const longest_trip_seconds = 8.0
const ticks_to_calm = 12

// How far she can see a cuckoo, and how long it takes before another sight of one adds to her fear.
pub const sight: F32 = 12.5
const seconds_between_frights = 2.5

pub type Errand =
  | laying
  | guarding
  | foraging
  | returning
  | inspecting(Seat)
  | discarding(egg: Size)

// `mother` is none for a stranger to the marsh. She keeps at her errand until `busy_until`, and
// then chooses the next. `has_doubts` says that she'll look over her eggs as soon as she can.
pub type Warbler {
  pub readonly id: Int,
  pub readonly nest: NestId,
  pub readonly genes: Look,
  pub readonly mother: Mother?,
  pub readonly first_year: Int,
  pub readonly last_year: Int,
  pub readonly mind: Mind,
  pub readonly flight: Flight,
  pub readonly errand: Errand = :laying,
  busy_until: F64,
  frightened_until: F64 = 0,
  has_doubts: Bool = false,
}

// She flies in from the reeds, and will nest for two or three years.
pub fn Warbler.new(nest: NestId, genes: Look, mother: Mother?, edit commons: Commons) -> Warbler {
  var flight = Flight.still(far_from(nest))
  flight.head_for(perch(nest), commons.between(34, 44), commons.now())
  Warbler {
    id: commons.next_bird_id(),
    nest,
    genes,
    mother,
    first_year: commons.ledger.year,
    last_year: commons.ledger.year + commons.rng.between(1, 2),
    mind: Mind(),
    flight,
    busy_until: flight.ends,
  }
}

fn far_from(nest: NestId) -> Posture {
  Posture { at: vec2(land.column(nest), land.out_of_sight), angle: tau / 4, lift: 1 }
}

pub fn Warbler.start_year(edit self, edit commons: Commons) {
  (@errand, @busy_until) = (:laying, commons.later(0.3, 3))
}

// The way that she leaves the marsh for good.
pub fn Warbler.last_flight(self, now: F64) -> Flight {
  var flight = @flight
  flight.head_for(Posture { ..far_from(@nest), angle: -tau / 4 }, speed * 1.5, now)
  flight
}

// She stands on the rim at one side, where she hides neither her eggs nor her neighbors'.
pub fn perch(nest: NestId) -> Posture {
  side = direction(tau / 2 + random(nest + 11) * 1.1 - 0.55)
  Posture.facing(land.nest_at(nest) + side * 8.3, land.nest_at(nest))
}

// `threats` are the places of everything that's shaped like a cuckoo.
pub fn Warbler.step(edit self, edit commons: Commons, threats: [Vec2]) {
  @keep_watch(edit commons, threats)
  if @errand == :guarding and @has_doubts { @inspect_clutch(commons) }
  if commons.now() < @busy_until { return }
  match @errand {
    :laying => @lay(edit commons)
    :guarding => if has_time_to_feed(commons.now()) { @forage(edit commons) }
    :foraging => @come_home(commons)
    :returning => @inspect_clutch(commons)
    :inspecting(seat) => @decide(edit commons, seat)
    :discarding(egg) => @let_go(edit commons, egg)
  }
}

// The reeds have been stirred, which makes her look. It tells her nothing about any egg.
pub fn Warbler.disturb(edit self) { @has_doubts = true }

// She only worries about a cuckoo that she can see, and that's near her own nest.
fn Warbler.keep_watch(edit self, edit commons: Commons, threats: [Vec2]) {
  if commons.ticks % ticks_to_calm == 0 { @mind.calm_down() }
  if commons.now() < @frightened_until { return }

  (eyes, home) = (@flight.posture(commons.now()).at, land.nest_at(@nest))
  if threats.any(at => (at - home).length() < sight and (at - eyes).length() < sight * 1.6) {
    @mind.see_cuckoo()
    (@has_doubts, @frightened_until) = (true, commons.now() + seconds_between_frights)
    commons.report(@nest, :alarmed)
  }
}

// She lays until the nest is full, whoever filled it, and then takes in how it looks. If it keeps
// being robbed, she gives up in time for the rest to hatch.
fn Warbler.lay(edit self, edit commons: Commons) {
  if commons.season() is :laying | :prowling and commons.empty_seat(@nest) is some(seat) {
    commons.lay(seat, :warbler(@id), heredity.egg(@genes, edit commons.rng))
    @busy_until = commons.later(0.9, 1.5)
  } else {
    @mind.learn(commons.looks_in(@nest))
    @inspect_clutch(commons)
  }
}

// She won't leave until her neighbors have laid, or so late that she could miss the hatching.
fn has_time_to_feed(now: F64) -> Bool {
  Season.laying.ends <= season.clock(now) < Season.sitting.ends - longest_trip_seconds
}

// She hunts insects in the reed bed or the shallows, which leaves her nest open.
fn Warbler.forage(edit self, edit commons: Commons) {
  at = land.feeding_place(@nest, F32(commons.between(-1, 1)), F32(commons.between(0, 1)))
  @flight.head_for(Posture { at, angle: F32(commons.between(0, tau)) }, speed, commons.now())
  (@errand, @busy_until) = (:foraging, @flight.ends + commons.between(0.8, 2))
}

fn Warbler.come_home(edit self, commons: Commons) {
  @flight.head_for(perch(@nest), speed, commons.now())
  (@errand, @busy_until) = (:returning, @flight.ends)
}

fn Warbler.inspect_clutch(edit self, commons: Commons) {
  @has_doubts = false
  @inspect(commons, ledger.seats_in(@nest)[0])
}

fn Warbler.inspect(edit self, commons: Commons, seat: Seat) {
  @flight.head_for(Posture.facing(perch(@nest).at, land.seat_at(seat)), speed, commons.now())
  (@errand, @busy_until) = (:inspecting(seat), commons.now() + seconds_per_egg)
}

fn Warbler.decide(edit self, edit commons: Commons, seat: Seat) {
  if commons.judge(seat, @mind) is some(egg) {
    water = land.open_water(@nest, F32(commons.between(0, tau)))
    outward = flight.angle_of(water - land.nest_at(@nest))
    over_water = Posture { at: water - direction(outward) * beak_reach, angle: outward, lift: 1 }
    @flight.head_for(over_water, speed / 2, commons.now())
    (@errand, @busy_until) = (:discarding(egg), @flight.ends)
  } else if seat != ledger.seats_in(@nest).last() {
    @inspect(commons, seat + 1)
  } else {
    @flight.head_for(perch(@nest), speed, commons.now())
    (@errand, @busy_until) = (:guarding, commons.later(2, 11))
  }
}

// How far in front of her she carries an egg.
pub const beak_reach: F32 = 5.2

fn Warbler.let_go(edit self, edit commons: Commons, egg: Size) {
  at = @flight.to.ahead(beak_reach)
  commons.report(@nest, :fell(egg, at, at))
  @come_home(commons)
}
