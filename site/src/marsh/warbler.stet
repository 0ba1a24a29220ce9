// A reed warbler, the host of one nest.
import math { tau }
import shading { direction, random }
import ../rules/ledger { NestId }
import ../rules/look { Look }
import ../rules/mind { Mind }
import ./commons { Commons }
import ./flight { Flight, Posture }
import ./heredity
import ./land

const speed = 22.0

pub type Errand = laying | guarding | foraging

// She keeps at her errand until `busy_until`, and then chooses the next.
pub type Warbler {
  pub readonly id: Int,
  pub readonly nest: NestId,
  pub readonly genes: Look,
  pub readonly mind: Mind,
  pub readonly flight: Flight,
  pub readonly errand: Errand = :laying,
  busy_until: F64,
}

pub fn Warbler.new(nest: NestId, genes: Look, edit commons: Commons) -> Warbler {
  Warbler {
    id: commons.next_bird_id(),
    nest,
    genes,
    mind: Mind(),
    flight: Flight.still(perch(nest)),
    busy_until: commons.later(0.3, 2),
  }
}

// She stands on the rim at one side, where she hides neither her eggs nor her neighbors'.
pub fn perch(nest: NestId) -> Posture {
  side = direction(tau / 2 + random(nest + 11) * 1.1 - 0.55)
  Posture.facing(land.nest_at(nest) + side * 8.3, land.nest_at(nest))
}

pub fn Warbler.step(edit self, edit commons: Commons) {
  if commons.now() < @busy_until { return }
  match @errand {
    :laying => @lay(edit commons)
    :guarding => if commons.season() == :prowling { @forage(edit commons) }
    :foraging => @come_home(edit commons)
  }
}

// She lays until the nest is full, whoever filled it, and then takes in how it looks.
fn Warbler.lay(edit self, edit commons: Commons) {
  if commons.empty_seat(@nest) is some(seat) {
    commons.ledger.lay(seat, :warbler(@id), heredity.egg(@genes, edit commons.rng))
    @busy_until = commons.later(1, 1.7)
  } else {
    @mind.learn(commons.looks_in(@nest))
    @guard(edit commons)
  }
}

fn Warbler.guard(edit self, edit commons: Commons) {
  (@errand, @busy_until) = (:guarding, commons.later(1.5, 12))
}

// She hunts insects in the nearer of the reed beds and the shallows, out of sight of her nest.
fn Warbler.forage(edit self, edit commons: Commons) {
  at = land.feeding_place(@nest, F32(commons.between(-1, 1)), F32(commons.between(0, 1)))
  @flight.head_for(Posture { at, angle: F32(commons.between(0, tau)) }, speed, commons.now())
  (@errand, @busy_until) = (:foraging, @flight.ends + commons.between(0.8, 2))
}

fn Warbler.come_home(edit self, edit commons: Commons) {
  @flight.head_for(perch(@nest), speed, commons.now())
  (@errand, @busy_until) = (:guarding, @flight.ends + commons.between(5, 12))
}
