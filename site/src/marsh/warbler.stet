// A reed warbler, the host of one nest.
import ../rules/ledger { NestId }
import ../rules/look { Look }
import ../rules/mind { Mind }
import ./commons { Commons }
import ./heredity

pub type Warbler {
  pub readonly id: Int,
  pub readonly nest: NestId,
  pub readonly genes: Look,
  pub readonly mind: Mind,
  has_clutch: Bool = false,
  busy_until: F64,
}

pub fn Warbler.new(nest: NestId, genes: Look, edit commons: Commons) -> Warbler {
  Warbler {
    id: commons.next_bird_id(),
    nest,
    genes,
    mind: Mind(),
    busy_until: commons.later(0.3, 2),
  }
}

pub fn Warbler.step(edit self, edit commons: Commons) {
  if commons.now() >= @busy_until and not @has_clutch { @lay(edit commons) }
}

// She lays until the nest is full, whoever filled it, and then takes in how it looks.
fn Warbler.lay(edit self, edit commons: Commons) {
  if commons.empty_seat(@nest) is some(seat) {
    commons.ledger.lay(seat, :warbler(@id), heredity.egg(@genes, edit commons.rng))
    @busy_until = commons.later(1, 1.7)
  } else {
    @mind.learn(commons.looks_in(@nest))
    @has_clutch = true
  }
}
