// What all the birds share: the eggs, the time of year, and chance.
import random { Rng }
import ../rules/ledger { Ledger, NestId, Seat }
import ../rules/look { Look }
import ./season { Season }

// The birds think twenty times a second, whatever the screen's rate, so a seed always gives the
// same history.
pub const tick_seconds = 0.05

// `ticks` counts from the start of the first year.
pub data Commons { ledger: Ledger, rng: Rng, ticks: Int = 0, bird_count: Int = 0 }

pub fn Commons.new(seed: Int) -> Commons { Commons { ledger: Ledger(), rng: random.new(seed) } }

pub fn Commons.now(self) -> F64 { F64(@ticks) * tick_seconds }

pub fn Commons.season(self) -> Season { season.at(@now()) }

pub fn Commons.between(edit self, low: F64, high: F64) -> F64 { low + (high - low) * @rng.float() }

// A moment that's between these numbers of seconds from now.
pub fn Commons.later(edit self, soonest: F64, latest: F64) -> F64 {
  @now() + @between(soonest, latest)
}

pub fn Commons.next_bird_id(edit self) -> Int {
  @bird_count += 1
  @bird_count - 1
}

pub fn Commons.empty_seat(self, nest: NestId) -> Seat? {
  ledger.seats_in(nest).first_where(seat => @ledger.seats[seat] is none)
}

// What a bird sees when she looks into a nest.
pub fn Commons.looks_in(self, nest: NestId) -> List<Look> {
  ledger.seats_in(nest).filter_map(seat => @ledger.egg_at(seat)?.pattern.look)
}
