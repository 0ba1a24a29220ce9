// Hatching. A cuckoo's chick is always first out of its shell, and heaves the other eggs overboard.
import math { tau }
import ../rules/ledger { Fate, NestId, Seat }
import ../rules/mind { Mind }
import ./commons { Commons }
import ./land

const ticks_between_eggs = 24

// `egg` is the id of the one that it came out of.
pub data Chick { egg: Size, seat: Seat, is_cuckoo: Bool, hatched: F64 }

pub fn Chick.nest(self) -> NestId { ledger.nest_of(@seat) }

// The hosts take their last look, and tip whatever they reject over the side.
pub fn start_hatching(edit commons: Commons, hosts: [Mind]) {
  before = copy commons.ledger.seats
  commons.ledger.start_hatching(hosts)
  for seat in 0..ledger.seat_count {
    if before[seat] is some(egg) and commons.ledger.seats[seat] is none {
      commons.report(ledger.nest_of(seat), :rejected(egg))
      tip_overboard(edit commons, seat, egg)
    }
  }
}

// Each nest takes its turn, so that they don't all hatch together.
pub fn is_due(commons: Commons, nest: NestId) -> Bool {
  commons.ledger.is_hatching and (commons.ticks + nest * 7) % ticks_between_eggs == 0
}

// Deals with one of a nest's eggs.
pub fn hatch_next(edit chicks: List<Chick>, edit commons: Commons, nest: NestId) {
  id = commons.ledger.hatch_next(nest) else return
  egg = commons.ledger.eggs[id]
  if egg.fate == Fate.hatched {
    is_cuckoo = egg.mother is :cuckoo(_)
    chicks.push(Chick { egg: id, seat: egg.seat, is_cuckoo, hatched: commons.now() })
  } else {
    tip_overboard(edit commons, egg.seat, id)
  }
}

fn tip_overboard(edit commons: Commons, seat: Seat, egg: Size) {
  nest = ledger.nest_of(seat)
  water = land.open_water(nest, land.seat_angle(seat) - tau / 24)
  commons.report(nest, :fell(egg, land.seat_at(seat), water))
}
