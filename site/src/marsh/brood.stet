// Hatching. A cuckoo's chick is always first out of its shell, and heaves the other eggs overboard.
import math { tau }
import ../rules/ledger { Egg, Fate, NestId, Seat }
import ../rules/mind { Mind }
import ./commons { Commons }
import ./land

const ticks_between_eggs = 24

// `egg` is the id of the one that it came out of.
pub data Chick { egg: Size, seat: Seat, is_cuckoo: Bool, hatched: F64 }

pub fn Chick.nest(self) -> NestId { ledger.nest_of(@seat) }

pub spec fn have_hatched(chicks: [Chick], eggs: [Egg]) -> Bool {
  every chick in chicks {
    chick.egg < eggs.size and eggs[chick.egg].fate == Fate.hatched
  }
}

// The hosts take their last look, and tip whatever they reject over the side.
pub fn start_hatching(edit commons: Commons, hosts: [Mind]) {
  proved require hosts.size == ledger.nest_count
  claim ledger.keeps_history(old commons.ledger.eggs, commons.ledger.eggs)

  before = copy commons.ledger.seats
  commons.ledger.start_hatching(hosts)
  for seat in 0..ledger.seat_count {
    if before[seat] is some(egg) and commons.ledger.seats[seat] is none {
      commons.report(ledger.nest_of(seat), :rejected(egg))
      tip_overboard(edit commons, seat, egg)
    }
  }
}

// Each nest takes its turn, so that they don't all hatch together.
fn ticks_since_turn(commons: Commons, nest: NestId) -> Int {
  (commons.ticks + nest * 7) % ticks_between_eggs
}

// Counts this year's turns, and this tick's too if it has one.
spec fn turns_so_far(commons: Commons, nest: NestId) -> Int {
  (commons.ticks_of_hatching() - ticks_since_turn(commons, nest) + ticks_between_eggs)
    / ticks_between_eggs
}

// Each turn has taken an egg from its nest, which is why they're all empty before the year ends.
pub spec fn is_on_time(commons: Commons) -> Bool {
  every nest: NestId {
    commons.ledger.count_in(nest) <= max(ledger.clutch_size - turns_so_far(commons, nest), 0)
  }
}

pub fn take_turns(edit chicks: List<Chick>, edit commons: Commons) {
  proved require commons.ledger.is_hatching and have_hatched(chicks, commons.ledger.eggs)
  claim have_hatched(chicks, commons.ledger.eggs)
  claim ledger.keeps_history(old commons.ledger.eggs, commons.ledger.eggs)
  claim have_had_turns(ledger.nest_count, old commons, commons)

  for nest in 0..ledger.nest_count {
    // The nests from this one on are still as they were.
    invariant have_had_turns(nest, old commons, commons)

    if ticks_since_turn(commons, nest) == 0 { hatch_next(edit chicks, edit commons, nest) }
  }
}

// Of the first `count` nests, each whose turn it was has one egg fewer.
spec fn have_had_turns(count: Int, before: Commons, after: Commons) -> Bool {
  every nest: NestId {
    turns = if nest < count and ticks_since_turn(before, nest) == 0 { 1 } else { 0 }
    after.ledger.count_in(nest) == max(before.ledger.count_in(nest) - turns, 0)
  }
}

// Deals with one of a nest's eggs.
pub fn hatch_next(edit chicks: List<Chick>, edit commons: Commons, nest: NestId) {
  proved require commons.ledger.is_hatching

  id = commons.ledger.hatch_next(nest) else return
  egg = commons.ledger.eggs[id]
  if egg.fate == Fate.hatched {
    is_cuckoo = egg.mother is :cuckoo(_)
    chicks.push(Chick { egg: id, seat: egg.seat, is_cuckoo, hatched: commons.now() })
  } else {
    tip_overboard(edit commons, egg.seat, id)
  }
}

fn tip_overboard(edit commons: Commons, seat: Seat, egg: Size) {
  nest = ledger.nest_of(seat)
  water = land.open_water(nest, land.seat_angle(seat) - tau / 24)
  commons.report(nest, :fell(egg, land.seat_at(seat), water))
}
