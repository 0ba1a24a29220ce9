import ./look { Level, Look }

fn colored(hue: Level) -> Pattern { Pattern.painted(hue, 50, []) }

fn expecting(hue: Level) -> Mind {
  var mind = Mind()
  mind.learn([colored(hue).look])
  mind
}

expect seats_in(2) == [8, 9, 10, 11] and nest_of(8) == 2 and nest_of(11) == 2

test "a host keeps a cuckoo's good forgery, and throws out her own odd egg" {
  var ledger = Ledger()
  ledger.lay(0, :cuckoo(1), colored(88))
  ledger.lay(1, :warbler(2), colored(10))
  for seat in seats_in(0) { ledger.judge(seat, expecting(90)) }
  expect ledger.eggs.map(egg => egg.fate) == [none, some(Fate.thrown_out)]
  expect ledger.seats[..2] == [some(0), none]
}

test "exchanged eggs take their mothers and patterns with them" {
  var ledger = Ledger()
  ledger.lay(0, :warbler(1), colored(10))
  ledger.lay(7, :warbler(2), colored(90))
  ledger.exchange(0, 7)
  ledger.exchange(7, 30)
  expect ledger.egg_at(0) == Egg { mother: :warbler(2), pattern: colored(90), year: 1, seat: 0 }
  expect ledger.egg_at(30) == Egg { mother: :warbler(1), pattern: colored(10), year: 1, seat: 30 }
  expect ledger.egg_at(7) is none
}

test "a seat is used again, and its first egg keeps the fate that it had" {
  var ledger = Ledger()
  ledger.lay(5, :warbler(1), colored(10))
  ledger.settle(5, :eaten)
  ledger.settle(5, :hatched)
  ledger.turn_year()
  ledger.lay(5, :viewer, colored(20))
  ledger.settle(5, :hatched)
  expect ledger.eggs.map(egg => (egg.year, egg.fate))
    == [(1, some(Fate.eaten)), (2, some(Fate.hatched))]
}

// Gives every egg in the nests another mother, as only a test can.
pub fn misattribute(edit ledger: Ledger, mother_for: fn(NestId) -> Mother) {
  for seat in 0..seat_count {
    if ledger.seats[seat] is some(id) { ledger.eggs[id].mother = mother_for(nest_of(seat)) }
  }
}
