import ./look { Level, Look }

fn colored(hue: Level) -> Pattern { Pattern.painted(hue, 50, []) }

fn expecting(hue: Level) -> Mind {
  var mind = Mind()
  mind.learn([colored(hue).look])
  mind
}

expect seats_in(2) == [8, 9, 10, 11] and nest_of(8) == 2 and nest_of(11) == 2

test "a host keeps a cuckoo's good forgery, and throws out her own odd egg" {
  var ledger = Ledger()
  ledger.lay(0, :cuckoo(1), colored(88))
  ledger.lay(1, :warbler(2), colored(10))
  for seat in seats_in(0) { ledger.judge(seat, expecting(90)) }
  expect ledger.eggs.map(egg => egg.fate) == [none, some(Fate.thrown_out)]
  expect ledger.seats[..2] == [some(0), none]
}

test "exchanged eggs take their mothers and patterns with them" {
  var ledger = Ledger()
  ledger.lay(0, :warbler(1), colored(10))
  ledger.lay(7, :warbler(2), colored(90))
  ledger.exchange(0, 7)
  ledger.exchange(7, 30)
  expect ledger.egg_at(0) == Egg { mother: :warbler(2), pattern: colored(90), year: 1, seat: 0 }
  expect ledger.egg_at(30) == Egg { mother: :warbler(1), pattern: colored(10), year: 1, seat: 30 }
  expect ledger.egg_at(7) is none
}

fn hatch_all(edit ledger: Ledger) {
  ledger.start_hatching(List.filled(nest_count, Mind()))
  for seat in 0..seat_count { _ = ledger.hatch_next(nest_of(seat)) }
}

test "a seat is used again, and its first egg keeps the fate that it had" {
  var ledger = Ledger()
  for seat in [5, 4, 6, 7] { ledger.lay(Seat(seat), :warbler(1), colored(10)) }
  ledger.lay(5, :cuckoo(2), colored(10))
  ledger.lay(4, :viewer, colored(10))
  hatch_all(edit ledger)
  ledger.turn_year()
  ledger.lay(5, :viewer, colored(20))
  hatch_all(edit ledger)
  expect ledger.eggs.map(egg => egg.year) == [1, 1, 1, 1, 1, 1, 2]
  expect ledger.eggs.filter_map(egg => egg.fate)
    == [Fate.eaten, :taken, :pushed_out, :pushed_out, :hatched, :pushed_out, :hatched]
}

test "a signature goes by who laid it, and a forgery by where it lay, each in its own year" {
  var ledger = Ledger()
  for _ in 0..2 {
    ledger.lay(0, :cuckoo(2), colored(10))
    ledger.lay(4, :warbler(1), colored(10))
    ledger.lay(1, :warbler(1), colored(10))
    ledger.lay(5, :viewer, colored(10))
    ledger.exchange(5, 2)
    hatch_all(edit ledger)
    ledger.turn_year()
  }

  expect [1, 2, 3].map(year => ledger.signature_of(1, year)) == [some(1), some(5), none]
  expect ledger.forgeries_in(0, 1) == [0, 3] and ledger.forgeries_in(0, 2) == [4, 7]
  expect ledger.forgeries_in(1, 1) == [] and ledger.signature_of(2, 1) is none
}

// Takes an egg and leaves nothing in its place, as only a test can.
pub fn rob(edit ledger: Ledger, seat: Seat) { ledger.record(seat, :taken) }

// Gives every egg in the nests another mother, as only a test can.
pub fn misattribute(edit ledger: Ledger, mother_for: fn(NestId) -> Mother) {
  for seat in 0..seat_count {
    if ledger.seats[seat] is some(id) { ledger.eggs[id].mother = mother_for(nest_of(seat)) }
  }
}
