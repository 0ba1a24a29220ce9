import ../rules/ledger { Fate, Mother }
import ../rules/look { Level }
import ../rules/pattern { Pattern }

// The fates of a nest of eggs, each with a mother and a color, whose host remembers a color of 50.
fn hatch(eggs: [(Mother, Level)]) -> List<Fate?> {
  var commons = Commons(1), chicks = List<Chick>(), host = Mind()
  host.learn([Pattern.painted(50, 50, []).look])
  for seat, (mother, hue) in eggs {
    commons.lay(Seat(seat), mother, Pattern.painted(hue, 50, []))
  }

  start_hatching(edit commons, List.filled(ledger.nest_count, host))
  for _ in 0..ledger.clutch_size { hatch_next(edit chicks, edit commons, 0) }
  expect chicks.size == commons.ledger.eggs.count(egg => egg.fate == Fate.hatched)
  commons.ledger.eggs.map(egg => egg.fate)
}

test "without a cuckoo, every egg that the host accepts hatches" {
  expect hatch([(:warbler(1), 50), (:viewer, 55), (:warbler(1), 0)])
    == [some(Fate.hatched), some(Fate.hatched), some(Fate.thrown_out)]
}

test "the oldest cuckoo's chick pushes out everything else, even another cuckoo's egg" {
  expect hatch([(:warbler(1), 50), (:cuckoo(2), 55), (:cuckoo(3), 50), (:viewer, 50)])
    == [some(Fate.pushed_out), some(Fate.hatched), some(Fate.pushed_out), some(Fate.pushed_out)]
}

test "a host who spots the forgery at the last moment saves her brood" {
  expect hatch([(:warbler(1), 50), (:cuckoo(2), 100)])
    == [some(Fate.hatched), some(Fate.thrown_out)]
}
