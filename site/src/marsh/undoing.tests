fn with_full_nests() -> Marsh {
  var marsh = without_cuckoos(1)
  marsh.run_for(Season.laying.ends)
  marsh
}

fn drag(edit marsh: Marsh, from: Seat, to: Seat) { marsh.swap(from, to, land.seat_at(to)) }

test "any run of swaps, and then as many undos, leaves every egg where it began" (
  swaps: List<(Seat, Seat)>,
) {
  var marsh = Marsh(1)
  marsh.run_for(each(3.5, 10.0))
  began = copy marsh.commons.ledger
  for (from, to) in swaps { drag(edit marsh, from, to) }
  for _ in swaps { marsh.undo_swap() }
  expect marsh.commons.ledger == began and not marsh.can_undo_swap()
}

test "a year keeps every swap, however many there are" {
  var marsh = with_full_nests()
  began = copy marsh.commons.ledger
  for k in 0..5000 { drag(edit marsh, Seat(k % 72), Seat((k + 1 + k % 71) % 72)) }
  for _ in 0..4999 { marsh.undo_swap() }
  expect marsh.commons.ledger != began
  marsh.undo_swap()
  expect marsh.commons.ledger == began and not marsh.can_undo_swap()
}

test "an undo brings back no egg that has gone, and passes over a swap that has none left" {
  var marsh = with_full_nests()
  began = copy marsh.commons.ledger.seats
  drag(edit marsh, 0, 4)
  drag(edit marsh, 8, 12)
  for seat in [4, 8, 12] { ledger.rob(edit marsh.commons.ledger, Seat(seat)) }
  painted = marsh.slip_in(2, Pattern.painted(50, 50, []))
  marsh.undo_swap()
  expect [0, 4, 8, 12].map(seat => marsh.commons.ledger.seats[seat])
    == [none, began[4], painted, none]
  expect not marsh.can_undo_swap()
}

test "slipping in a painted egg is nothing to undo, but swapping it is" {
  var marsh = with_full_nests()
  painted = marsh.slip_in(0, Pattern.painted(50, 50, []))
  expect not marsh.can_undo_swap()
  drag(edit marsh, 0, 4)
  marsh.undo_swap()
  expect marsh.commons.ledger.seats[0] == painted and not marsh.can_undo_swap()
}

test "an undo has both hosts look over their clutches again, just as a swap back would" {
  var marsh = with_full_nests()
  drag(edit marsh, 0, 1)
  drag(edit marsh, 4, 5)
  marsh.run_for(6)
  left_alone = copy marsh
  var swapped_back = copy marsh
  for (from, to) in [(5, 4), (1, 0)] {
    marsh.undo_swap()
    swapped_back.swap(Seat(from), Seat(to), land.seat_at(Seat(from)))
  }

  expect marsh.warblers == swapped_back.warblers
  expect marsh.commons.news == swapped_back.commons.news
  expect marsh.warblers[0] != left_alone.warblers[0] and marsh.warblers[1] != left_alone.warblers[1]
}
