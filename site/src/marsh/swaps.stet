// The viewer trades one egg for another. undoing.stet takes a swap back.
part of marsh

// Two seats that the viewer has exchanged, and the ids of the one or two eggs that moved.
pub data Swap { from: Seat, to: Seat, eggs: List<Size> }

// Moves the egg in one seat to another, and any egg that's there takes its place. The first is let
// go at `dropped_at`.
pub fn Marsh.swap(edit self, from: Seat, to: Seat, dropped_at: Vec2) {
  claim if (old self).are_nests_open() {
    @commons.ledger.seats[to] == (old @commons.ledger.seats)[from]
      and @commons.ledger.seats[from] == (old @commons.ledger.seats)[to]
  }

  claim every other, held in old @commons.ledger.seats {
    other == from or other == to or @commons.ledger.seats[other] == held
  }

  claim every id, egg in old @commons.ledger.eggs { @commons.ledger.eggs[id].fate == egg.fate }
  claim every nest, host in old @warblers { @warblers[nest].mind == host.mind }

  // An egg that's put down where it was leaves nothing to undo. Any other is noted, with the one
  // that it trades places with.
  spec seats = old @commons.ledger.seats
  claim if from == to { identical(@swaps, old @swaps) }
  claim if (old self).are_nests_open() and from != to and seats[from] is not none {
    @swaps.get(old @swaps.size) is some(made)
      and (made.from, made.to) == (from, to)
      and every id: Size { made.eggs.has(id) == (seats[from] == id or seats[to] == id) }
  }

  if not @are_nests_open() { return }
  eggs = [from, to].filter_map(seat => @commons.ledger.seats[seat])
  if from != to and not eggs.is_empty() { @swaps.push(Swap { from, to, eggs }) }
  @trade_places(from, to, dropped_at)
}

fn Marsh.trade_places(edit self, from: Seat, to: Seat, dropped_at: Vec2) {
  proved require @are_nests_open()

  @commons.ledger.exchange(from, to)
  @settle_into(to, dropped_at)
  if from != to { @settle_into(from, land.seat_at(to)) }
}

fn Marsh.settle_into(edit self, seat: Seat, from: Vec2) {
  egg = @commons.ledger.seats[seat] else return
  @commons.report(ledger.nest_of(seat), :moved(egg, from))
  @warblers[ledger.nest_of(seat)].disturb()
}
