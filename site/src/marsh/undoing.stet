// The viewer takes back swaps, the latest first.
part of marsh

pub fn Marsh.can_undo_swap(self) -> Bool {
  claim result == (@are_nests_open() and any made in @swaps { @has_egg_left(made) })

  @swap_to_undo() is not none
}

spec fn Marsh.has_egg_left(self, made: Swap) -> Bool {
  any id in made.eggs {
    @commons.ledger.eggs.get(id) is some(egg) and egg.fate is none
  }
}

// Exchanges a swap's two seats again. The later swaps have been undone, so each seat has the egg
// that this one put there, unless that has met its fate, or else one that has been laid since.
pub fn Marsh.undo_swap(edit self) {
  spec is_undone = (old self).are_nests_open()
    and any made in old @swaps { (old self).has_egg_left(made) }
  claim if not is_undone { identical(self, old self) }

  // It's the latest swap that has an egg left, and those before it are still there to undo.
  claim if is_undone {
    @swaps.size < old @swaps.size
      and identical(@swaps[..], (old @swaps)[..@swaps.size])
      and every k, made in old @swaps {
        k < @swaps.size or (old self).has_egg_left(made) == (k == @swaps.size)
      }
  }

  claim if is_undone and (old @swaps).get(@swaps.size) is some(made) {
    every seat, held in old @commons.ledger.seats {
      next = if seat == made.from { made.to } else if seat == made.to { made.from } else { seat }
      @commons.ledger.seats[next] == held
    }
  }

  // No egg is made, ended or brought back, and no host's memory or suspicion changes.
  claim @commons.ledger.eggs.size == old @commons.ledger.eggs.size
  claim every id, egg in old @commons.ledger.eggs { @commons.ledger.eggs[id].fate == egg.fate }
  claim every nest, host in old @warblers { @warblers[nest].mind == host.mind }

  latest = @swap_to_undo() else return
  (from, to) = (@swaps[latest].from, @swaps[latest].to)
  @swaps.truncate(latest)
  @trade_places(to, from, land.seat_at(to))
}

// A position in `swaps`. One whose eggs have all met their fates has nothing left to put back.
fn Marsh.swap_to_undo(self) -> Size? {
  if not @are_nests_open() { return none }
  @swaps.find_last_where(made => made.eggs.any(id => @commons.ledger.eggs[id].fate is none))
}

// While the marsh stands still, any run of swaps and then as many undos leaves every egg where it
// began. Each swap takes an egg to another seat. Nothing calls this, since it's only here to be
// proved.
pub fn swaps_come_undone(edit marsh: Marsh, moves: [(Seat, Seat, Vec2, F64)]) -> ProofOnly<Bool> {
  proved require marsh.are_nests_open()
  claim marsh.commons.ledger.seats == old marsh.commons.ledger.seats
  claim marsh.are_nests_open() and identical(marsh.swaps, old marsh.swaps)
  claim every id, egg in old marsh.commons.ledger.eggs {
    marsh.commons.ledger.eggs[id].fate == egg.fate
  }

  (from, to, dropped_at, seconds) = moves.first() else return proof_only(true)
  is_swap = from != to and marsh.commons.ledger.seats[from] is not none
  if is_swap { marsh.swap(from, to, dropped_at) }
  marsh.stand_still(seconds)
  _ = swaps_come_undone(edit marsh, moves[1..])
  if is_swap {
    prove marsh.swaps.size == old marsh.swaps.size + 1
    spec latest = marsh.swaps[old marsh.swaps.size]
    prove latest.from == from and latest.to == to
    prove (old marsh.commons.ledger.seats)[from] is some(id)
      and latest.eggs.has(id)
      and marsh.commons.ledger.eggs[id].fate is none
    prove marsh.has_egg_left(latest)
    marsh.undo_swap()
    prove marsh.swaps.size == old marsh.swaps.size
    prove every seat, held in old marsh.commons.ledger.seats {
      marsh.commons.ledger.seats[seat] == held
    }
  }

  proof_only(true)
}
