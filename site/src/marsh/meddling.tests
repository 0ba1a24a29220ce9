// The whole marsh, watched tick by tick, with a viewer who never leaves it alone.
import random { Rng }
import ../rules/ledger { Fate, Mother, NestId, Seat }
import ../rules/pattern { Pattern }
import ./commons { tick_seconds }
import ./heredity
import ./land
import ./marsh { Marsh, misattribute }
import ./season { Season }

type Move = tick | swap(Seat, Seat) | paint(NestId, Pattern) | fly(NestId?)

// The viewer meddles about once a second, and keeps to a few nests so that the moves pile up. The
// paintings are near misses, whose verdicts turn on a host's suspicion.
fn next_move(marsh: Marsh, edit rng: Rng) -> Move {
  nest = NestId(rng.below(6))
  match rng.below(100) {
    0 => :swap(ledger.seats_in(nest)[rng.below(4)], Seat(rng.below(ledger.seat_count)))
    1 | 2 => {
      model = heredity.rough_copy(marsh.warblers[nest].genes, edit rng)
      :paint(nest, Pattern.painted(model.hue, model.depth, Pattern.laid(model, 1).marks()))
    }
    3 => :fly(nest)
    4 => :fly(none)
    else => :tick
  }
}

fn make(move: Move, edit marsh: Marsh) {
  match move {
    :tick => marsh.run_for(tick_seconds)
    :swap(from, to) => marsh.swap(from, to, land.seat_at(to))
    :paint(nest, pattern) => _ = marsh.slip_in(nest, pattern)
    :fly(nest) => marsh.fly_decoy(nest.map(land.nest_at), 1)
  }
}

// It starts between two ticks, so that rounding never gives a move two of them.
fn marsh_after(years: Int, seed: Int) -> Marsh {
  var marsh = Marsh(seed)
  marsh.run_for(season.year_seconds * F64(years) + tick_seconds / 2)
  marsh
}

fn thrown_out(marsh: Marsh) -> List<Size> {
  marsh.commons.latest_eggs().filter(id => marsh.commons.ledger.eggs[id].fate == Fate.thrown_out)
}

test "every host does just the same all year, if all the eggs are given other mothers" (seed: u8) {
  set_time_limit(2m)
  stranger: Mother? =
    each(none, some(Mother.warbler(-1)), some(Mother.cuckoo(-1)), some(Mother.viewer))
  var real = marsh_after(seed % 4, seed), rng = random.new(seed)
  var twin = copy real
  while real.commons.season() != :fledging {
    move = next_move(real, edit rng)
    make(move, edit real)

    // The viewer does know which eggs are paintings, and chooses which to take by that.
    if move is :paint(_, _) { twin = copy real } else { make(move, edit twin) }
    misattribute(edit twin, host => stranger else :warbler(host.id))
    expect twin.warblers == real.warblers and thrown_out(twin) == thrown_out(real)
  }

  expect thrown_out(real).size >= 5
}
