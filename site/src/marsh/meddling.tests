// The whole marsh, watched tick by tick, with a viewer who never leaves it alone.
import random { Rng }
import ../rules/ledger { Egg, Fate, Mother, NestId, Seat }
import ../rules/lineage { Family }
import ../rules/look { Feature, Look }
import ../rules/pattern { Pattern }
import ./commons { tick_seconds }
import ./cuckoo { Cuckoo }
import ./heredity
import ./kin
import ./land
import ./marsh { Marsh, misattribute }
import ./season { Season }

type Move =
  | tick
  | wait(quarter_seconds: u8)
  | swap(Seat, Seat)
  | paint(NestId, Pattern)
  | fly(NestId?)

// The viewer meddles about once a second, and keeps to a few nests so that the moves pile up. The
// paintings are near misses, whose verdicts turn on a host's suspicion.
fn next_move(marsh: Marsh, edit rng: Rng) -> Move {
  nest = NestId(rng.below(6))
  match rng.below(100) {
    0 => :swap(ledger.seats_in(nest)[rng.below(4)], Seat(rng.below(ledger.seat_count)))
    1 | 2 => {
      model = heredity.rough_copy(marsh.warblers[nest].genes, edit rng)
      :paint(nest, Pattern.painted(model.hue, model.depth, Pattern.laid(model, 1).marks()))
    }
    3 => :fly(nest)
    4 => :fly(none)
    else => :tick
  }
}

fn make(move: Move, edit marsh: Marsh) {
  match move {
    :tick => marsh.run_for(tick_seconds)
    :wait(time) => marsh.run_for(F64(time) / 4)
    :swap(from, to) => marsh.swap(from, to, land.seat_at(to))
    :paint(nest, pattern) => _ = marsh.slip_in(nest, pattern)
    :fly(nest) => marsh.fly_decoy(nest.map(land.nest_at), 1)
  }
}

// It starts between two ticks, so that rounding never gives a move two of them.
fn marsh_after(years: Int, seed: Int) -> Marsh {
  var marsh = Marsh(seed)
  marsh.run_for(season.year_seconds * F64(years) + tick_seconds / 2)
  marsh
}

// These may be any moves at all, where `next_move` keeps to a few nests and to near misses.
test "whatever the viewer does, no egg's history is rewritten, and the years go on" (
  seed: u8,
  moves: List<Move>,
) {
  set_time_limit(2m)
  var marsh = Marsh(seed)
  for move in moves[..min(moves.size, 30)] + [:wait(255)] {
    before = marsh.commons.ledger.eggs
    make(move, edit marsh)
    for id, egg in before {
      after = marsh.commons.ledger.eggs[id]
      expect after.mother == egg.mother and after.pattern == egg.pattern
      expect egg.fate is none or after == egg
    }
  }

  expect marsh.shore.size == marsh.commons.ledger.year - 1 >= 1
}

fn thrown_out(marsh: Marsh) -> List<Size> {
  book = marsh.commons.ledger
  book.laid_in(book.year, book.year).filter(id => book.eggs[id].fate == Fate.thrown_out)
}

test "every host does just the same all year, if all the eggs are given other mothers" (seed: u8) {
  set_time_limit(2m)
  stranger: Mother? =
    each(none, some(Mother.warbler(-1)), some(Mother.cuckoo(-1)), some(Mother.viewer))
  var real = marsh_after(seed % 4, seed), rng = random.new(seed)
  var twin = copy real
  while real.commons.season() != :fledging {
    move = next_move(real, edit rng)
    make(move, edit real)

    // The viewer does know which eggs are paintings, and chooses which to take by that.
    if move is :paint(_, _) { twin = copy real } else { make(move, edit twin) }
    misattribute(edit twin, host => stranger else :warbler(host.id))
    expect twin.warblers == real.warblers and thrown_out(twin) == thrown_out(real)
  }

  expect thrown_out(real).size >= 5
}

// Whether something that happened in this move explains the fate that an egg has just met. It goes
// by the birds and the chicks that the viewer sees, and not by what the ledger says of itself.
fn is_explained(egg: Egg, id: Size, move: Move, before: Marsh, after: Marsh) -> Bool {
  nest = ledger.nest_of(egg.seat)
  (host, newcomer) = (after.warblers[nest], after.commons.ledger.egg_at(egg.seat)?.mother)
  was_full = before.commons.looks_in(nest).size == ledger.clutch_size
  is_hatching = after.commons.season() == :hatching
  has_cuckoo_chick = before.chicks.any(chick => chick.is_cuckoo and chick.nest() == nest)
  match egg.fate else panic("it has just ended") {
    :thrown_out if is_hatching =>
      before.are_nests_open() and not before.warblers[nest].mind.accepts(egg.pattern.look)
    :thrown_out => before.warblers[nest].errand == :inspecting(egg.seat)
      and host.errand == :discarding
      and after.commons.carried[nest] == id
      and not host.mind.accepts(egg.pattern.look)
    :eaten => after.commons.news.any(item => item.event is :eaten(eaten, _) and eaten == id)
      and after.cuckoos.any(cuckoo => has_just_laid(cuckoo, nest, before))
    :taken =>
      was_full and move is :paint(chosen, _) and chosen == nest and newcomer == Mother.viewer
    :pushed_out => is_hatching and has_cuckoo_chick
    :hatched => is_hatching
      and not has_cuckoo_chick
      and after.chicks.any(
        chick => chick.egg == id and chick.is_cuckoo == (egg.mother is :cuckoo(_))
      )
  }
}

fn has_just_laid(cuckoo: Cuckoo, nest: NestId, before: Marsh) -> Bool {
  cuckoo.errand == :laying(nest)
    and before.cuckoos.any(earlier => earlier.id == cuckoo.id and earlier.errand == :sneaking(nest))
}

// Whether a new egg's mother was at its nest, and laying.
fn was_laid_by_mother(egg: Egg, move: Move, before: Marsh, after: Marsh) -> Bool {
  nest = ledger.nest_of(egg.seat)
  match egg.mother {
    :warbler(id) => before.warblers[nest].id == id and before.warblers[nest].errand == :laying
    :cuckoo(id) =>
      after.cuckoos.any(cuckoo => cuckoo.id == id and has_just_laid(cuckoo, nest, before))
    :viewer => move == :paint(nest, egg.pattern)
  }
}

fn has_every_fate(marsh: Marsh) -> Bool {
  Fate.all.all(fate => marsh.commons.ledger.eggs.any(egg => egg.fate == fate))
}

type Seed = Int where 0 <= it < 32

test "every egg is laid by its mother, and every fate has its proper cause" (seed: Seed) {
  set_time_limit(2m)
  var marsh = marsh_after(0, seed), rng = random.new(seed)

  // It can take a few years for a cuckoo to get past hosts who are so often frightened.
  while marsh.shore.size < 2 or (marsh.shore.size < 5 and not has_every_fate(marsh)) {
    (before, move) = (copy marsh, next_move(marsh, edit rng))
    make(move, edit marsh)
    for id, egg in marsh.commons.ledger.eggs {
      earlier = before.commons.ledger.eggs.get(id)
      if earlier is none { expect was_laid_by_mother(egg, move, before, marsh) }
      if egg.fate != earlier?.fate { expect is_explained(egg, id, move, before, marsh) }

      // No egg slips past its own host's last look.
      if egg.fate != Fate.thrown_out
          and earlier?.fate is none
          and before.are_nests_open()
          and not marsh.are_nests_open() {
        expect before.warblers[ledger.nest_of(egg.seat)].mind.accepts(egg.pattern.look)
      }
    }
  }

  expect has_every_fate(marsh)
}

test "however the viewer meddles, every forgery and signature can be found on the shore" (
  seed: Seed,
) {
  set_time_limit(2m)
  var marsh = marsh_after(0, seed), rng = random.new(seed)
  while marsh.shore.size < 2 { make(next_move(marsh, edit rng), edit marsh) }
  marsh.run_for(3)

  var signed = Set<(Int, Mother)>()
  for id, egg in marsh.commons.ledger.eggs {
    if egg.year > 2 { continue }
    is_kept = egg.mother is not :warbler(_) or not signed.has((egg.year, egg.mother))
    signed.add((egg.year, egg.mother))
    found = marsh.place_of(id).map(at => marsh.egg_under(at) == id)
    expect found == (if is_kept { some(true) } else { none })
  }
}

test "however the viewer meddles, a nest goes to a chick of its host's latest brood" (seed: Seed) {
  set_time_limit(2m)
  var marsh = marsh_after(0, seed), rng = random.new(seed)

  // For each nest, the mothers of the last warbler chicks that its host was seen to raise.
  var broods = List.filled(ledger.nest_count, List<Mother>()), late_heirs = 0
  while marsh.shore.size < 6 or (marsh.shore.size < 20 and late_heirs == 0) {
    while marsh.commons.season() != :fledging { make(next_move(marsh, edit rng), edit marsh) }
    autumn = copy marsh
    marsh.run_for(Season.fledging.ends - Season.hatching.ends)
    for nest, host in autumn.warblers {
      brood = autumn.chicks
        .filter(chick => chick.nest() == nest and not chick.is_cuckoo)
        .map(chick => autumn.commons.ledger.eggs[chick.egg].mother)
      if not brood.is_empty() { broods[nest] = brood }

      heir = marsh.warblers[nest]
      expect (heir.id != host.id) == (brood.has(:viewer) or host.leaves_after == marsh.shore.size)
      if heir.id == host.id { continue }
      if kin.mother_of(marsh, heir.id) is some(mother) {
        expect broods[nest].has(mother) and (mother == :viewer) == brood.has(:viewer)
        if brood.is_empty() { late_heirs += 1 }
      } else {
        expect broods[nest].is_empty()
      }

      broods[nest].clear()
    }
  }

  expect late_heirs > 0
}

test "however the viewer meddles, no cuckoo lays over 190 from what she last saw" (seed: Seed) {
  set_time_limit(2m)
  var marsh = marsh_after(0, seed), rng = random.new(seed), forgeries = 0

  // By cuckoo and nest. Another cuckoo may lay on the tick of her look, just before it or after.
  var seen = Map<(Int, NestId), List<Look>>()
  while marsh.shore.size < 3 {
    before = copy marsh
    make(next_move(marsh, edit rng), edit marsh)
    for k, cuckoo in before.cuckoos {
      if cuckoo.errand is :surveying(nest) and marsh.cuckoos[k].errand != cuckoo.errand {
        seen[(cuckoo.id, nest)] =
          [before.commons.looks_in(nest), marsh.commons.looks_in(nest)].filter_map(look.average)
      }
    }

    for egg in marsh.commons.ledger.eggs[before.commons.ledger.eggs.size..] {
      :cuckoo(id) = egg.mother else continue
      clutches = seen.get((id, ledger.nest_of(egg.seat))) else panic("she never looked")
      expect clutches.any(clutch => clutch.difference(egg.pattern.look) <= 190)
      forgeries += 1
    }
  }

  expect forgeries >= 5
}

// A number that a change to any egg, or to any bird's luck, would alter.
fn fingerprint(marsh: Marsh) -> Int {
  var hash = 0
  for egg in marsh.commons.ledger.eggs {
    mother = egg.mother.bird().map(id => id + 1) else 0
    parts = [mother, egg.year, egg.seat, egg.fate.map(fate => Int(fate)) else 9]
    for part in parts + Feature.all.map(feature => Int(egg.pattern.look.level(feature))) {
      hash = (hash * 31 + part) % 1_000_000_007
    }
  }

  hash
}

// Only a change to the birds' rules should need new numbers.
test "a seed keeps the history that it has always had, with or without meddling" {
  set_time_limit(2m)
  (seed, left_alone, meddled_with) =
    each((1, 689886003, 363643328), (2, 114118319, 624748212), (7, 515186862, 237766076))
  expect fingerprint(marsh_after(20, seed)) == left_alone

  var marsh = marsh_after(0, seed), rng = random.new(seed)
  while marsh.shore.size < 8 { make(next_move(marsh, edit rng), edit marsh) }
  expect fingerprint(marsh) == meddled_with
}

test "however the viewer meddles, the records name the hosts that each egg really had" (
  seed: Seed,
) {
  set_time_limit(2m)
  var marsh = marsh_after(0, seed), rng = random.new(seed)
  var hosts = List<Int>(), memories = Map<Int, Look?>(), years = Map<Int, List<Int>>()
  loop {
    while marsh.commons.season() != :fledging { make(next_move(marsh, edit rng), edit marsh) }
    for egg in marsh.commons.ledger.eggs[hosts.size..] {
      hosts.push(marsh.warblers[ledger.nest_of(egg.seat)].id)
    }

    for host in marsh.warblers { memories[host.id] = host.mind.memory }
    for id in marsh.warblers.map(host => host.id) + marsh.cuckoos.map(cuckoo => cuckoo.id) {
      years.get_or_insert(id, []).push(marsh.commons.year())
    }

    if marsh.shore.size == 5 { break }
    marsh.run_for(Season.fledging.ends - Season.hatching.ends)
  }

  for id, egg in marsh.commons.ledger.eggs {
    expect kin.host_of(marsh, id) == hosts[id]
    expect kin.oddness_of(marsh, id) == memories[hosts[id]]?.difference(egg.pattern.look)
  }

  expect years.size == marsh.birds.size
  for id, seen in years {
    expect marsh.birds[id].first_year == seen.first() and kin.latest_year(marsh, id) == seen.last()
    expect kin.eggs_of(marsh, id).size
      == marsh.commons.ledger.eggs.count(egg => egg.mother.bird() == id)
  }
}

// Walks up from an egg to the founder, without the families that the marsh has noted.
fn founder_of(egg: Size, marsh: Marsh) -> Family {
  mother = marsh.commons.ledger.eggs[egg].mother.bird() else return :painting(egg)
  founder_of(marsh.birds[mother].egg else return :stranger(mother), marsh)
}

test "however the viewer meddles, a family that has died out gets no bird and no egg" (seed: Seed) {
  set_time_limit(2m)
  var marsh = marsh_after(0, seed), rng = random.new(seed), ended = Set<Family>()
  while marsh.shore.size < 6 {
    (egg_count, bird_count) = (marsh.commons.ledger.eggs.size, marsh.birds.size)
    for _ in 0..200 { make(next_move(marsh, edit rng), edit marsh) }
    for bird in marsh.birds[bird_count..] { expect not ended.has(bird.family) }
    for egg in egg_count..marsh.commons.ledger.eggs.size {
      family = founder_of(egg, marsh)
      expect kin.family_of(marsh, egg) == family and not ended.has(family)
    }

    eggs = marsh.commons.ledger.laid_in(1, marsh.commons.year())
    for family in Set.of(eggs.map(egg => kin.family_of(marsh, egg))) {
      if not ended.has(family) and kin.has_died_out(marsh, family) { ended.add(family) }
    }
  }

  shells = marsh.birds.filter_map(bird => bird.egg)
  expect Set.of(shells).size == shells.size and ended.size >= 20
}

// The ids of the eggs that lay in some seats, and are still in a nest.
fn survivors(seats: [Size?], marsh: Marsh) -> List<Size> {
  seats.filter_map(id => id).filter(id => marsh.commons.ledger.eggs[id].fate is none)
}

// All the seats as they were before a swap, and what was in its own two.
data Snapshot { seats: List<Size?>, moved: List<Size?> }

test "however the viewer meddles, an undo puts every egg that's left where it was before the swap" (
  seed: Seed,
) {
  set_time_limit(2m)
  var marsh = marsh_after(0, seed), rng = random.new(seed)
  var snapshots = List<Snapshot>(), undos = 0, bereaved = 0
  while marsh.shore.size < 3 {
    // More swaps than the usual viewer's, among three nests, so that they move the same eggs.
    move: Move = if rng.below(25) == 0 {
      :swap(Seat(rng.below(12)), Seat(rng.below(12)))
    } else {
      next_move(marsh, edit rng)
    }

    if move is :swap(from, to) and from != to {
      seats = marsh.commons.ledger.seats
      snapshots.push(Snapshot { seats, moved: [seats[from], seats[to]] })
    }

    make(move, edit marsh)
    snapshots.retain(was => marsh.are_nests_open() and not survivors(was.moved, marsh).is_empty())
    expect marsh.can_undo_swap() == not snapshots.is_empty()
    if rng.below(30) != 0 { continue }

    before = copy marsh
    marsh.undo_swap()
    was = snapshots.pop() else {
      expect marsh.commons.ledger == before.commons.ledger and marsh.warblers == before.warblers
      continue
    }

    returned = survivors(was.moved, marsh)
    for id in survivors(was.seats, marsh) {
      expect was.seats[marsh.commons.ledger.eggs[id].seat] == id
    }

    // Any other egg only moves to trade places with one of those.
    for id, egg in before.commons.ledger.eggs {
      after = marsh.commons.ledger.eggs[id]
      expect after == Egg { ..egg, seat: after.seat }
      if after.seat != egg.seat and not returned.has(id) {
        expect returned.any(other => marsh.commons.ledger.seats[egg.seat] == other)
      }
    }

    expect marsh.warblers.map(host => host.mind) == before.warblers.map(host => host.mind)
    undos += 1
    if was.moved.count(id => id is not none) > returned.size { bereaved += 1 }
  }

  expect undos >= 20 and bereaved >= 1
}
