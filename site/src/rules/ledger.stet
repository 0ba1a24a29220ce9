// The record of every egg that has ever been laid. Other modules can only change it through these
// methods, so its rules hold whatever the birds or the viewer do.
import ./look { Look }
import ./mind { Mind }
import ./pattern { Pattern }

pub const nest_count = 18
pub const clutch_size = 4
pub const seat_count = nest_count * clutch_size

pub type NestId = Int where 0 <= it < nest_count

// A place for one egg. Each nest has four in a row.
pub type Seat = Int where 0 <= it < seat_count

pub fn nest_of(seat: Seat) -> NestId { seat / clutch_size }

pub fn seats_in(nest: NestId) -> List<Seat> {
  List.filled_by(clutch_size, k => Seat(nest * clutch_size + k))
}

// Birds are numbered in the order that they come to the marsh.
pub type Mother = warbler(Int) | cuckoo(Int) | viewer

pub fn Mother.bird(self) -> Int? {
  match self {
    :warbler(id) | :cuckoo(id) => id
    :viewer => none
  }
}

// A host throws an egg out, a cuckoo eats one to make room for her own, a cuckoo's chick pushes out
// the rest, and the viewer takes one to make room for a painted egg.
pub type Fate = hatched | thrown_out | eaten | pushed_out | taken

// An egg has no fate while it's in a nest. After that, `seat` is where it last lay.
pub data Egg { mother: Mother, pattern: Pattern, year: Int, seat: Seat, fate: Fate? = none }

// An egg's id is its position in `eggs`, and `seats` has the id of the egg that lies in each.
// `is_hatching` is true from the hosts' last look until the year turns, and `cuckoo_chicks` has
// the id of the cuckoo's egg that has hatched in each nest this year.
pub type Ledger {
  pub readonly eggs: List<Egg>,
  pub readonly seats: List<Size?>,
  pub readonly year: Int,
  pub readonly is_hatching: Bool = false,
  cuckoo_chicks: [Size?; nest_count] = [none; nest_count],
} where seats.size == seat_count
  // Every egg either has a fate or lies in exactly one seat, and never both.
  claim every id, egg in @eggs { (egg.fate is none) == (@seats[egg.seat] == id) }
  claim every seat, held in @seats {
    if held is some(id) { id < @eggs.size and @eggs[id].seat == seat }
  }
  // Every egg of an earlier year has a fate.
  claim every egg in @eggs { egg.year == @year or egg.fate is not none }
  claim every egg in @eggs { egg.year <= @year }
  claim every later, egg in @eggs {
    every earlier in 0..later { @eggs[earlier].year <= egg.year }
  }
  // `cuckoo_chicks` only saves a search, and always agrees with the eggs.
  claim every nest, chick in @cuckoo_chicks {
    if chick is some(id) { id < @eggs.size and is_cuckoo_chick(@eggs[id], nest, @year) }
  }
  claim every egg in @eggs {
    nest = nest_of(egg.seat)
    if is_cuckoo_chick(egg, nest, @year) { @cuckoo_chicks[nest] is not none }
  }
  // These cover any method that's added later, too.
  claim every pub method { keeps_history(old @eggs, @eggs) }
  claim every pub method {
    every id, egg in old @eggs {
      if egg.fate is none and @eggs[id].fate is some(fate) { has_cause(fate, egg, old self, self) }
    }
  }
  // No egg is laid with its fate already decided, and only a host's judgment throws one out.
  claim every pub method {
    every id in old @eggs.size..@eggs.size { @eggs[id].fate is none }
  }
  claim every pub method except [judge, start_hatching] {
    every id, egg in old @eggs { egg.fate is not none or @eggs[id].fate != Fate.thrown_out }
  }

// No egg is lost, none gets another mother or pattern, and a fate that's recorded is final.
pub spec fn keeps_history(before: [Egg], after: [Egg]) -> Bool {
  before.size <= after.size and every id, egg in before {
    identical(after[id], Egg { ..egg, seat: after[id].seat, fate: after[id].fate })
      and (egg.fate is none or identical(after[id], egg))
  }
}

// Whichever eggs have met their fate between these two times, it was this one.
pub spec fn ends_only_as(fate: Fate, before: [Egg], after: [Egg]) -> Bool {
  every id, egg in after { egg.fate == fate or egg.fate == before.get(id)?.fate }
}

// What has to be true around the moment when an egg meets its fate.
spec fn has_cause(fate: Fate, egg: Egg, before: Ledger, after: Ledger) -> Bool {
  nest = nest_of(egg.seat)
  has_cuckoo_chick = any other in before.eggs { is_cuckoo_chick(other, nest, before.year) }
  has_cuckoo_egg = any other in before.eggs {
    other.mother is :cuckoo(_) and other.fate is none and nest_of(other.seat) == nest
  }

  has_made_room = before.is_full(nest) and after.seats[egg.seat] == before.eggs.size
  match fate {
    :thrown_out => not before.is_hatching
    :eaten => has_made_room and after.egg_at(egg.seat)?.mother is :cuckoo(_)
    :taken => has_made_room and after.egg_at(egg.seat)?.mother == Mother.viewer
    :pushed_out => before.is_hatching and has_cuckoo_chick
    :hatched => before.is_hatching
      and not has_cuckoo_chick
      and (egg.mother is :cuckoo(_) or not has_cuckoo_egg)
  }
}

spec fn is_cuckoo_chick(egg: Egg, nest: Int, year: Int) -> Bool {
  egg.mother is :cuckoo(_)
    and egg.fate == Fate.hatched
    and nest_of(egg.seat) == nest
    and egg.year == year
}

pub spec fn Ledger.count_in(self, nest: NestId) -> Int {
  @seats[nest * clutch_size..(nest + 1) * clutch_size].count(held => held is not none)
}

pub spec fn Ledger.is_full(self, nest: NestId) -> Bool {
  every seat in nest * clutch_size..(nest + 1) * clutch_size { @seats[seat] is not none }
}

// Nobody lays once hatching starts. A warbler only lays in an empty seat, and so do the others if
// the nest has one.
pub spec fn Ledger.may_lay(self, seat: Seat, mother: Mother) -> Bool {
  makes_room = mother is not :warbler(_) and @is_full(nest_of(seat))
  not @is_hatching and (@seats[seat] is none or makes_room)
}

pub fn Ledger.new() -> Ledger {
  Ledger { eggs: [], seats: List.filled(seat_count, none), year: 1 }
}

pub fn Ledger.egg_at(self, seat: Seat) -> read Egg? { @eggs[try @seats[seat]] }

pub fn Ledger.look_at(self, seat: Seat) -> Look? { @egg_at(seat)?.pattern.look }

// The ids of the eggs of a span of years. Only those are looked at, however old the marsh.
pub fn Ledger.laid_in(self, first_year: Int, last_year: Int) -> List<Size> {
  claim every id in result {
    id < @eggs.size and first_year <= @eggs[id].year <= last_year
  }

  claim every id, egg in @eggs {
    if first_year <= egg.year <= last_year { result.has(id) }
  }

  first = @eggs.partition_point(egg => egg.year < first_year)
  count = @eggs[first..].partition_point(egg => egg.year <= last_year)
  ids: List<Size> = List.filled_by(count, k => first + k)
  prove every id in first..first + count { ids[id - first] == id }
  ids
}

// A host's signature is the first egg that she lays in a year.
pub fn Ledger.signature_of(self, host: Int, year: Int) -> Size? {
  @laid_in(year, year).first_where(id => @eggs[id].mother == :warbler(host))
}

// A year's eggs that no warbler laid, and that lie or last lay in this nest.
pub fn Ledger.forgeries_in(self, nest: NestId, year: Int) -> List<Size> {
  @laid_in(year, year)
    .filter(id => @eggs[id].mother is not :warbler(_) and nest_of(@eggs[id].seat) == nest)
}

// If the seat has an egg already, a cuckoo eats it, and the viewer takes it.
pub fn Ledger.lay(edit self, seat: Seat, mother: Mother, pattern: Pattern) {
  proved require @may_lay(seat, mother)
  claim @eggs.size == old @eggs.size + 1
  claim identical(@eggs[old @eggs.size], Egg { mother, pattern, year: @year, seat })
  claim every id, egg in old @eggs { (old @seats)[seat] == id or identical(@eggs[id], egg) }

  @record(seat, if mother == :viewer { :taken } else { :eaten })
  @seats[seat] = @eggs.size
  @eggs.push(Egg { mother, pattern, year: @year, seat })
}

// Exchanges what's in two seats, either of which may be empty.
pub fn Ledger.exchange(edit self, a: Seat, b: Seat) {
  proved require not @is_hatching
  claim @seats[a] == (old @seats)[b] and @seats[b] == (old @seats)[a]
  claim every other in 0..seat_count {
    other == a or other == b or @seats[other] == (old @seats)[other]
  }

  claim keeps_history(old @eggs, @eggs) and @eggs.size == old @eggs.size
  claim every id, egg in old @eggs { @eggs[id].fate == egg.fate }

  (from_a, from_b) = (@seats[a], @seats[b])
  if from_a is some(id) { @eggs[id].seat = b }
  if from_b is some(id) { @eggs[id].seat = a }
  (@seats[a], @seats[b]) = (from_b, from_a)
}

// Has a host look at the egg in a seat, if there is one. This is the only way to throw an egg out,
// and it's too late for that once she has had her last look.
pub fn Ledger.judge(edit self, seat: Seat, mind: Mind) {
  claim keeps_history(old @eggs, @eggs) and @eggs.size == old @eggs.size
  claim every id, egg in old @eggs {
    is_judged = egg.fate is none and egg.seat == seat and not @is_hatching
    is_rejected = is_judged and not mind.accepts(egg.pattern.look)
    @eggs[id].fate == (if is_rejected { some(Fate.thrown_out) } else { egg.fate })
  }

  if @is_hatching { return }
  id = @seats[seat] else return
  if not mind.accepts(@eggs[id].pattern.look) { @record(seat, :thrown_out) }
}

// Each nest's host takes a last look at her whole clutch. She can't wait for each egg's turn to
// hatch, since a cuckoo's turn comes first, and her suspicion would have changed by the others'.
pub fn Ledger.start_hatching(edit self, hosts: [Mind]) {
  proved require hosts.size == nest_count
  claim @is_hatching
  claim keeps_history(old @eggs, @eggs) and @eggs.size == old @eggs.size
  claim every id, egg in old @eggs {
    is_judged = egg.fate is none and not old @is_hatching
    is_rejected = is_judged and not hosts[nest_of(egg.seat)].accepts(egg.pattern.look)
    @eggs[id].fate == (if is_rejected { some(Fate.thrown_out) } else { egg.fate })
  }

  for seat in 0..seat_count {
    // Only the eggs in the seats before this one have had their look.
    invariant every id, egg in old @eggs {
      is_judged = egg.fate is none and not old @is_hatching and egg.seat < seat
      is_rejected = is_judged and not hosts[nest_of(egg.seat)].accepts(egg.pattern.look)
      @eggs[id].fate == (if is_rejected { some(Fate.thrown_out) } else { egg.fate })
    }

    @judge(seat, hosts[nest_of(seat)])
  }

  @is_hatching = true
}

// Ends one of a nest's eggs, and returns its id. A cuckoo's is always first to hatch, and its chick
// pushes out the rest.
pub fn Ledger.hatch_next(edit self, nest: NestId) -> Size? {
  proved require @is_hatching
  claim @eggs.size == old @eggs.size
  claim every other: NestId {
    @count_in(other) == max((old self).count_in(other) - (if other == nest { 1 } else { 0 }), 0)
  }

  claim every id, egg in old @eggs {
    is_in_nest = egg.fate is none and nest_of(egg.seat) == nest
    if result == id {
      is_in_nest and @eggs[id].fate is some(:hatched | :pushed_out)
    } else {
      identical(@eggs[id], egg) and not (is_in_nest and result is none)
    }
  }

  id = try @next_to_hatch(nest)
  @record(@eggs[id].seat, if @cuckoo_chicks[nest] is none { :hatched } else { :pushed_out })
  id
}

fn Ledger.next_to_hatch(self, nest: NestId) -> Size? {
  clutch = seats_in(nest).filter_map(seat => @seats[seat])
  clutch.filter(id => @eggs[id].mother is :cuckoo(_)).min() else clutch.min()
}

fn Ledger.record(edit self, seat: Seat, fate: Fate) {
  id = @seats[seat] else return
  @eggs[id].fate = fate
  @seats[seat] = none
  if fate == :hatched and @eggs[id].mother is :cuckoo(_) { @cuckoo_chicks[nest_of(seat)] = id }
}

pub fn Ledger.turn_year(edit self) {
  proved require @seats.all(held => held is none)
  claim @year == old @year + 1 and identical(@eggs, old @eggs)

  @year += 1
  (@is_hatching, @cuckoo_chicks) = (false, [none; nest_count])
}
