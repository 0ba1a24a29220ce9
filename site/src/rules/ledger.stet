// The record of every egg that has ever been laid. Other modules can only change it through these
// methods, so its rules hold whatever the birds or the viewer do.
import ./look { Look }
import ./mind { Mind }
import ./pattern { Pattern }

pub const nest_count = 18
pub const clutch_size = 4
pub const seat_count = nest_count * clutch_size

pub type NestId = Int where 0 <= it < nest_count

// A place for one egg. Each nest has four in a row.
pub type Seat = Int where 0 <= it < seat_count

pub fn nest_of(seat: Seat) -> NestId { seat / clutch_size }

pub fn seats_in(nest: NestId) -> List<Seat> {
  List.filled_by(clutch_size, k => Seat(nest * clutch_size + k))
}

// Birds are numbered in the order that they come to the marsh.
pub type Mother = warbler(Int) | cuckoo(Int) | viewer

// A host throws an egg out, a cuckoo eats one to make room for her own, a cuckoo's chick pushes out
// the rest, and the viewer takes one to make room for a painted egg.
pub type Fate = hatched | thrown_out | eaten | pushed_out | taken

// An egg has no fate while it's in a nest. After that, `seat` is where it last lay.
pub data Egg { mother: Mother, pattern: Pattern, year: Int, seat: Seat, fate: Fate? = none }

// An egg's id is its position in `eggs`, and `seats` has the id of the egg that lies in each.
// `is_hatching` is true from the hosts' last look until the year turns.
pub type Ledger {
  pub readonly eggs: List<Egg>,
  pub readonly seats: List<Size?>,
  pub readonly year: Int,
  pub readonly is_hatching: Bool = false,
} where seats.size == seat_count
  // Every egg either has a fate or lies in exactly one seat, and never both.
  claim every id, egg in @eggs { (egg.fate is none) == (@seats[egg.seat] == id) }
  claim every seat, held in @seats {
    if held is some(id) { id < @eggs.size and @eggs[id].seat == seat }
  }
  // Every egg of an earlier year has a fate.
  claim every egg in @eggs { egg.year == @year or egg.fate is not none }

// No egg is lost, none gets another mother or pattern, and a fate that's recorded is final.
spec fn keeps_history(before: [Egg], after: [Egg]) -> Bool {
  before.size <= after.size and every id, egg in before {
    identical(after[id], Egg { ..egg, seat: after[id].seat, fate: after[id].fate })
      and (egg.fate is none or identical(after[id], egg))
  }
}

pub fn Ledger.new() -> Ledger {
  Ledger { eggs: [], seats: List.filled(seat_count, none), year: 1 }
}

pub fn Ledger.egg_at(self, seat: Seat) -> read Egg? { @eggs[try @seats[seat]] }

pub fn Ledger.look_at(self, seat: Seat) -> Look? { @egg_at(seat)?.pattern.look }

pub fn Ledger.lay(edit self, seat: Seat, mother: Mother, pattern: Pattern) {
  require @seats[seat] is none
  claim identical(@eggs, old @eggs + [Egg { mother, pattern, year: @year, seat }])

  @seats[seat] = @eggs.size
  @eggs.push(Egg { mother, pattern, year: @year, seat })
}

// Exchanges what's in two seats, either of which may be empty.
pub fn Ledger.exchange(edit self, a: Seat, b: Seat) {
  claim @seats[a] == (old @seats)[b] and @seats[b] == (old @seats)[a]
  claim every other in 0..seat_count {
    other == a or other == b or @seats[other] == (old @seats)[other]
  }

  claim keeps_history(old @eggs, @eggs) and @eggs.size == old @eggs.size
  claim every id, egg in old @eggs { @eggs[id].fate == egg.fate }

  (from_a, from_b) = (@seats[a], @seats[b])
  if from_a is some(id) { @eggs[id].seat = b }
  if from_b is some(id) { @eggs[id].seat = a }
  (@seats[a], @seats[b]) = (from_b, from_a)
}

// Has a host look at the egg in a seat, if there is one. This is the only way to throw an egg out,
// and it's too late for that once she has had her last look.
pub fn Ledger.judge(edit self, seat: Seat, mind: Mind) {
  claim keeps_history(old @eggs, @eggs) and @eggs.size == old @eggs.size
  claim every id, egg in old @eggs {
    is_judged = egg.fate is none and egg.seat == seat and not @is_hatching
    is_rejected = is_judged and not mind.accepts(egg.pattern.look)
    @eggs[id].fate == (if is_rejected { some(Fate.thrown_out) } else { egg.fate })
  }

  if @is_hatching { return }
  id = @seats[seat] else return
  if not mind.accepts(@eggs[id].pattern.look) { @record(seat, :thrown_out) }
}

// Each nest's host takes a last look at her whole clutch. She can't wait for each egg's turn to
// hatch, since a cuckoo's turn comes first, and her suspicion would have changed by the others'.
pub fn Ledger.start_hatching(edit self, hosts: [Mind]) {
  require hosts.size == nest_count
  claim @is_hatching
  claim keeps_history(old @eggs, @eggs) and @eggs.size == old @eggs.size
  claim every id, egg in old @eggs {
    is_judged = egg.fate is none and not old @is_hatching
    is_rejected = is_judged and not hosts[nest_of(egg.seat)].accepts(egg.pattern.look)
    @eggs[id].fate == (if is_rejected { some(Fate.thrown_out) } else { egg.fate })
  }

  for seat in 0..seat_count { @judge(seat, hosts[nest_of(seat)]) }
  @is_hatching = true
}

// Records any other end for the egg in a seat, if there is one.
pub fn Ledger.settle(edit self, seat: Seat, fate: Fate) {
  proved require fate != :thrown_out
  claim keeps_history(old @eggs, @eggs) and @eggs.size == old @eggs.size
  claim every id, egg in old @eggs {
    @eggs[id].fate == (if egg.fate is none and egg.seat == seat { some(fate) } else { egg.fate })
  }

  @record(seat, fate)
}

fn Ledger.record(edit self, seat: Seat, fate: Fate) {
  id = @seats[seat] else return
  @eggs[id].fate = fate
  @seats[seat] = none
}

pub fn Ledger.turn_year(edit self) {
  require @seats.all(held => held is none)
  claim @year == old @year + 1 and identical(@eggs, old @eggs)

  @year += 1
  @is_hatching = false
}

// Whoever is named as an egg's mother, the host does the same with it.
pub proof fn the_mother_makes_no_difference(a: Ledger, b: Ledger, seat: Seat, mind: Mind) {
  require a.is_hatching == b.is_hatching
  require a.egg_at(seat) is some(ours)
    and b.egg_at(seat) is some(theirs)
    and ours.pattern.look == theirs.pattern.look
  claim is_kept(a, seat, mind) == is_kept(b, seat, mind)
}

spec fn is_kept(before: Ledger, seat: Seat, mind: Mind) -> Bool {
  var after = before
  after.judge(seat, mind)
  after.seats[seat] is not none
}
