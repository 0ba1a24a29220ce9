// The whole living marsh. It has nothing on the GPU, so it outlasts a lost one.
import shading { Vec2 }
import ../rules/ledger { Egg, Fate, Mother, NestId, Seat }
import ../rules/lineage { Bird, Family }
import ../rules/look { Look }
import ../rules/mind { Mind }
import ../rules/pattern { Pattern }
import ./brood { Chick }
import ./commons { Commons, tick_seconds }
import ./cuckoo { Cuckoo }
import ./decoy { Decoy }
import ./flight { Flight }
import ./heredity
import ./kin
import ./land
import ./nesting
import ./season { Season }
import ./shore { Row }
import ./succession
import ./warbler { Warbler }

pub const cuckoo_count = 4

// What's kept of a host once she has left.
pub data Retired { last_year: Int, mind: Mind }

// Two seats that the viewer has exchanged, and the ids of the one or two eggs that moved.
pub data Swap { from: Seat, to: Seat, eggs: List<Size> }

// There's one warbler for each nest, in the nests' order. `now` is in seconds, and runs smoothly
// between the birds' ticks. `departures` are the flights of the hosts who retired this spring.
// `birds` has every one who has ever come. It's kept out of the commons, where they could read it.
// So are `swaps`, which are those of this year that haven't been undone, with the latest last.
pub type Marsh {
  pub readonly commons: Commons,
  pub readonly warblers: List<Warbler>,
  pub readonly cuckoos: List<Cuckoo>,
  pub readonly birds: List<Bird>,
  pub readonly retired: Map<Int, Retired> = Map(),
  pub readonly chicks: List<Chick> = [],
  pub readonly departures: Map<Int, Flight> = Map(),
  pub readonly shore: List<Row> = [],
  pub readonly decoy: Decoy? = none,
  pub readonly now: F64 = 0,
  swaps: List<Swap> = [],
}
  claim @warblers.size == ledger.nest_count and every nest, host in @warblers { host.nest == nest }
  claim @commons.is_in_step()
  claim if @commons.ledger.is_hatching { brood.is_on_time(@commons) }
  // The birds can edit the commons, so this is what stops one from putting in another ledger.
  claim every method {
    ledger.keeps_history(old @commons.ledger.eggs, @commons.ledger.eggs)
  }
  // Every year that's over has its row on the shore, and no row is ever changed.
  claim @shore.size == @commons.ledger.year - 1 and every k, row in @shore { row.year == k + 1 }
  claim every method {
    every k, row in old @shore { k < @shore.size and identical(@shore[k], row) }
  }
  // Every bird is on record with where she came from, and no record is ever changed.
  claim @birds.size == @commons.bird_count and lineage.is_sound(@birds, @commons.ledger.eggs)
  claim every host in @warblers {
    0 <= host.id < @birds.size
      and @birds[host.id].first_year == host.first_year <= @commons.ledger.year
  }
  claim every place, cuckoo in @cuckoos {
    0 <= cuckoo.id < @birds.size and every other in 0..place { @cuckoos[other].id != cuckoo.id }
  }
  claim every method {
    every id, bird in old @birds { id < @birds.size and identical(@birds[id], bird) }
  }
  // A family that has died out stays so, and never gets another bird or egg.
  claim every method {
    every family: Family {
      if kin.is_over(old self, family) {
        kin.is_over(self, family) and kin.has_not_grown(family, old self, self)
      }
    }
  }
  // An egg can't be chosen twice, since the bird whose place it took has gone.
  claim every bird in @birds {
    if bird.egg is some(id) { is_spent(@commons.ledger.eggs[id], @warblers, @cuckoos) }
  }
  claim brood.have_hatched(@chicks, @commons.ledger.eggs)
  claim every made in @swaps {
    every id in made.eggs { id < @commons.ledger.eggs.size }
  }

spec fn is_spent(egg: Egg, hosts: [Warbler], cuckoos: [Cuckoo]) -> Bool {
  if egg.mother is :cuckoo(mother) {
    every cuckoo in cuckoos { cuckoo.id != mother }
  } else {
    egg.year < hosts[ledger.nest_of(egg.seat)].first_year
  }
}

pub fn Marsh.new(seed: Int) -> Marsh {
  var commons = Commons(seed), warblers = List<Warbler>(), cuckoos = List<Cuckoo>()
  var birds = List<Bird>()
  for nest in 0..ledger.nest_count {
    genes = heredity.stranger(warblers.map(host => host.genes), edit commons.rng)
    warblers.push(Warbler(nest, genes, edit commons))
    lineage.enter(edit birds, nest, none, commons.ledger)
  }

  for place in 0..cuckoo_count {
    invariant commons.bird_count == birds.size == ledger.nest_count + place

    cuckoos.push(succession.stray_cuckoo(warblers, edit commons))
    lineage.enter(edit birds, none, none, commons.ledger)
  }

  Marsh { commons, warblers, cuckoos, birds }
}

// A marsh that already has three rows on its shore, and full nests for the cuckoos to find.
pub fn Marsh.under_way(seed: Int) -> Marsh {
  var marsh = Marsh(seed)
  marsh.run_for(season.year_seconds * 3 + Season.laying.ends)
  marsh
}

pub fn Marsh.run_for(edit self, seconds: F64) {
  @now += seconds
  while @commons.now() + tick_seconds <= @now { @tick() }
}

// No time passes for the birds, but an egg that has just been put down still reaches its seat.
pub fn Marsh.stand_still(edit self, seconds: F64) {
  claim identical(self, Marsh {
    ..old self,
    commons: Commons { ..old @commons, news: @commons.news },
  })

  for edit item in @commons.news {
    if item.event is :laid(_) | :moved(_, _) { item.time -= seconds }
  }
}

fn Marsh.tick(edit self) {
  @follow_calendar()
  @move_cuckoos()
  @tend_nests()
}

fn Marsh.move_cuckoos(edit self) {
  for edit cuckoo in @cuckoos { cuckoo.step(edit @commons, @warblers) }
}

fn Marsh.tend_nests(edit self) {
  // With no cuckoo or decoy about, nobody grows more suspicious, whatever is in her nest.
  claim if @decoy is none and every cuckoo in @cuckoos { cuckoo.threat(@commons.now()) is none } {
    every nest, host in old @warblers { @warblers[nest].mind.suspicion <= host.mind.suspicion }
  }

  var threats = @cuckoos.filter_map(cuckoo => cuckoo.threat(@commons.now()))
  if @decoy is some(flying) { threats.push(flying.posture.at) }
  for edit warbler in @warblers { nesting.tend(edit warbler, edit @commons, threats) }
}

fn Marsh.follow_calendar(edit self) {
  // Every egg gets its last look on the same tick, from the host of the nest that it's in.
  claim every id, egg in old @commons.ledger.eggs {
    is_last_look = @commons.ledger.is_hatching and not old @commons.ledger.is_hatching
    host = (old @warblers)[ledger.nest_of(egg.seat)]
    is_rejected = is_last_look and not host.mind.accepts(egg.pattern.look)
    if egg.fate is none {
      (@commons.ledger.eggs[id].fate == Fate.thrown_out) == is_rejected
    }
  }

  @commons.tick()
  if @commons.year() > @commons.ledger.year {
    @shore.push(Row.of(@commons, @warblers))
    @commons.ledger.turn_year()
    @start_year()
  } else if @commons.season() is :hatching | :fledging {
    if not @commons.ledger.is_hatching {
      brood.start_hatching(edit @commons, @warblers.map(host => host.mind))
    }

    brood.take_turns(edit @chicks, edit @commons)
  }
}

// No egg has been laid yet this year.
spec fn Marsh.is_spring(self) -> Bool {
  every egg in @commons.ledger.eggs { egg.year < @commons.ledger.year }
}

fn Marsh.start_year(edit self) {
  proved require @is_spring()
  claim identical(@commons.ledger, old @commons.ledger)
  claim @swaps.is_empty()

  // Each nest keeps its host, or stays in her family if she has one.
  claim every nest, host in old @warblers { @has_passed_on(host, nest) }

  for place in 0..@cuckoos.size { @replace_cuckoo(place) }

  @departures.clear()
  residents = @warblers.map(host => host.genes)
  for nest in 0..ledger.nest_count {
    invariant every other, host in old @warblers {
      if other < nest { @has_passed_on(host, other) } else { identical(@warblers[other], host) }
    }

    @settle_nest(nest, residents)
  }

  @chicks.clear()
  @swaps.clear()
  @commons.first_egg = @commons.ledger.eggs.size
}

spec fn Marsh.has_passed_on(self, host: Warbler, nest: NestId) -> Bool {
  next = @warblers[nest]
  (next.id == host.id and next.first_year == host.first_year)
    or succession.may_follow(@birds[next.id].egg, host, @commons.ledger.eggs)
}

fn Marsh.replace_cuckoo(edit self, place: Size) {
  proved require @is_spring()

  heir = succession.next_cuckoo(@cuckoos[place], @warblers, @chicks, edit @commons)
  lineage.enter(edit @birds, none, heir.egg, @commons.ledger)
  @cuckoos[place] = heir.bird
}

fn Marsh.settle_nest(edit self, nest: NestId, residents: [Look]) {
  proved require @is_spring()
  claim @has_passed_on((old @warblers)[nest], nest)

  edit host = @warblers[nest]
  heir =
    succession.next_host(host, residents, edit @commons) else return host.start_year(edit @commons)
  @retired[host.id] = Retired { last_year: @commons.ledger.year - 1, mind: host.mind }
  @departures[host.id] = host.last_flight(@commons.now())
  lineage.enter(edit @birds, nest, heir.egg, @commons.ledger)
  host = heir.bird
}

pub proof fn every_egg_has_a_fate_when_the_young_fly(marsh: Marsh) {
  require marsh.commons.season() == :fledging
  claim every egg in marsh.commons.ledger.eggs { egg.fate is not none }
}

// Pulls the decoy toward a place, or puts it away if there's none.
pub fn Marsh.fly_decoy(edit self, goal: Vec2?, seconds: F32) {
  if goal is some(at) {
    var flying = @decoy.take() else Decoy(at)
    flying.chase(at, seconds)
    @decoy = flying
  } else {
    @decoy = none
  }
}

// The viewer can only meddle with the eggs until they start to hatch.
pub fn Marsh.are_nests_open(self) -> Bool {
  claim result == not @commons.ledger.is_hatching

  @commons.season() is :laying | :prowling | :sitting
}

// Moves the egg in one seat to another, and any egg that's there takes its place. The first is let
// go at `dropped_at`.
pub fn Marsh.swap(edit self, from: Seat, to: Seat, dropped_at: Vec2) {
  claim if (old self).are_nests_open() {
    @commons.ledger.seats[to] == (old @commons.ledger.seats)[from]
      and @commons.ledger.seats[from] == (old @commons.ledger.seats)[to]
  }

  claim every other, held in old @commons.ledger.seats {
    other == from or other == to or @commons.ledger.seats[other] == held
  }

  claim every id, egg in old @commons.ledger.eggs { @commons.ledger.eggs[id].fate == egg.fate }
  claim every nest, host in old @warblers { @warblers[nest].mind == host.mind }

  // An egg that's put down where it was leaves nothing to undo. Any other is noted, with the one
  // that it trades places with.
  spec seats = old @commons.ledger.seats
  claim if from == to { identical(@swaps, old @swaps) }
  claim if (old self).are_nests_open() and from != to and seats[from] is not none {
    @swaps.get(old @swaps.size) is some(made)
      and (made.from, made.to) == (from, to)
      and every id: Size { made.eggs.has(id) == (seats[from] == id or seats[to] == id) }
  }

  if not @are_nests_open() { return }
  eggs = [from, to].filter_map(seat => @commons.ledger.seats[seat])
  if from != to and not eggs.is_empty() { @swaps.push(Swap { from, to, eggs }) }
  @trade_places(from, to, dropped_at)
}

pub fn Marsh.can_undo_swap(self) -> Bool {
  claim result == (@are_nests_open() and any made in @swaps { @has_egg_left(made) })

  @swap_to_undo() is not none
}

spec fn Marsh.has_egg_left(self, made: Swap) -> Bool {
  any id in made.eggs {
    @commons.ledger.eggs.get(id) is some(egg) and egg.fate is none
  }
}

// Exchanges a swap's two seats again. The later swaps have been undone, so each seat has the egg
// that this one put there, unless that has met its fate, or else one that has been laid since.
pub fn Marsh.undo_swap(edit self) {
  spec is_undone = (old self).are_nests_open()
    and any made in old @swaps { (old self).has_egg_left(made) }
  claim if not is_undone { identical(self, old self) }

  // It's the latest swap that has an egg left, and those before it are still there to undo.
  claim if is_undone {
    @swaps.size < old @swaps.size
      and identical(@swaps[..], (old @swaps)[..@swaps.size])
      and every k, made in old @swaps {
        k < @swaps.size or (old self).has_egg_left(made) == (k == @swaps.size)
      }
  }

  claim if is_undone and (old @swaps).get(@swaps.size) is some(made) {
    every seat, held in old @commons.ledger.seats {
      next = if seat == made.from { made.to } else if seat == made.to { made.from } else { seat }
      @commons.ledger.seats[next] == held
    }
  }

  // No egg is made, ended or brought back, and no host's memory or suspicion changes.
  claim @commons.ledger.eggs.size == old @commons.ledger.eggs.size
  claim every id, egg in old @commons.ledger.eggs { @commons.ledger.eggs[id].fate == egg.fate }
  claim every nest, host in old @warblers { @warblers[nest].mind == host.mind }

  latest = @swap_to_undo() else return
  (from, to) = (@swaps[latest].from, @swaps[latest].to)
  @swaps.truncate(latest)
  @trade_places(to, from, land.seat_at(to))
}

// While the marsh stands still, any run of swaps and then as many undos leaves every egg where it
// began. Each swap takes an egg to another seat. Nothing calls this, since it's only here to be
// proved.
pub fn swaps_come_undone(edit marsh: Marsh, moves: [(Seat, Seat, Vec2, F64)]) -> ProofOnly<Bool> {
  proved require marsh.are_nests_open()
  claim marsh.commons.ledger.seats == old marsh.commons.ledger.seats
  claim marsh.are_nests_open() and identical(marsh.swaps, old marsh.swaps)
  claim every id, egg in old marsh.commons.ledger.eggs {
    marsh.commons.ledger.eggs[id].fate == egg.fate
  }

  (from, to, dropped_at, seconds) = moves.first() else return proof_only(true)
  is_swap = from != to and marsh.commons.ledger.seats[from] is not none
  if is_swap { marsh.swap(from, to, dropped_at) }
  marsh.stand_still(seconds)
  _ = swaps_come_undone(edit marsh, moves[1..])
  if is_swap {
    prove marsh.swaps.size == old marsh.swaps.size + 1
    spec latest = marsh.swaps[old marsh.swaps.size]
    prove latest.from == from and latest.to == to
    prove (old marsh.commons.ledger.seats)[from] is some(id)
      and latest.eggs.has(id)
      and marsh.commons.ledger.eggs[id].fate is none
    prove marsh.has_egg_left(latest)
    marsh.undo_swap()
    prove marsh.swaps.size == old marsh.swaps.size
    prove every seat, held in old marsh.commons.ledger.seats {
      marsh.commons.ledger.seats[seat] == held
    }
  }

  proof_only(true)
}

// A position in `swaps`. One whose eggs have all met their fates has nothing left to put back.
fn Marsh.swap_to_undo(self) -> Size? {
  if not @are_nests_open() { return none }
  @swaps.find_last_where(made => made.eggs.any(id => @commons.ledger.eggs[id].fate is none))
}

fn Marsh.trade_places(edit self, from: Seat, to: Seat, dropped_at: Vec2) {
  proved require @are_nests_open()

  @commons.ledger.exchange(from, to)
  @settle_into(to, dropped_at)
  if from != to { @settle_into(from, land.seat_at(to)) }
}

// Puts a painted egg in a nest, and returns its id. If the nest is full, the viewer takes an egg as
// a cuckoo would, and would rather not take an earlier painting.
pub fn Marsh.slip_in(edit self, nest: NestId, pattern: Pattern) -> Size? {
  claim (result is not none) == (old self).are_nests_open()
  claim if result is some(id) {
    egg = @commons.ledger.eggs[id]
    egg.mother == :viewer and egg.pattern == pattern and ledger.nest_of(egg.seat) == nest
  }

  // It's the only new egg, and the only seat that changes is the one that it goes in.
  claim @commons.ledger.eggs.size
    == old @commons.ledger.eggs.size + (if result is none { 0 } else { 1 })
  claim every other, held in @commons.ledger.seats {
    held == (old @commons.ledger.seats)[other] or (held is not none and held == result)
  }

  claim ledger.ends_only_as(:taken, old @commons.ledger.eggs, @commons.ledger.eggs)
  claim every other, host in old @warblers { @warblers[other].mind == host.mind }

  if not @are_nests_open() { return none }
  seats = ledger.seats_in(nest)
  seat = @commons.empty_seat(nest)
    else seats.first_where(other => @commons.ledger.egg_at(other)?.mother != Mother.viewer)
    else seats[0]
  @commons.lay(seat, :viewer, pattern)
  @warblers[nest].disturb()
  @commons.ledger.seats[seat]
}

fn Marsh.settle_into(edit self, seat: Seat, from: Vec2) {
  egg = @commons.ledger.seats[seat] else return
  @commons.report(ledger.nest_of(seat), :moved(egg, from))
  @warblers[ledger.nest_of(seat)].disturb()
}

// The id of the egg at a place, in a nest or on the shore.
pub fn Marsh.egg_under(self, at: Vec2) -> Size? {
  if land.seat_under(at) is some(seat) { return @commons.ledger.seats[seat] }
  shore.exhibit_under(@shore, at, @now)?.egg
}

// Where an egg can be seen, if it's in a nest or on the shore.
pub fn Marsh.place_of(self, id: Size) -> Vec2? {
  egg = @commons.ledger.eggs[id]
  if egg.fate is none { return land.seat_at(egg.seat) }
  row = try @shore.get(egg.year - 1)
  row.exhibits.first_where(exhibit => exhibit.egg == id)?.at(shore.row_y(row.year, @now))
}
