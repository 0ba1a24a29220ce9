import ../rules/ledger { Fate, Mother }
import ./season { Season }

fn colored(hue: look.Level) -> Look { Look { ..Look.of(_ => 40), hue } }

// A year of one cuckoo's search, among red clutches and blue ones like hers. The hosts do nothing.
fn search(seed: Int, blue_nests: [NestId], birthplace: NestId?) -> Commons {
  var commons = Commons(seed), hosts = List<Warbler>()
  for nest in 0..ledger.nest_count {
    genes = colored(if blue_nests.has(nest) { 85 } else { 5 })
    hosts.push(Warbler(nest, genes, edit commons))
    for seat in ledger.seats_in(nest) {
      commons.lay(seat, :warbler(nest), Pattern.laid(genes, seat))
    }
  }

  var cuckoo = Cuckoo(colored(85), birthplace, edit commons)
  while commons.now() < Season.sitting.ends {
    commons.tick()
    cuckoo.step(edit commons, hosts)
  }

  expect cuckoo.errand == :gone
  commons
}

fn gambles(commons: Commons) -> List<NestId> {
  commons.ledger.eggs.filter(egg => egg.mother is :cuckoo(_)).map(egg => ledger.nest_of(egg.seat))
}

test "a cuckoo's first gamble is on the clutch that's like her own eggs" {
  nest = each(0, 8, 17)
  expect gambles(search(nest, [nest], 4)).first() == nest
}

test "she eats an egg for each that she lays, and never uses a nest twice" {
  commons = search(each(1..6), [2, 5, 8, 11, 14, 17], none)
  nests = gambles(commons)
  expect 2 <= nests.size <= eggs_per_year and Set.of(nests).size == nests.size
  expect commons.ledger.eggs.count(egg => egg.fate == Fate.eaten) == nests.size
}

test "of two equal clutches, she prefers the one with the calmer host" {
  (egg, calm) = (colored(85), Visit { clutch: colored(80), suspicion: 0 })
  expect calm.risk(egg) == 20 and Visit { ..calm, suspicion: 60 }.risk(egg) == 80
  expect Visit { ..calm, clutch: none }.risk(egg) is none
}

// An egg that's this far from `egg_at(0)`.
fn egg_at(distance: Int) -> Pattern { Pattern.painted(distance / 4, distance % 4, []) }

// A cuckoo who's ready to gamble `egg_at(0)`, in a marsh of full nests whose hosts do nothing.
data Hunt { commons: Commons, hosts: List<Warbler>, cuckoo: Cuckoo }

// The first few clutches are at these distances from her egg, and the rest are at `others`.
fn Hunt.new(distances: [Int], others: Int = 400) -> Hunt {
  var commons = Commons(1), hosts = List<Warbler>()
  for nest in 0..ledger.nest_count {
    egg = egg_at(distances.get(nest) else others)
    hosts.push(Warbler(nest, egg.look, edit commons))
    for seat in ledger.seats_in(nest) { commons.lay(seat, :warbler(nest), egg) }
  }

  while commons.season() != :prowling { commons.tick() }
  cuckoo = Cuckoo(egg_at(0).look, none, edit commons)
  Hunt { commons, hosts, cuckoo: Cuckoo { ..cuckoo, next_egg: egg_at(0), looks_left: 0 } }
}

fn Hunt.look_into(edit self, nest: NestId) {
  (@cuckoo.errand, @cuckoo.busy_until) = (:surveying(nest), 0)
  @cuckoo.step(edit @commons, @hosts)
}

fn Hunt.run_until(edit self, errand: Errand) {
  while @cuckoo.errand != errand {
    expect @commons.now() < Season.sitting.ends
    @commons.tick()
    @cuckoo.step(edit @commons, @hosts)
  }
}

test "she looks further if every clutch that she's seen is over 190 from her egg, and lays at 190" {
  var hunt = Hunt([191, 240, 400, 190])
  for nest in 0..3 { hunt.look_into(nest) }
  expect hunt.cuckoo.errand is :surveying(nest) and nest >= 3

  hunt.look_into(3)
  hunt.run_until(:laying(3))
  expect gambles(hunt.commons) == [3]
}

test "if every clutch in the marsh is over 190, she leaves without laying, and eats no egg" {
  var hunt = Hunt([], others: 191)
  before = copy hunt.commons.ledger.eggs
  hunt.run_until(:gone)
  expect hunt.commons.ledger.eggs == before and hunt.cuckoo.visits.size > 4
}

test "a clutch that would have done for her first egg is weighed again for her second" {
  distance = each(195, 190)
  var hunt = Hunt([120, 188])
  for nest in 0..2 { hunt.look_into(nest) }
  hunt.run_until(:laying(0))

  hunt.cuckoo.next_egg = Pattern.painted(0, distance - 188, [])
  expect hunt.cuckoo.next_egg.look.difference(egg_at(188).look) == distance
  hunt.run_until(:gone)
  expect gambles(hunt.commons) == (if distance == 195 { [0] } else { [0, 1] })
}

test "she still lays in a nest whose eggs were all swapped after she saw them" {
  var hunt = Hunt([60])
  hunt.look_into(0)
  for seat in ledger.seats_in(0) {
    hunt.commons.ledger.exchange(seat, seat + ledger.clutch_size)
  }

  expect hunt.commons.looks_in(0) == List.filled(4, egg_at(400).look)

  hunt.run_until(:laying(0))
  expect gambles(hunt.commons) == [0]
}
