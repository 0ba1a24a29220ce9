import ../rules/ledger { Fate, Mother }
import ./season { Season }

fn colored(hue: look.Level) -> Look { Look { ..Look.of(_ => 40), hue } }

// A year of one cuckoo's search, among red clutches and a single blue one. The hosts do nothing.
fn search(seed: Int, blue_nest: NestId, birthplace: NestId?) -> Commons {
  var commons = Commons(seed), hosts = List<Warbler>()
  for nest in 0..ledger.nest_count {
    genes = colored(if nest == blue_nest { 85 } else { 5 })
    hosts.push(Warbler(nest, genes, none, edit commons))
    for seat in ledger.seats_in(nest) {
      commons.lay(seat, :warbler(nest), Pattern.laid(genes, seat))
    }
  }

  var cuckoo = Cuckoo(colored(85), birthplace, edit commons)
  while commons.now() < Season.sitting.ends {
    commons.tick()
    cuckoo.step(edit commons, hosts)
  }

  expect cuckoo.errand == :gone
  commons
}

fn gambles(commons: Commons) -> List<NestId> {
  commons.ledger.eggs.filter(egg => egg.mother is :cuckoo(_)).map(egg => ledger.nest_of(egg.seat))
}

test "a cuckoo's first gamble is on the clutch that's like her own eggs" {
  nest = each(0, 8, 17)
  expect gambles(search(nest, nest, 4)).first() == nest
}

test "she eats an egg for each that she lays, and never uses a nest twice" {
  commons = search(each(1..6), 8, none)
  nests = gambles(commons)
  expect 2 <= nests.size <= eggs_per_year and Set.of(nests).size == nests.size
  expect commons.ledger.eggs.count(egg => egg.fate == Fate.eaten) == nests.size
}

test "of two equal clutches, she prefers the one with the calmer host" {
  var commons = Commons(1)
  cuckoo = Cuckoo(colored(85), none, edit commons)
  expect cuckoo.risk([colored(80)], 0) == 20 and cuckoo.risk([colored(80)], 60) == 80
  expect cuckoo.risk([], 0) is none
}
