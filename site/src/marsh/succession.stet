// Who comes back each spring.
import ../rules/ledger { Egg, Fate, NestId }
import ../rules/look { Look }
import ./brood { Chick }
import ./commons { Commons }
import ./cuckoo { Cuckoo }
import ./heredity
import ./warbler { Warbler }

// The bird who takes over a nest, or none if its host has another year in her. An old host leaves
// it to a chick of her latest brood, and if she never raised one, her line ends and a stranger
// moves in. A chick from a painted egg doesn't wait, and lays eggs just like the painting.
pub fn next_host(host: Warbler, residents: [Look], edit commons: Commons) -> Warbler? {
  claim if commons.ledger.year > host.last_year { result is not none }
  claim if result is some(heir) {
    heir.first_year == commons.ledger.year and may_follow(heir, host, commons.ledger.eggs)
  }

  raised = commons.ledger.eggs_since(host.first_year).filter(
    egg => egg.fate == Fate.hatched
      and egg.mother is not :cuckoo(_)
      and ledger.nest_of(egg.seat) == host.nest
  )
  if raised.last_where(egg => egg.mother == :viewer) is some(painted) {
    return Warbler(host.nest, painted.pattern.look, painted.mother, edit commons)
  }

  if commons.ledger.year <= host.last_year { return none }
  latest_brood = raised.filter(egg => egg.year == raised.last()?.year)
  heir = commons.rng.choice(latest_brood) else return Warbler(
    host.nest,
    heredity.stranger(residents, edit commons.rng),
    none,
    edit commons,
  )
  forgery = commons.forgeries_in(host.nest).last().map(id => commons.ledger.eggs[id].pattern.look)
  Warbler(
    host.nest,
    heredity.host_daughter(heir.pattern.look, forgery, edit commons.rng),
    heir.mother,
    edit commons,
  )
}

// A stranger only follows a host who raised no warbler. Any other heir has the mother of a chick
// that she did raise, which was either painted or of her latest brood.
pub spec fn may_follow(heir: Warbler, host: Warbler, eggs: [Egg]) -> Bool {
  mother = heir.mother else return every egg in eggs { not has_raised(host, egg) }
  any egg in eggs {
    has_raised(host, egg)
      and egg.mother == mother
      and (mother == :viewer
        or every other in eggs { not has_raised(host, other) or other.year <= egg.year })
  }
}

spec fn has_raised(host: Warbler, egg: Egg) -> Bool {
  egg.mother is :warbler(_) | :viewer
    and egg.fate == Fate.hatched
    and ledger.nest_of(egg.seat) == host.nest
    and egg.year >= host.first_year
}

// A cuckoo is followed by her chick, or by a stranger if she fooled nobody.
pub fn next_cuckoo(
  mother: Cuckoo,
  hosts: [Warbler],
  chicks: [Chick],
  edit commons: Commons,
) -> Cuckoo {
  hers = chicks.filter(chick => commons.ledger.eggs[chick.egg].mother == :cuckoo(mother.id))
  heir = commons.rng.choice(hers) else return stray_cuckoo(hosts, edit commons)
  shell = commons.ledger.eggs[heir.egg].pattern.look
  Cuckoo(
    heredity.cuckoo_daughter(shell, hosts[heir.nest()].genes, edit commons.rng),
    heir.nest(),
    edit commons,
  )
}

pub fn stray_cuckoo(hosts: [Warbler], edit commons: Commons) -> Cuckoo {
  model = hosts[commons.rng.below(hosts.size)].genes
  Cuckoo(heredity.rough_copy(model, edit commons.rng), none, edit commons)
}
