// Who comes back each spring.
import ../rules/ledger { Egg, Fate, Ledger, NestId }
import ../rules/look { Look }
import ./brood { Chick }
import ./commons { Commons }
import ./cuckoo { Cuckoo }
import ./heredity
import ./warbler { Warbler }

// `egg` is the id of the one that she hatched from, and is none for a stranger.
pub data Heir<T> { bird: T, egg: Size? }

// The bird who takes over a nest, or none if its host has another year in her. An old host leaves
// it to a chick of her latest brood, and if she never raised one, her line ends and a stranger
// moves in. A chick from a painted egg doesn't wait, and lays eggs just like the painting.
pub fn next_host(host: Warbler, residents: [Look], edit commons: Commons) -> Heir<Warbler>? {
  claim if commons.ledger.year > host.leaves_after { result is not none }
  claim if result is some(heir) {
    heir.bird.first_year == commons.ledger.year and may_follow(heir.egg, host, commons.ledger.eggs)
  }

  chicks = hopefuls(host, commons.ledger)
  if chicks.last_where(id => commons.ledger.eggs[id].mother == :viewer) is some(egg) {
    return Heir { bird: Warbler(host.nest, shell_of(egg, commons), edit commons), egg }
  }

  if commons.ledger.year <= host.leaves_after { return none }
  egg = commons.rng.choice(chicks)
  genes = if egg is some(id) {
    // The year has already turned.
    forgeries = commons.ledger.forgeries_in(host.nest, commons.ledger.year - 1)
    forgery = forgeries.last().map(other => shell_of(other, commons))
    heredity.host_daughter(shell_of(id, commons), forgery, edit commons.rng)
  } else {
    heredity.stranger(residents, edit commons.rng)
  }

  Heir { bird: Warbler(host.nest, genes, edit commons), egg }
}

fn shell_of(egg: Size, commons: Commons) -> Look { commons.ledger.eggs[egg].pattern.look }

// The eggs whose chicks could still take over a host's nest.
pub fn hopefuls(host: Warbler, book: Ledger) -> List<Size> {
  claim every id in result { may_follow(id, host, book.eggs) }
  claim every id in 0..book.eggs.size {
    if may_follow(id, host, book.eggs) { result.has(id) }
  }

  claim if result.is_empty() { may_follow(none, host, book.eggs) }

  raised = book.laid_in(host.first_year, book.year).filter(
    id => book.eggs[id].fate == Fate.hatched
      and book.eggs[id].mother is not :cuckoo(_)
      and ledger.nest_of(book.eggs[id].seat) == host.nest
  )
  latest = raised.map(id => book.eggs[id].year).max()
  raised.filter(id => book.eggs[id].mother == :viewer or book.eggs[id].year == latest)
}

// A stranger only follows a host who raised no warbler. Any other heir is a chick that she did
// raise, which was either painted or of her latest brood.
pub spec fn may_follow(shell: Size?, host: Warbler, eggs: [Egg]) -> Bool {
  id = shell else return every egg in eggs { not has_raised(host, egg) }
  id < eggs.size
    and has_raised(host, eggs[id])
    and (eggs[id].mother == :viewer
      or every other in eggs { not has_raised(host, other) or other.year <= eggs[id].year })
}

spec fn has_raised(host: Warbler, egg: Egg) -> Bool {
  egg.mother is :warbler(_) | :viewer
    and egg.fate == Fate.hatched
    and ledger.nest_of(egg.seat) == host.nest
    and egg.year >= host.first_year
}

// A cuckoo is followed by her chick, or by a stranger if she fooled nobody.
pub fn next_cuckoo(
  mother: Cuckoo,
  hosts: [Warbler],
  chicks: [Chick],
  edit commons: Commons,
) -> Heir<Cuckoo> {
  claim if result.egg is some(id) {
    commons.ledger.eggs[id].mother == :cuckoo(mother.id) and any chick in chicks { chick.egg == id }
  }

  hers = chicks.filter(chick => commons.ledger.eggs[chick.egg].mother == :cuckoo(mother.id))
  heir = commons.rng.choice(hers)
    else return Heir { bird: stray_cuckoo(hosts, edit commons), egg: none }
  foster = hosts[heir.nest()].genes
  genes = heredity.cuckoo_daughter(shell_of(heir.egg, commons), foster, edit commons.rng)
  Heir { bird: Cuckoo(genes, heir.nest(), edit commons), egg: heir.egg }
}

pub fn stray_cuckoo(hosts: [Warbler], edit commons: Commons) -> Cuckoo {
  model = hosts[commons.rng.below(hosts.size)].genes
  Cuckoo(heredity.rough_copy(model, edit commons.rng), none, edit commons)
}
