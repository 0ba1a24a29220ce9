// What the marsh's records say of a bird, whether she's here or left long ago.
import ../rules/ledger { Mother }
import ../rules/lineage { Family }
import ./marsh { Marsh }
import ./succession

pub fn family_of(marsh: Marsh, egg: Size) -> Family {
  lineage.family_of(egg, marsh.commons.ledger.eggs, marsh.birds)
}

// A cuckoo has just one year, and is in the marsh for all of it.
pub fn is_here(marsh: Marsh, id: Int) -> Bool {
  latest_year(marsh, id) == marsh.commons.ledger.year
}

// The last of her years so far.
pub fn latest_year(marsh: Marsh, id: Int) -> Int {
  if marsh.birds[id].is_cuckoo() { return marsh.birds[id].first_year }
  marsh.retired.get(id)?.last_year else marsh.commons.ledger.year
}

pub fn eggs_of(marsh: Marsh, id: Int) -> List<Size> {
  marsh.commons.ledger.laid_in(marsh.birds[id].first_year, latest_year(marsh, id))
    .filter(egg => marsh.commons.ledger.eggs[egg].mother.bird() == id)
}

// Who laid the egg that she came from, or none for a stranger.
pub fn mother_of(marsh: Marsh, id: Int) -> Mother? {
  marsh.commons.ledger.eggs[try marsh.birds[id].egg].mother
}

pub fn daughters_of(marsh: Marsh, id: Int) -> List<Int> {
  members(marsh, marsh.birds[id].family).filter(other => mother_of(marsh, other)?.bird() == id)
}

// A family's birds, oldest first.
pub fn members(marsh: Marsh, family: Family) -> List<Int> {
  var found = List<Int>()
  for id, bird in marsh.birds {
    if bird.family == family { found.push(id) }
  }

  found
}

// Who had the nest where an egg lies or ended, in the egg's year.
pub fn host_of(marsh: Marsh, id: Size) -> Int {
  egg = marsh.commons.ledger.eggs[id]
  arrived = marsh.birds[..marsh.birds.partition_point(bird => bird.first_year <= egg.year)]
  arrived.find_last_where(bird => bird.nest == ledger.nest_of(egg.seat))
    else panic("every nest has a host")
}

// How odd an egg is to that host, or none if she hasn't learned a clutch.
pub fn oddness_of(marsh: Marsh, id: Size) -> Int? {
  egg = marsh.commons.ledger.eggs[id]
  mind =
    marsh.retired.get(host_of(marsh, id))?.mind else marsh.warblers[ledger.nest_of(egg.seat)].mind
  mind.memory?.difference(egg.pattern.look)
}

pub fn nests_held(marsh: Marsh, family: Family) -> Size {
  marsh.warblers.count(host => marsh.birds[host.id].family == family)
}

// None of its birds is in the marsh, and none of its eggs or chicks could still become one. A
// cuckoo's chick needs no search, since its mother is here until the spring.
pub fn has_died_out(marsh: Marsh, family: Family) -> Bool {
  claim if was_founded(marsh, family) { result == is_over(marsh, family) }

  book = marsh.commons.ledger
  not marsh.warblers.any(host => marsh.birds[host.id].family == family)
    and not marsh.cuckoos.any(cuckoo => marsh.birds[cuckoo.id].family == family)
    and not book.seats.any(held => held is some(egg) and family_of(marsh, egg) == family)
    and not marsh.warblers.any(
      host => succession.hopefuls(host, book).any(egg => family_of(marsh, egg) == family)
    )
}

pub spec fn is_over(marsh: Marsh, family: Family) -> Bool {
  eggs = marsh.commons.ledger.eggs
  was_founded(marsh, family)
    and (every host in marsh.warblers { marsh.birds[host.id].family != family })
    and (every cuckoo in marsh.cuckoos { marsh.birds[cuckoo.id].family != family })
    and every id, egg in eggs {
      host = marsh.warblers[ledger.nest_of(egg.seat)]
      family_of(marsh, id) != family
        or (egg.fate is not none and not succession.may_follow(id, host, eggs))
    }
}

spec fn was_founded(marsh: Marsh, family: Family) -> Bool {
  match family {
    :stranger(id) => id < marsh.birds.size
    :painting(id) => id < marsh.commons.ledger.eggs.size
  }
}

pub spec fn has_not_grown(family: Family, before: Marsh, after: Marsh) -> Bool {
  (every id in before.birds.size..after.birds.size { after.birds[id].family != family })
    and every id in before.commons.ledger.eggs.size..after.commons.ledger.eggs.size {
      family_of(after, id) != family
    }
}
