import ../rules/ledger { Mother }
import ../rules/pattern { Pattern }

const blue = Look {
  hue: 85,
  depth: 60,
  ink: 50,
  speckles: 50,
  blotches: 30,
  scrawls: 20,
  crown: 60,
}

const red = Look { ..blue, hue: 10 }

// A host with blue eggs, in nest 0, after a year in which at most one egg hatched there.
data Spring { commons: Commons, host: Warbler, chicks: List<Chick> }

fn Spring.after(hatched: (Mother, Look)?, is_host_old: Bool) -> Spring {
  var commons = Commons(1), chicks = List<Chick>()
  host = Warbler(0, blue, none, edit commons)
  if hatched is some((mother, genes)) {
    commons.lay(0, mother, Pattern.laid(genes, 1))
    brood.start_hatching(edit commons, List.filled(ledger.nest_count, host.mind))
    brood.hatch_next(edit chicks, edit commons, 0)
  }

  for _ in 0..(if is_host_old { host.last_year } else { 1 }) { commons.ledger.turn_year() }
  Spring { commons, host, chicks }
}

fn Spring.heir(edit self) -> Warbler? { next_host(@host, [blue], @chicks, edit @commons) }

test "a young host keeps her nest" {
  var spring = Spring.after((:warbler(0), blue), false)
  expect spring.heir() is none
}

test "an old host is followed by the chick that she raised, who takes after its egg" {
  var spring = Spring.after((:warbler(9), red), true)
  heir = spring.heir() else panic("she's old")
  expect heir.mother == Mother.warbler(9) and heir.mind.memory is none
  expect 0 < heir.genes.difference(red) < 150
}

test "if she raised only a cuckoo, a stranger takes her nest" {
  var spring = Spring.after((:cuckoo(9), blue), true)
  heir = spring.heir() else panic("she's old")
  expect heir.mother is none
}

test "a painted egg's chick takes the nest at once, and lays eggs like the painting" {
  var spring = Spring.after((:viewer, red), false)
  heir = spring.heir() else panic("it hatched")
  expect heir.mother == Mother.viewer and heir.genes == spring.commons.ledger.eggs[0].pattern.look
}

test "a cuckoo's daughter takes after the egg that she came from" {
  var spring = Spring.after((:cuckoo(1), red), false)
  mother = Cuckoo(blue, none, edit spring.commons)
  expect next_cuckoo(mother, [spring.host], spring.chicks, edit spring.commons).genes
      .difference(red)
    < 150
}

test "forgeries close in on a signature that holds still, and a signature runs from a forgery" {
  var commons = Commons(1), forgery = Look { ..blue, hue: 55, blotches: 80 }, signature = blue
  for _ in 0..10 {
    forgery = heredity.cuckoo_daughter(forgery, blue, edit commons.rng)
    signature = heredity.host_daughter(signature, blue, edit commons.rng)
  }

  expect forgery.difference(blue) < 100 and signature.difference(blue) > 200
}
