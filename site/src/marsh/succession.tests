import ../page/names
import ../page/story
import ../page/words
import ../rules/ledger { Mother, Seat }
import ../rules/pattern { Pattern }

const blue = Look {
  hue: 85,
  depth: 60,
  ink: 50,
  speckles: 50,
  blotches: 30,
  scrawls: 20,
  crown: 60,
}

const red = Look { ..blue, hue: 10 }

// A host with blue eggs, in nest 0, after a year in which at most one egg hatched there.
data Spring { commons: Commons, host: Warbler, chicks: List<Chick> }

fn Spring.after(hatched: (Mother, Look)?, is_host_old: Bool) -> Spring {
  var commons = Commons(1), chicks = List<Chick>()
  host = Warbler(0, blue, edit commons)
  if hatched is some((mother, genes)) {
    commons.lay(0, mother, Pattern.laid(genes, 1))
    brood.start_hatching(edit commons, List.filled(ledger.nest_count, host.mind))
    brood.hatch_next(edit chicks, edit commons, 0)
  }

  for _ in 0..(if is_host_old { host.leaves_after } else { 1 }) { commons.ledger.turn_year() }
  Spring { commons, host, chicks }
}

fn Spring.heir(edit self) -> Heir<Warbler>? { next_host(@host, [blue], edit @commons) }

fn Spring.mother_of(self, heir: Heir<Warbler>) -> Mother? {
  @commons.ledger.eggs[try heir.egg].mother
}

fn Spring.background(self, heir: Heir<Warbler>) -> Text {
  words.plain(story.background(heir.bird, @mother_of(heir), @commons.ledger.year))
}

test "a young host keeps her nest" {
  var spring = Spring.after((:warbler(0), blue), false)
  expect spring.heir() is none
}

test "an old host is followed by the chick that she raised, who takes after its egg" {
  var spring = Spring.after((:warbler(9), red), true)
  heir = spring.heir() else panic("she's old")
  expect spring.mother_of(heir) == Mother.warbler(9) and heir.bird.mind.memory is none
  expect 0 < heir.bird.genes.difference(red) < 150
}

test "if she raised only a cuckoo, a stranger takes her nest" {
  var spring = Spring.after((:cuckoo(9), blue), true)
  heir = spring.heir() else panic("she's old")
  expect heir.egg is none
}

test "of two painted chicks in one nest, the later takes it" {
  var commons = Commons(1), chicks = List<Chick>()
  host = Warbler(0, blue, edit commons)
  for seat in each([0, 1], [1, 0]) { commons.lay(Seat(seat), :viewer, Pattern.laid(blue, seat)) }
  brood.start_hatching(edit commons, List.filled(ledger.nest_count, host.mind))
  for _ in 0..2 { brood.hatch_next(edit chicks, edit commons, 0) }
  commons.ledger.turn_year()
  expect chicks.size == 2 and next_host(host, [blue], edit commons)?.egg == 1
}

test "a painted egg's chick takes the nest at once, and lays eggs like the painting" {
  var spring = Spring.after((:viewer, red), false)
  heir = spring.heir() else panic("it hatched")
  expect spring.mother_of(heir) == Mother.viewer
    and heir.bird.genes == spring.commons.ledger.eggs[0].pattern.look
}

// A host with blue eggs, who has come to nest 0 in year 5. Her forerunner raised a chick there
// every year.
fn Spring.of_year_five() -> Spring {
  var spring = Spring.after((:warbler(0), red), false)
  for _ in 2..5 { spring.raise([(:warbler(0), red)]) }
  spring.host = Warbler(0, blue, edit spring.commons)
  spring
}

// Takes a clutch through to the next spring. The nest next door always raises a chick.
fn Spring.raise(edit self, clutch: [(Mother, Look)]) {
  for seat, (mother, genes) in clutch { @commons.lay(seat, mother, Pattern.laid(genes, seat)) }
  @commons.lay(4, :warbler(77), Pattern.laid(red, 1))
  brood.start_hatching(edit @commons, List.filled(ledger.nest_count, @host.mind))
  for seat in 0..8 {
    brood.hatch_next(edit @chicks, edit @commons, ledger.nest_of(seat))
  }

  @commons.ledger.turn_year()
}

// A cuckoo's chick pushes out all of her eggs, in each year that she has left.
fn Spring.heir_after_cuckoos(edit self) -> Heir<Warbler> {
  loop {
    if @heir() is some(heir) { return heir }
    @raise(List.filled(3, (Mother.warbler(@host.id), blue)) + [(:cuckoo(9), blue)])
  }
}

test "a host who loses her last clutch to a cuckoo leaves her nest to a chick of the year before" {
  var spring = Spring.of_year_five()
  expect (spring.host.first_year, spring.host.leaves_after) == (5, 6)
  spring.raise(List.filled(4, (Mother.warbler(spring.host.id), blue)))
  heir = spring.heir_after_cuckoos()
  expect heir.bird.first_year == 7 and heir.bird.genes.difference(blue) < 150
  expect spring.background(heir)
    == "{names.warbler(heir.bird.id)}, daughter of {names.warbler(spring.host.id)}, in her first year"
}

test "a host who raises a cuckoo in every one of her years is followed by a stranger" {
  var spring = Spring.of_year_five()
  expect spring.heir_after_cuckoos().egg is none
}

test "if her only chick came from a neighbor's egg, her heir is the neighbor's daughter" {
  var spring = Spring.of_year_five()
  spring.commons.lay(8, :warbler(42), Pattern.laid(red, 1))
  spring.commons.ledger.exchange(8, 0)
  spring.raise([])
  heir = spring.heir_after_cuckoos()
  expect spring.background(heir).contains(", daughter of {names.warbler(42)},")
  expect heir.bird.genes.difference(red) < 150
}

test "a chick of her last year comes before any number of earlier ones" {
  var spring = Spring.of_year_five()
  spring.raise(List.filled(4, (Mother.warbler(41), blue)))
  spring.raise([(:warbler(42), red)])
  for _ in 0..20 {
    heir = spring.heir() else panic("she's old")
    expect spring.mother_of(heir) == Mother.warbler(42)
  }
}

test "a cuckoo's daughter takes after both her egg and her foster mother, and visits her first" {
  var spring = Spring.after((:cuckoo(1), red), false)
  mother = Cuckoo(blue, none, edit spring.commons)
  var daughter = next_cuckoo(mother, [spring.host], spring.chicks, edit spring.commons).bird
  expect daughter.genes.difference(Look { ..blue, hue: 47 }) < 150
    and 39 <= daughter.genes.hue <= 55

  while daughter.errand == :waiting {
    spring.commons.tick()
    daughter.step(edit spring.commons, [spring.host])
  }

  expect daughter.errand == :surveying(0)
}

test "forgeries close in on a signature that holds still, and a signature runs from a forgery" {
  var commons = Commons(1), forgery = Look { ..blue, hue: 55, blotches: 80 }, signature = blue
  for _ in 0..10 {
    forgery = heredity.cuckoo_daughter(forgery, blue, edit commons.rng)
    signature = heredity.host_daughter(signature, blue, edit commons.rng)
  }

  expect forgery.difference(blue) < 100 and signature.difference(blue) > 200
}
