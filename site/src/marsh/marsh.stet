// The whole living marsh. It has nothing on the GPU, so it outlasts a lost one. This file has what
// it holds and what's always true of it, and each of its parts has one thing that happens in it.
import shading { Vec2 }
import ../rules/ledger { Egg, Fate, Mother, NestId, Seat }
import ../rules/lineage { Bird, Family }
import ../rules/look { Look }
import ../rules/mind { Mind }
import ../rules/pattern { Pattern }
import ./brood { Chick }
import ./commons { Commons, tick_seconds }
import ./cuckoo { Cuckoo }
import ./decoy { Decoy }
import ./flight { Flight }
import ./heredity
import ./kin
import ./land
import ./nesting
import ./season { Season }
import ./shore { Row }
import ./succession
import ./warbler { Warbler }

part calendar, spring, swaps, undoing, slipping_in, finding

pub const cuckoo_count = 4

// There's one warbler for each nest, in the nests' order. `now` is in seconds, and runs smoothly
// between the birds' ticks. `departures` are the flights of the hosts who retired this spring.
// `birds` has every one who has ever come. It's kept out of the commons, where they could read it.
// So are `swaps`, which are those of this year that haven't been undone, with the latest last.
pub type Marsh {
  pub readonly commons: Commons,
  pub readonly warblers: List<Warbler>,
  pub readonly cuckoos: List<Cuckoo>,
  pub readonly birds: List<Bird>,
  pub readonly retired: Map<Int, Retired> = Map(),
  pub readonly chicks: List<Chick> = [],
  pub readonly departures: Map<Int, Flight> = Map(),
  pub readonly shore: List<Row> = [],
  pub readonly decoy: Decoy? = none,
  pub readonly now: F64 = 0,
  swaps: List<Swap> = [],
}
  claim @warblers.size == ledger.nest_count and every nest, host in @warblers { host.nest == nest }
  claim @commons.is_in_step()
  claim if @commons.ledger.is_hatching { brood.is_on_time(@commons) }
  // The birds can edit the commons, so this is what stops one from putting in another ledger.
  claim every method {
    ledger.keeps_history(old @commons.ledger.eggs, @commons.ledger.eggs)
  }
  // Every year that's over has its row on the shore, and no row is ever changed.
  claim @shore.size == @commons.ledger.year - 1 and every k, row in @shore { row.year == k + 1 }
  claim every method {
    every k, row in old @shore { k < @shore.size and identical(@shore[k], row) }
  }
  // Every bird is on record with where she came from, and no record is ever changed.
  claim @birds.size == @commons.bird_count and lineage.is_sound(@birds, @commons.ledger.eggs)
  claim every host in @warblers {
    0 <= host.id < @birds.size
      and @birds[host.id].first_year == host.first_year <= @commons.ledger.year
  }
  claim every place, cuckoo in @cuckoos {
    0 <= cuckoo.id < @birds.size and every other in 0..place { @cuckoos[other].id != cuckoo.id }
  }
  claim every method {
    every id, bird in old @birds { id < @birds.size and identical(@birds[id], bird) }
  }
  // A family that has died out stays so, and never gets another bird or egg.
  claim every method {
    every family: Family {
      if kin.is_over(old self, family) {
        kin.is_over(self, family) and kin.has_not_grown(family, old self, self)
      }
    }
  }
  // An egg can't be chosen twice, since the bird whose place it took has gone.
  claim every bird in @birds {
    if bird.egg is some(id) { is_spent(@commons.ledger.eggs[id], @warblers, @cuckoos) }
  }
  claim brood.have_hatched(@chicks, @commons.ledger.eggs)
  claim every made in @swaps {
    every id in made.eggs { id < @commons.ledger.eggs.size }
  }

pub fn Marsh.new(seed: Int) -> Marsh {
  var commons = Commons(seed), warblers = List<Warbler>(), cuckoos = List<Cuckoo>()
  var birds = List<Bird>()
  for nest in 0..ledger.nest_count {
    genes = heredity.stranger(warblers.map(host => host.genes), edit commons.rng)
    warblers.push(Warbler(nest, genes, edit commons))
    lineage.enter(edit birds, nest, none, commons.ledger)
  }

  for place in 0..cuckoo_count {
    invariant commons.bird_count == birds.size == ledger.nest_count + place

    cuckoos.push(succession.stray_cuckoo(warblers, edit commons))
    lineage.enter(edit birds, none, none, commons.ledger)
  }

  Marsh { commons, warblers, cuckoos, birds }
}

// A marsh that already has three rows on its shore, and full nests for the cuckoos to find.
pub fn Marsh.under_way(seed: Int) -> Marsh {
  var marsh = Marsh(seed)
  marsh.run_for(season.year_seconds * 3 + Season.laying.ends)
  marsh
}

// Pulls the decoy toward a place, or puts it away if there's none.
pub fn Marsh.fly_decoy(edit self, goal: Vec2?, seconds: F32) {
  if goal is some(at) {
    var flying = @decoy.take() else Decoy(at)
    flying.chase(at, seconds)
    @decoy = flying
  } else {
    @decoy = none
  }
}
