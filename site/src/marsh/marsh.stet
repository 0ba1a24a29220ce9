// The whole living marsh. It has nothing on the GPU, so it outlasts a lost one.
import ../rules/ledger
import ./commons { Commons, tick_seconds }
import ./heredity
import ./warbler { Warbler }
import ./cuckoo { Cuckoo }
import ./brood { Chick }

pub const cuckoo_count = 4

// There's one warbler for each nest, in the nests' order. `now` is in seconds, and runs smoothly
// between the birds' ticks.
pub type Marsh {
  pub readonly commons: Commons,
  pub readonly warblers: List<Warbler>,
  pub readonly cuckoos: List<Cuckoo>,
  pub readonly chicks: List<Chick> = [],
  pub readonly now: F64 = 0,
}

pub fn Marsh.new(seed: Int) -> Marsh {
  var commons = Commons(seed), warblers = List<Warbler>()
  for nest in 0..ledger.nest_count {
    warblers.push(Warbler(nest, heredity.stranger(edit commons.rng), edit commons))
  }

  var cuckoos = List<Cuckoo>()
  for _ in 0..cuckoo_count {
    model = warblers[commons.rng.below(ledger.nest_count)].genes
    cuckoos.push(Cuckoo(heredity.rough_copy(model, edit commons.rng), none, edit commons))
  }

  Marsh { commons, warblers, cuckoos }
}

pub fn Marsh.run_for(edit self, seconds: F64) {
  @now += seconds
  while @commons.now() + tick_seconds <= @now { @tick() }
}

fn Marsh.tick(edit self) {
  @commons.tick()
  for edit cuckoo in @cuckoos { cuckoo.step(edit @commons, @warblers) }
  threats = @cuckoos.filter_map(cuckoo => cuckoo.threat(@commons.now()))
  for edit warbler in @warblers { warbler.step(edit @commons, threats) }
  for nest in 0..ledger.nest_count {
    if brood.is_due(@commons, nest) {
      brood.hatch_next(edit @chicks, edit @commons, nest, @warblers[nest].mind)
    }
  }
}
