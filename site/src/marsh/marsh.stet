// The whole living marsh. It has nothing on the GPU, so it outlasts a lost one.
import ../rules/ledger
import ./commons { Commons, tick_seconds }
import ./heredity
import ./warbler { Warbler }

// There's one warbler for each nest, in the nests' order. `now` is in seconds, and runs smoothly
// between the birds' ticks.
pub type Marsh {
  pub readonly commons: Commons,
  pub readonly warblers: List<Warbler>,
  pub readonly now: F64 = 0,
}

pub fn Marsh.new(seed: Int) -> Marsh {
  var commons = Commons(seed), warblers = List<Warbler>()
  for nest in 0..ledger.nest_count {
    warblers.push(Warbler(nest, heredity.stranger(edit commons.rng), edit commons))
  }

  Marsh { commons, warblers }
}

pub fn Marsh.run_for(edit self, seconds: F64) {
  @now += seconds
  while @commons.now() + tick_seconds <= @now { @tick() }
}

fn Marsh.tick(edit self) {
  @commons.tick()
  for edit warbler in @warblers { warbler.step(edit @commons, []) }
}
