// The marsh that the page is showing, and how fast it runs.
import router
import shading { Vec2 }
import ../marsh/marsh { Marsh }
import ../rules/ledger { NestId, Seat }
import ../rules/pattern { Pattern }

pub table Pace | rate: F64 {
  paused       | 0
  normal       | 1
  fast         | 5
}

pub var marsh = Marsh.under_way(choose_seed())
pub var pace = Pace.normal

// The ids of the viewer's eggs, which saves a search through the whole ledger.
pub var paintings: List<Size> = []

// Each visit gets a new marsh, unless the address asks for one, as in /?seed=7.
fn choose_seed() -> Int { router.query("seed")?.to_int() else Random.below(1_000_000) }

pub fn advance(seconds: F64, is_waiting: Bool) {
  if is_waiting or @pace == :paused {
    @marsh.stand_still(seconds)
  } else {
    @marsh.run_for(seconds * @pace.rate)
  }
}

pub fn swap(from: Seat, to: Seat, dropped_at: Vec2) { @marsh.swap(from, to, dropped_at) }

pub fn undo_swap() { @marsh.undo_swap() }

pub fn slip_in(nest: NestId, pattern: Pattern) -> Size? {
  egg = try @marsh.slip_in(nest, pattern)
  @paintings.push(egg)
  egg
}

// Choosing the pace that it already has goes back to normal.
pub fn toggle_pace(chosen: Pace) {
  @pace = if @pace == chosen { :normal } else { chosen }
}

pub fn fly_decoy(goal: Vec2?, seconds: F64) { @marsh.fly_decoy(goal, F32(seconds)) }
