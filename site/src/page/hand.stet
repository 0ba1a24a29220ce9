// The egg that the viewer has picked up. It stays in the ledger's seat until it's put down, and the
// marsh waits meanwhile, so nothing can happen to it.
import shading { Vec2 }
import ../draw/eggs { Pose }
import ../draw/scene { Held }
import ../marsh/land
import ../rules/ledger { Seat }
import ./stage

pub var seat: Seat? = none

pub fn pick_up(at: Vec2) {
  found = land.seat_under(at) else return
  if stage.marsh.are_nests_open() and stage.marsh.commons.ledger.seats[found] is not none {
    @seat = found
  }
}

// Anywhere but over a nest, the egg goes back where it was.
pub fn put_down(at: Vec2) {
  from = @seat.take() else return
  stage.swap(from, land.seat_under(at) else from, at)
}

pub fn let_go() { @seat = none }

pub fn held(at: Vec2) -> Held? {
  Held { seat: try @seat, pose: Pose { at, size: land.egg_size * 1.35, angle: 0.2, height: 2.5 } }
}
