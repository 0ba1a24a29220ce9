// The egg that the viewer has picked up. It stays in the ledger's seat until it's put down, and the
// marsh waits meanwhile, so nothing can happen to it.
import shading { Vec2 }
import ../draw/eggs { Pose }
import ../draw/scene { Held }
import ../marsh/land
import ../rules/ledger { Seat }
import ./sight
import ./stage

pub var seat: Seat? = none

pub fn pick_up(at: Vec2) {
  found = land.seat_under(at) else return
  if stage.marsh.are_nests_open() and stage.marsh.commons.ledger.seats[found] is not none {
    @seat = found
  }
}

// The seat that the egg in hand would go to, if it's over a nest that the viewer can see there.
pub fn target(at: Vec2) -> Seat? {
  if @seat is not none and sight.shows_marsh(at) { land.seat_under(at) } else { none }
}

// Anywhere else, the egg goes back where it was.
pub fn put_down(at: Vec2) {
  to = target(at)
  from = @seat.take() else return
  stage.swap(from, to else from, at)
}

pub fn let_go() { @seat = none }

pub fn held(at: Vec2) -> Held? {
  Held { seat: try @seat, pose: Pose { at, size: land.egg_size * 1.35, angle: 0.2, height: 2.5 } }
}
