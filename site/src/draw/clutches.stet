// Where each egg in a nest is drawn.
import math { tau }
import ../marsh/land
import ../marsh/marsh { Marsh }
import ../rules/ledger { Seat }
import ./eggs { Pose, Posed }

pub fn in_nests(marsh: Marsh) -> List<Posed> {
  var eggs = List<Posed>()
  for seat in 0..ledger.seat_count {
    egg = marsh.commons.ledger.egg_at(seat) else continue
    eggs.push(Posed { pattern: egg.pattern, pose: seated(seat) })
  }

  eggs
}

// Eggs lie with their points toward the middle of the nest, and a little askew.
pub fn seated(seat: Seat) -> Pose {
  Pose {
    at: land.seat_at(seat),
    size: land.egg_size,
    angle: land.seat_angle(seat) + tau / 4 + 0.25,
  }
}
