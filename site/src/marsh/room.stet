// Where the brushes can still leave a mark on a painted egg.
import shading { Vec2, vec2 }
import ../rules/marks { Brush }
import ./painting { Painting }

// Which of the brushes have room, and whether any has at each end.
pub data Room { brushes: List<Brush>, is_top_open: Bool, is_point_open: Bool }

// Places all over the shell, an eighth of a half length apart.
const places =
  List.filled_by(13 * 17, k => vec2(F32(k % 13 - 6), F32(k / 13 - 8)) / 8).filter(marks.is_on_shell)

// A gap or two is too hard to find to be called room.
const fewest_places = 3

// A mark that's over halfway to an end takes the crown that way, wherever the others are.
pub fn Room.of(work: Painting) -> Room {
  (top, point) = (places.filter(at => at.y < -0.5), places.filter(at => at.y > 0.5))
  brushes = Brush.all.filter(brush => has_room(work, brush, places))
  Room {
    brushes,
    is_top_open: brushes.any(brush => has_room(work, brush, top)),
    is_point_open: brushes.any(brush => has_room(work, brush, point)),
  }
}

// It tries the brush on a copy, so the answer can't differ from what the brush would do.
fn has_room(work: Painting, brush: Brush, among: [Vec2]) -> Bool {
  var trial = copy work, found = 0
  for at in among {
    // A scrawl only marks as it moves, so the brush comes from one step to the left.
    trial.dab(brush, at - vec2(painting.spacing(brush), 0), at)
    if trial.marks == work.marks { continue }
    found += 1
    if found == fewest_places { return true }
    trial.marks = work.marks
  }

  false
}
