// Which marks show on a painted egg. A host counts every mark that an egg has, so it must have no
// others. Places are on the shell, as in rules/marks.stet.
import shading { Vec2, direction }
import ../rules/marks { Brush, Mark }

// Whether a new mark would show among those that are already there.
pub fn would_show(mark: Mark, earlier: [Mark]) -> Bool {
  if not marks.is_on_shell(mark.from.vector()) or not marks.is_on_shell(mark.to.vector()) {
    return false
  }

  (middle, reach) = (mark.middle(), max(F32(mark.radius) / 1000, least_patch))
  near = earlier.filter(other => other.comes_within(reach, middle))
  if near.any(other => other.brush == mark.brush and other.covers(middle)) { return false }
  if near.any(other => gives_way(mark, other)) { return false }

  // A line stops at a blotch and at another line, and speckles are never dense enough to hide it.
  mark.brush == :scrawl or not is_dark(middle, reach, near)
}

table boldness(brush: Brush) -> Int {
  :speckle => 0
  :scrawl  => 1
  :blotch  => 2
}

// A mark's middle needs this much room round it, since nothing can be seen in a narrower gap.
const sliver: F32 = 0.006

// Where one brush's mark covers the middle of another's, the finer of the two goes, whichever was
// painted first.
pub fn gives_way(mark: Mark, other: Mark) -> Bool {
  boldness(mark.brush) < boldness(other.brush)
    and (other.comes_within(sliver, mark.middle()) or mark.covers(other.middle()))
}

// Even the smallest speckle is lost if there's too much ink within this distance of it.
const least_patch: F32 = 0.1

// In radians. Places that are each turned this far from the last never line up, like the seeds of a
// sunflower.
const golden_angle: F32 = 2.4

// Places that are evenly spread over a circle of radius 1.
const probes =
  List.filled_by(30, k => direction(F32(k) * golden_angle) * ((F32(k) + 0.5) / 30).sqrt())

// Whether less than a quarter of a circle is bare shell.
fn is_dark(middle: Vec2, radius: F32, ink: [Mark]) -> Bool {
  bare = probes
    .map(probe => middle + probe * radius)
    .count(at => marks.is_on_shell(at) and not ink.any(mark => mark.covers(at)))
  bare * 4 < probes.size
}
