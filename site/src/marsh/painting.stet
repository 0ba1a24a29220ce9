// An egg that the viewer is painting, and the marks that each brush makes. Places are on the shell,
// as in rules/marks.stet.
import math { tau }
import shading { Vec2, direction, mix, random, vec2 }
import ../rules/look { Level }
import ../rules/marks { Brush, Mark, Spot }
import ../rules/pattern { Pattern }
import ./visibility

// This is several times what it takes to reach the top of every scale.
pub const most_marks = 1200

pub data Painting { hue: Level = 37, depth: Level = 35, ink: Level = 40, marks: List<Mark> = [] }

// Like a bird, the viewer has one ink for the whole egg, so changing it changes every mark.
pub fn Painting.pattern(self) -> Pattern {
  Pattern.painted(@hue, @depth, @marks.map(mark => Mark { ..mark, ink: @ink }))
}

pub fn Painting.is_bare(self) -> Bool { @marks.is_empty() }

// A brush that's touching the shell. `at` is where it last left a mark.
pub data Touch { brush: Brush, at: Vec2 }

// How far each brush travels between marks.
internal table spacing(brush: Brush) -> F32 {
  :speckle => 0.09
  :blotch  => 0.3
  :scrawl  => 0.04
}

pub fn Painting.touch(edit self, touch: Touch) { @dab(touch.brush, touch.at, touch.at) }

// The marks are evenly spaced, however fast the hand moves.
pub fn Painting.drag(edit self, edit touch: Touch, to: Vec2) {
  while (to - touch.at).length() >= spacing(touch.brush) {
    next = touch.at + (to - touch.at).normalize_or_zero() * spacing(touch.brush)
    @dab(touch.brush, touch.at, next)
    touch.at = next
  }
}

const speckles_per_dab = 3

// Each speckle takes one roll for its direction, one for its distance and one for its size.
const rolls_per_dab = speckles_per_dab * 3

// Leaves the marks of one step of a brush. Only a scrawl cares where it came from.
internal fn Painting.dab(edit self, brush: Brush, from: Vec2, to: Vec2) {
  match brush {
    :speckle => for k in 0..speckles_per_dab {
      at = to + direction(@roll(k) * tau) * (@roll(k + speckles_per_dab).sqrt() * 0.3)
      @add(brush, at, at, mix(14, 34, @roll(k + speckles_per_dab * 2).powi(2)))
    }
    :blotch => @add(brush, to, to, mix(85, 170, @roll(0)))
    :scrawl => if to != from { @add(brush, from, to, 16) }
  }
}

// A mark that wouldn't show is left off, and any that it hides are rubbed out.
fn Painting.add(edit self, brush: Brush, from: Vec2, to: Vec2, radius: F32) {
  size = u8(radius.to_int_clamped(1, 255))
  mark = Mark { brush, from: Spot.of(from), to: Spot.of(to), radius: size, ink: @ink }
  if @marks.size >= most_marks or not visibility.would_show(mark, @marks) { return }
  @marks.retain(earlier => not visibility.gives_way(earlier, mark))
  @marks.push(mark)
}

// A random number from 0 to 1, which is always the same for the same `k` and count of marks. Each
// count has its own run of them, so that one dab isn't a copy of the last.
fn Painting.roll(self, k: Int) -> F32 { random(@marks.size * rolls_per_dab + k) }
