// An egg that the viewer is painting. Places are on the shell, as in rules/marks.stet.
import math { tau }
import shading { Vec2, direction, mix, random, vec2 }
import ../rules/look { Level }
import ../rules/marks { Brush, Mark, Spot }
import ../rules/pattern { Pattern }

// This is several times what it takes to reach the top of every scale.
pub const most_marks = 1200

pub data Painting { hue: Level = 37, depth: Level = 35, ink: Level = 40, marks: List<Mark> = [] }

// Like a bird, the viewer has one ink for the whole egg, so changing it changes every mark.
pub fn Painting.pattern(self) -> Pattern {
  Pattern.painted(@hue, @depth, @marks.map(mark => Mark { ..mark, ink: @ink }))
}

pub fn Painting.is_bare(self) -> Bool { @marks.is_empty() }

// A brush that's touching the shell. `at` is where it last left a mark.
pub data Touch { brush: Brush, at: Vec2 }

// How far each brush travels between marks.
internal table spacing(brush: Brush) -> F32 {
  :speckle => 0.09
  :blotch  => 0.3
  :scrawl  => 0.04
}

pub fn Painting.touch(edit self, touch: Touch) { @dab(touch.brush, touch.at, touch.at) }

// The marks are evenly spaced, however fast the hand moves.
pub fn Painting.drag(edit self, edit touch: Touch, to: Vec2) {
  while (to - touch.at).length() >= spacing(touch.brush) {
    next = touch.at + (to - touch.at).normalize_or_zero() * spacing(touch.brush)
    @dab(touch.brush, touch.at, next)
    touch.at = next
  }
}

// Leaves the marks of one step of a brush. Only a scrawl cares where it came from.
internal fn Painting.dab(edit self, brush: Brush, from: Vec2, to: Vec2) {
  match brush {
    :speckle => for k in 0..3 {
      at = to + direction(@roll(k) * tau) * (@roll(k + 3).sqrt() * 0.3)
      @add(brush, at, at, mix(14, 34, @roll(k + 6).powi(2)))
    }
    :blotch => @add(brush, to, to, mix(85, 170, @roll(0)))
    :scrawl => if to != from { @add(brush, from, to, 16) }
  }
}

// A host counts every mark on an egg, so one that wouldn't show is left off, or rubbed out.
fn Painting.add(edit self, brush: Brush, from: Vec2, to: Vec2, radius: F32) {
  size = u8(radius.to_int_clamped(1, 255))
  mark = Mark { brush, from: Spot.of(from), to: Spot.of(to), radius: size, ink: @ink }
  if not @takes(mark) { return }
  @marks.retain(earlier => not gives_way(earlier, mark))
  @marks.push(mark)
}

fn Painting.takes(self, mark: Mark) -> Bool {
  if @marks.size >= most_marks { return false }
  if not marks.is_on_shell(mark.from.vector()) or not marks.is_on_shell(mark.to.vector()) {
    return false
  }

  (middle, reach) = (mark.middle(), max(F32(mark.radius) / 1000, least_patch))
  near = @marks.filter(other => other.comes_within(reach, middle))
  if near.any(other => other.brush == mark.brush and other.covers(middle)) { return false }
  if near.any(other => gives_way(mark, other)) { return false }

  // A line stops at a blotch and at another line, and speckles are never dense enough to hide it.
  mark.brush == :scrawl or not is_dark(middle, reach, near)
}

table boldness(brush: Brush) -> Int {
  :speckle => 0
  :scrawl  => 1
  :blotch  => 2
}

// A mark's middle needs this much room round it, since nothing can be seen in a narrower gap.
const sliver: F32 = 0.006

// Where one brush's mark covers the middle of another's, the finer of the two goes, whichever was
// painted first.
fn gives_way(mark: Mark, other: Mark) -> Bool {
  boldness(mark.brush) < boldness(other.brush)
    and (other.comes_within(sliver, mark.middle()) or mark.covers(other.middle()))
}

// Even the smallest speckle is lost if there's too much ink within this distance of it.
const least_patch: F32 = 0.1

// Places that are evenly spread over a circle of radius 1.
const probes = List.filled_by(30, k => direction(F32(k) * 2.4) * ((F32(k) + 0.5) / 30).sqrt())

// Whether less than a quarter of a circle is bare shell.
fn is_dark(middle: Vec2, radius: F32, ink: [Mark]) -> Bool {
  bare = probes
    .map(probe => middle + probe * radius)
    .count(at => marks.is_on_shell(at) and not ink.any(mark => mark.covers(at)))
  bare * 4 < probes.size
}

fn Painting.roll(self, k: Int) -> F32 { random(@marks.size * 9 + k) }
