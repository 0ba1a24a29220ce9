// The marks on a shell, and how they add up to a look. Laid eggs and painted ones are made of the
// same marks, and are measured in the same way.
//
// A shell is measured from its middle, in half lengths: y is -1 at the blunt end and 1 at the
// point.
import shading { Vec2, saturate, sqrt, vec2 }
import ./look { Level, Look }

// `full` is how much of that kind of mark it takes to reach the top of the scale.
pub table Brush | label: Str | full: Int {
  speckle       | "Speckle"  | 150
  blotch        | "Blotch"   | 2600
  scrawl        | "Scrawl"   | 9000
}

// A place on a shell, in thousandths of a half length.
pub data Spot { x: i16, y: i16 }

pub fn Spot.of(at: Vec2) -> Spot { Spot { x: thousandths(at.x), y: thousandths(at.y) } }

pub fn Spot.vector(self) -> Vec2 { vec2(F32(@x), F32(@y)) / 1000 }

fn thousandths(length: F32) -> i16 { i16((length * 1000).round().to_int_clamped(-1000, 1000)) }

// A scrawl is a chain of short lines. The other marks start and end at the same spot. `radius` is
// in thousandths too.
pub data Mark { brush: Brush, from: Spot, to: Spot, radius: u8, ink: Level }

// How much of its kind the mark is worth: one speckle, a blotch's size or a line's length.
pub fn Mark.amount(self) -> Int {
  match @brush {
    :speckle => 1
    :blotch => @radius
    :scrawl => ((@to.vector() - @from.vector()).length() * 1000).round().to_int_clamped(0, 3000)
  }
}

// How much the mark catches the eye, on a scale that all the brushes share.
pub fn Mark.weight(self) -> Int { @amount() * 100_000 / @brush.full }

pub fn Mark.middle(self) -> Vec2 { @from.vector().mix(@to.vector(), 0.5) }

pub fn Mark.covers(self, at: Vec2) -> Bool { @comes_within(0, at) }

pub fn Mark.comes_within(self, gap: F32, at: Vec2) -> Bool {
  (offset, line) = (at - @from.vector(), @to.vector() - @from.vector())
  along = if @from == @to { 0 } else { saturate(offset.dot(line) / line.length_squared()) }
  ((offset - line * along).length() - gap) * 1000 < F32(@radius)
}

// An egg is a ball that's been squeezed sideways by this much, and more so toward its point.
pub fn girth(y: F32) -> F32 { 0.74 * (1 - 0.15 * y) }

pub fn half_width(y: F32) -> F32 { girth(y) * sqrt(max(1 - y * y, 0)) }

pub fn is_on_shell(at: Vec2) -> Bool { at.x.abs() < half_width(at.y) }

// Each level of `crown` moves the middle of the marks this many thousandths toward the blunt end.
pub const crown_step = 10

// What a bird sees in a shell of this color with these marks.
pub fn measure(hue: Level, depth: Level, marks: [Mark]) -> Look {
  Look.of(feature => match feature {
    :hue => hue
    :depth => depth
    :ink => weighted_average(marks, mark => mark.ink) else 50
    :speckles => coverage(marks, :speckle)
    :blotches => coverage(marks, :blotch)
    :scrawls => coverage(marks, :scrawl)
    :crown => 50 - (weighted_average(marks, mark => mark.from.y) else 0) / crown_step
  })
}

fn coverage(marks: [Mark], brush: Brush) -> Int {
  marks.sum(mark => if mark.brush == brush { mark.amount() } else { 0 }) * 100 / brush.full
}

fn weighted_average(marks: [Mark], value: fn(Mark) -> Int) -> Int? {
  total = marks.sum(mark => mark.weight())
  if total == 0 { return none }
  (marks.sum(mark => mark.weight() * value(mark)) + total / 2).floor_div(total)
}
