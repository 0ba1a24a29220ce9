// How a bird marks an egg. Her genes say how much of each mark she lays down, and chance says
// where.
import math { tau }
import random { Rng }
import shading { Vec2, direction, vec2 }
import ./look { Look }
import ./marks { Brush, Mark, Spot }

// No laid egg is quite bare, so its ink and its crown can always be seen.
const fewest_speckles = 12
const scrawl_step: F32 = 0.075

// `lean` is how far the marks so far have strayed toward the point. The next goes the other way,
// so that even a few of them are centered where the genes say.
type Gland { genes: Look, rng: Rng, marks: List<Mark> = [], lean: F32 = 0 }

// The same genes and seed always give the same marks.
pub fn lay_down(genes: Look, seed: Int) -> List<Mark> {
  var gland = Gland { genes, rng: random.new(seed) }
  gland.add_blotches()
  gland.add_scrawls()
  gland.add_speckles()
  gland.marks
}

fn Gland.add_blotches(edit self) {
  var left = @genes.blotches * Brush.blotch.full / 100
  while left >= 30 {
    radius = min(@rng.between(50, 120 + @genes.blotches), left)
    at = @choose_place()
    @add(:blotch, at, at, radius)
    left -= radius
  }
}

fn Gland.add_scrawls(edit self) {
  var left = @genes.scrawls * Brush.scrawl.full / 100 / 75
  while left > 0 {
    steps = min(@rng.between(8, 22), left)
    @add_scrawl(steps)
    left -= steps
  }
}

// The egg turns while the ink is wet, so a line wanders, loops, and swells in its middle.
fn Gland.add_scrawl(edit self, steps: Int) {
  home = vec2(0, @middle())
  var at = @choose_place().mix(home, 0.25), heading = @roll() * tau, curl: F32 = 0
  for step in 0..steps {
    curl = curl * 0.7 + (@roll() - 0.5) * 1.3
    heading += curl
    if not @has_room_at(at + direction(heading) * scrawl_step) {
      heading = (home.y - at.y).atan2(home.x - at.x)
    }

    next = at + direction(heading) * scrawl_step
    @add(:scrawl, at, next, 9 + min(min(step, steps - step) * 2, 12))
    at = next
  }
}

// A line stays on the shell, and turns back sooner on the side that already has too much ink.
fn Gland.has_room_at(self, at: Vec2) -> Bool {
  offset = at.y - @middle()
  is_heavy_side = offset * @lean > 0 and @lean.abs() > 2000
  marks.is_on_shell(at) and offset.abs() < (if is_heavy_side { 0.2 } else { @spread() })
}

fn Gland.add_speckles(edit self) {
  for _ in 0..max(@genes.speckles * Brush.speckle.full / 100, fewest_speckles) {
    at = @choose_place(is_stray: @rng.chance(0.15))
    @add(:speckle, at, at, 14 + @rng.below(6) * @rng.below(6))
  }
}

fn Gland.add(edit self, brush: Brush, from: Vec2, to: Vec2, radius: Int) {
  ink = (@genes.ink + @rng.between(-6, 6)).clamp(0, 100)
  mark = Mark { brush, from: Spot.of(from), to: Spot.of(to), radius: u8(radius), ink }
  @lean += (from.y - @middle()) * F32(mark.weight())
  @marks.push(mark)
}

// A stray mark may land anywhere on its side of the middle, which softens the edge of the crown.
fn Gland.choose_place(edit self, is_stray: Bool = false) -> Vec2 {
  side: F32 = if @lean > 0 { -1 } else { 1 }
  room = if is_stray { 0.92 - @middle() * side } else { @spread() }
  y = @middle() + side * room * @roll()
  vec2((@roll() * 1.9 - 0.95) * marks.half_width(y), y)
}

fn Gland.middle(self) -> F32 { F32((50 - @genes.crown) * marks.crown_step) / 1000 }

// The nearer the marks are to one end, the more tightly they're packed.
fn Gland.spread(self) -> F32 { 0.92 - @middle().abs() }

fn Gland.roll(edit self) -> F32 { F32(@rng.float()) }
