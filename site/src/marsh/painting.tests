import shading { vec2 }
import ../rules/ledger { NestId }
import ../rules/marks { layers, most_layers }
import ./marsh { Marsh }

fn stroke(brush: Brush, from: Vec2, to: Vec2, events: Int) -> Painting {
  var painting = Painting {}, touch = Touch { brush, at: from }
  painting.touch(touch)
  for k in 1..=events {
    painting.drag(edit touch, from.mix(to, F32(k) / F32(events)))
  }

  Painting { ..painting, ink: 80 }
}

test "a scrawl is as long as the stroke, whether the hand is quick or slow" {
  seen = stroke(:scrawl, vec2(-0.46, -0.3), vec2(0.47, -0.3), each(1, 200)).pattern().look
  expect (seen.scrawls, seen.speckles, seen.blotches, seen.ink, seen.crown) == (10, 0, 0, 80, 80)
}

test "each brush raises its own feature" {
  (from, to) = (vec2(0, -0.5), vec2(0, 0.5))
  (speckled, blotched) =
    (stroke(:speckle, from, to, 5).pattern().look, stroke(:blotch, from, to, 5).pattern().look)
  expect speckled.speckles == 24 and speckled.blotches == 0
  expect 13 <= blotched.blotches <= 26 and blotched.speckles == 0
}

test "paint that misses the shell leaves no mark" (brush: Brush) {
  expect stroke(brush, vec2(1.2, -1), vec2(1.2, 1), 5).marks.is_empty()
}

test "endless scribbling stops at the limit" {
  expect scribble(:scrawl, 200, 600, 1).marks.size == most_marks
}

test "advice names the feature that matters most, and the way to go" {
  model = Look.of(_ => 50)
  expect advice(Look { ..model, hue: 60, speckles: 15 }, model) == "Move the color toward red."
  expect advice(Look { ..model, hue: 55, speckles: 15 }, model) == "Add speckles."
  expect advice(Look { ..model, ink: 55 }, model) is none
}

test "dabbing one place again and again makes one blotch, and counts as one" {
  var painting = Painting {}
  for _ in 0..25 { painting.touch(Touch { brush: :blotch, at: vec2(0, 0) }) }
  expect 3 <= painting.pattern().look.blotches <= 6
}

// Strokes between random places in a patch of the shell that's this many hundredths across.
fn scribble(brush: Brush, patch: u8, strokes: Int, seed: Int) -> Painting {
  var painting = Painting {}
  for k in 0..strokes {
    var touch = Touch { brush, at: place_in(patch, seed + k * 4) }
    painting.touch(touch)
    painting.drag(edit touch, place_in(patch, seed + k * 4 + 2))
  }

  painting
}

fn place_in(patch: u8, seed: Int) -> Vec2 {
  (vec2(random(seed), random(seed + 1)) - 0.5) * (F32(patch) / 100)
}

test "however a painter goes over her work, the paint that counts is paint that shows" (
  brush: Brush,
  patch: u8,
  strokes: u8,
  seed: u16,
) {
  expect layers(scribble(brush, patch, strokes, seed).pattern().marks(), brush) <= most_layers
}

test "each brush can reach the top of its scale" {
  (speckled, blotched, scrawled) =
    (scribble(:speckle, 140, 20, 1), scribble(:blotch, 140, 20, 1), scribble(:scrawl, 140, 20, 1))
  expect speckled.pattern().look.speckles == 100 and blotched.pattern().look.blotches == 100
  expect scrawled.pattern().look.scrawls == 100
}

// The hosts of /?seed=7, as the page opens.
const cicely: NestId = 0
const flax: NestId = 9

fn memory_of(nest: NestId) -> Look {
  Marsh.under_way(7).warblers[nest].mind.memory else panic("she has had a clutch")
}

fn Painting.oddness(self, model: Look) -> Int { @pattern().look.difference(model) }

fn Painting.stroke(edit self, brush: Brush, from: Vec2, to: Vec2) {
  var touch = Touch { brush, at: from }
  @touch(touch)
  @drag(edit touch, to)
}

// Level strokes, evenly spaced down a square in the middle of the shell.
fn Painting.hatch(edit self, brush: Brush, strokes: Int, side: F32) {
  for k in 0..strokes {
    y = (F32(k) / F32(strokes - 1) - 0.5) * side
    @stroke(brush, vec2(-side / 2, y), vec2(side / 2, y))
  }
}

fn Painting.add_square(edit self) {
  @hatch(:blotch, 6, 0.9)
  @hatch(:scrawl, 37, 0.98)
}

test "speckles in a solid square of ink don't sway Flax, whichever was painted first" {
  (model, clean) = (memory_of(flax), Painting { hue: 88, depth: 64, ink: 78 })
  var square = copy clean
  square.add_square()

  var over = copy square
  over.hatch(:speckle, 20, 0.3)
  expect (over.oddness(model) - square.oddness(model)).abs() <= 10

  var under = copy clean
  under.hatch(:speckle, 20, 0.3)
  under.add_square()
  expect (under.oddness(model) - square.oddness(model)).abs() <= 30
}

test "speckles that show still fool Flax, and a copy with all three brushes fools Cicely" {
  var speckled = Painting { hue: 88, depth: 64, ink: 78 }
  expect speckled.oddness(memory_of(flax)) == 153
  speckled.hatch(:speckle, 5, 1)
  expect speckled.oddness(memory_of(flax)) < 60

  var copied = Painting { hue: 60, depth: 26, ink: 71 }
  expect copied.oddness(memory_of(cicely)) == 282
  for (brush, strokes) in [(Brush.blotch, 5), (:scrawl, 7), (:speckle, 5)] {
    copied.hatch(brush, strokes, 1.1)
  }

  expect copied.oddness(memory_of(cicely)) < 100
}
