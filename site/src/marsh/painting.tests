import shading { vec2 }
import ../rules/marks { layers, most_layers }

fn stroke(brush: Brush, from: Vec2, to: Vec2, events: Int) -> Painting {
  var painting = Painting {}, touch = Touch { brush, at: from }
  painting.touch(touch)
  for k in 1..=events {
    painting.drag(edit touch, from.mix(to, F32(k) / F32(events)))
  }

  Painting { ..painting, ink: 80 }
}

test "a scrawl is as long as the stroke, whether the hand is quick or slow" {
  seen = stroke(:scrawl, vec2(-0.46, -0.3), vec2(0.47, -0.3), each(1, 200)).pattern().look
  expect (seen.scrawls, seen.speckles, seen.blotches, seen.ink, seen.crown) == (10, 0, 0, 80, 80)
}

test "each brush raises its own feature" {
  (from, to) = (vec2(0, -0.5), vec2(0, 0.5))
  (speckled, blotched) =
    (stroke(:speckle, from, to, 5).pattern().look, stroke(:blotch, from, to, 5).pattern().look)
  expect speckled.speckles == 24 and speckled.blotches == 0
  expect 13 <= blotched.blotches <= 26 and blotched.speckles == 0
}

test "paint that misses the shell leaves no mark" (brush: Brush) {
  expect stroke(brush, vec2(1.2, -1), vec2(1.2, 1), 5).marks.is_empty()
}

test "endless scribbling stops at the limit" {
  expect scribble(:scrawl, 200, 600, 1).marks.size == most_marks
}

test "advice names the feature that matters most, and the way to go" {
  model = Look.of(_ => 50)
  expect advice(Look { ..model, hue: 60, speckles: 15 }, model) == "Move the color toward red."
  expect advice(Look { ..model, hue: 55, speckles: 15 }, model) == "Add speckles."
  expect advice(Look { ..model, ink: 55 }, model) is none
}

test "dabbing one place again and again makes one blotch, and counts as one" {
  var painting = Painting {}
  for _ in 0..25 { painting.touch(Touch { brush: :blotch, at: vec2(0, 0) }) }
  expect 3 <= painting.pattern().look.blotches <= 6
}

// Strokes between random places in a patch of the shell that's this many hundredths across.
fn scribble(brush: Brush, patch: u8, strokes: Int, seed: Int) -> Painting {
  var painting = Painting {}
  for k in 0..strokes {
    var touch = Touch { brush, at: place_in(patch, seed + k * 4) }
    painting.touch(touch)
    painting.drag(edit touch, place_in(patch, seed + k * 4 + 2))
  }

  painting
}

fn place_in(patch: u8, seed: Int) -> Vec2 {
  (vec2(random(seed), random(seed + 1)) - 0.5) * (F32(patch) / 100)
}

test "however a painter goes over her work, the paint that counts is paint that shows" (
  brush: Brush,
  patch: u8,
  strokes: u8,
  seed: u16,
) {
  expect layers(scribble(brush, patch, strokes, seed).pattern().marks(), brush) <= most_layers
}

test "each brush can reach the top of its scale" {
  (speckled, blotched, scrawled) =
    (scribble(:speckle, 140, 20, 1), scribble(:blotch, 140, 20, 1), scribble(:scrawl, 140, 20, 1))
  expect speckled.pattern().look.speckles == 100 and blotched.pattern().look.blotches == 100
  expect scrawled.pattern().look.scrawls == 100
}
