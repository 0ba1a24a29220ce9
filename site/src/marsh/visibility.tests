import shading { vec2 }
import ../rules/ledger { NestId }
import ../rules/look { Look }
import ../rules/marks { layers, most_layers }
import ./painter { Coat, Coats, hatch, oddness, painted_with, scribble, scribbled }
import ./painting { Painting, Touch }
import ./seventh { cicelys_nest, flaxs_nest, seventh_marsh }

test "dabbing one place again and again makes one blotch, and counts as one" {
  var painting = Painting {}
  for _ in 0..25 { painting.touch(Touch { brush: :blotch, at: vec2(0, 0) }) }
  expect 3 <= painting.pattern().look.blotches <= 6
}

test "however a painter goes over her work, the paint that counts is paint that shows" (
  brush: Brush,
  patch: u8,
  strokes: u8,
  seed: u16,
) {
  expect layers(scribbled(brush, patch, strokes, seed).pattern().marks(), brush) <= most_layers
}

fn memory_of(nest: NestId) -> Look {
  seventh_marsh(4).warblers[nest].mind.memory else panic("she has had a clutch")
}

fn add_square(edit work: Painting) {
  hatch(edit work, :blotch, 6, 0.9)
  hatch(edit work, :scrawl, 37, 0.98)
}

test "speckles in a solid square of ink don't sway Flax, whichever was painted first" {
  (model, clean) = (memory_of(flaxs_nest), Painting { hue: 88, depth: 64, ink: 78 })
  var square = copy clean
  add_square(edit square)

  var over = copy square
  hatch(edit over, :speckle, 20, 0.3)
  expect (oddness(over, model) - oddness(square, model)).abs() <= 10

  var under = copy clean
  hatch(edit under, :speckle, 20, 0.3)
  add_square(edit under)
  expect (oddness(under, model) - oddness(square, model)).abs() <= 30
}

test "speckles that show still fool Flax, and a copy with all three brushes fools Cicely" {
  var speckled = Painting { hue: 88, depth: 64, ink: 78 }
  expect oddness(speckled, memory_of(flaxs_nest)) == 153
  hatch(edit speckled, :speckle, 5, 1)
  expect oddness(speckled, memory_of(flaxs_nest)) < 60

  var copied = Painting { hue: 60, depth: 26, ink: 71 }
  expect oddness(copied, memory_of(cicelys_nest)) == 282
  for (brush, strokes) in [(Brush.blotch, 4), (:scrawl, 10), (:speckle, 7)] {
    hatch(edit copied, brush, strokes, 1.1)
  }

  expect oddness(copied, memory_of(cicelys_nest)) < 100
}

// The share of a mark that's on the shell, where no other brush has put ink, on a fine grid.
fn share_that_shows(mark: Mark, all: [Mark]) -> F32 {
  (middle, reach) = (mark.from.vector(), F32(mark.radius) / 1000 + 0.04)
  others = all.filter(
    other => other.brush != mark.brush
      and (other.from.vector() - middle).length() < reach + F32(other.radius) / 1000 + 0.04
  )
  span = if mark.brush == :scrawl { reach } else { reach - 0.04 }
  inked = List
    .filled_by(625, k => middle + (vec2(F32(k % 25), F32(k / 25)) / 12 - 1) * span)
    .filter(at => mark.covers(at))
  F32(inked.count(at => marks.is_on_shell(at) and not others.any(other => other.covers(at))))
    / F32(inked.size)
}

test "whatever is painted, in whatever order, every mark that a host counts can be seen" (
  coats: Coats,
) {
  counted = painted_with(coats).pattern().marks()
  for mark in counted { expect share_that_shows(mark, counted) > 0.04 }
}

test "a speckle isn't left in a sliver between other marks" {
  counted = painted_with([
    Coat { brush: :scrawl, patch: 55, strokes: 2, seed: 23665 },
    Coat { brush: :speckle, patch: 218, strokes: 24, seed: 53094 },
    Coat { brush: :blotch, patch: 65, strokes: 6, seed: 50542 },
    Coat { brush: :scrawl, patch: 154, strokes: 2, seed: 14154 },
  ]).marks
  expect counted.all(mark => share_that_shows(mark, counted) > 0.04)

  var hatched = scribbled(:speckle, 20, 20, 1)
  hatch(edit hatched, :scrawl, 26, 0.95)
  expect hatched.pattern().look.speckles == 0
}

// Which places on a fine grid round the middle of the shell have ink on them.
fn picture_of(work: Painting) -> List<Bool> {
  places = List.filled_by(1600, k => (vec2(F32(k % 40), F32(k / 40)) - 19.5) / 50)
  places.map(at => work.marks.any(mark => mark.covers(at)))
}

test "on any brush's thickest ink, no brush changes an egg's look more than it changes its picture" {
  var solid = scribbled(each(Brush.all), 60, 600, 1)
  (before, picture) = (solid.pattern().look, picture_of(solid))
  scribble(edit solid, each(Brush.all), 10, 30, 2)
  var changed = 0
  for k, is_inked in picture_of(solid) {
    if is_inked != picture[k] { changed += 1 }
  }

  expect solid.pattern().look.difference(before) <= changed + 2
}
