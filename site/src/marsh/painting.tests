import ../rules/look { Look }
import ./painter { oddness, place_in, scribbled, stroke }
import ./seventh { seventh_marsh }

fn dragged(brush: Brush, from: Vec2, to: Vec2, events: Int) -> Painting {
  var painting = Painting {}, touch = Touch { brush, at: from }
  painting.touch(touch)
  for k in 1..=events {
    painting.drag(edit touch, from.mix(to, F32(k) / F32(events)))
  }

  Painting { ..painting, ink: 80 }
}

test "a scrawl is as long as the stroke, whether the hand is quick or slow" {
  seen = dragged(:scrawl, vec2(-0.46, -0.3), vec2(0.47, -0.3), each(1, 200)).pattern().look
  expect (seen.scrawls, seen.speckles, seen.blotches, seen.ink, seen.crown) == (10, 0, 0, 80, 80)
}

test "each brush raises its own feature" {
  (from, to) = (vec2(0, -0.5), vec2(0, 0.5))
  (speckled, blotched) =
    (dragged(:speckle, from, to, 5).pattern().look, dragged(:blotch, from, to, 5).pattern().look)
  expect speckled.speckles == 24 and speckled.blotches == 0
  expect 13 <= blotched.blotches <= 26 and blotched.speckles == 0
}

test "paint that misses the shell leaves no mark" (brush: Brush) {
  expect dragged(brush, vec2(1.2, -1), vec2(1.2, 1), 5).marks.is_empty()
}

test "endless scribbling stops at the limit" {
  expect scribbled(:scrawl, 200, 600, 1).marks.size == most_marks
}

test "each brush can reach the top of its scale" {
  (speckled, blotched, scrawled) = (
    scribbled(:speckle, 140, 20, 1),
    scribbled(:blotch, 140, 20, 1),
    scribbled(:scrawl, 140, 20, 1),
  )
  expect speckled.pattern().look.speckles == 100 and blotched.pattern().look.blotches == 100
  expect scrawled.pattern().look.scrawls == 100
}

test "a finer mark gives way to a bolder one in just the same way, whichever came first" {
  (fine, bold) =
    each((Brush.speckle, Brush.scrawl), (Brush.speckle, Brush.blotch), (Brush.scrawl, Brush.blotch))
  (fines, bolds) = (scribbled(fine, 100, 4, 1).marks, scribbled(bold, 100, 4, 9).marks)
  (left, other) = (repainted(fines + bolds), repainted(bolds + fines))
  expect Set.of(left) == Set.of(other) and bolds.size < left.size < bolds.size + fines.size
}

fn repainted(all: [Mark]) -> List<Mark> {
  var painting = Painting {}
  for mark in all {
    (from, to) = (mark.from.vector(), mark.to.vector())
    painting.add(mark.brush, from, to, F32(mark.radius))
  }

  painting.marks
}

// She matches the dyes, and then tries short strokes of each brush, undoing any that doesn't help.
fn careful_copy(model: Look) -> Painting {
  var best = Painting { hue: model.hue, depth: model.depth, ink: model.ink }
  for k in 0..1200 {
    brush = Brush.all.reversed()[k / 200 % 3]
    from = place_in(140, k * 4) * vec2(1, 0.8) + vec2(0, F32(50 - model.crown) / 100)
    var tried = best
    stroke(edit tried, brush, from, from + place_in(40, k * 4 + 2))
    if oddness(tried, model) < oddness(best, model) { best = tried }
  }

  best
}

test "a careful painter can fool every host in a marsh, however frightened" {
  for host in seventh_marsh(4).warblers {
    model = host.mind.memory else panic("she has had a clutch")
    expect (host.nest, oddness(careful_copy(model), model) <= 30) == (host.nest, true)
  }
}

test "a careful painter can fool a host whatever she remembers" (model: Look) {
  expect oddness(careful_copy(model), model) <= 100
}

test "a careful painter can fool a host whose eggs are as crowded as can be" {
  model = Look { ..Look.of(_ => 100), crown: each(0, 50, 100) }
  expect oddness(careful_copy(model), model) <= 100
}
