fn dab(brush: Brush, y: i16, radius: u8, ink: Level) -> Mark {
  Mark { brush, from: Spot { x: 0, y }, to: Spot { x: 0, y }, radius, ink }
}

test "a bare shell has only its color" {
  expect measure(80, 30, [])
    == Look { hue: 80, depth: 30, ink: 50, speckles: 0, blotches: 0, scrawls: 0, crown: 50 }
}

test "speckles are counted, blotches go by size, and scrawls by length" {
  line = Mark { ..dab(:scrawl, -450, 10, 0), to: Spot { x: 0, y: 450 } }
  seen = measure(0, 0, List.filled(30, dab(:speckle, 0, 20, 0)) + [dab(:blotch, 0, 130, 0), line])
  expect (seen.speckles, seen.blotches, seen.scrawls) == (20, 5, 10)
}

test "marks past the top of a scale count for no more" {
  (enough, twice) =
    (List.filled(20, dab(:blotch, 0, 130, 0)), List.filled(40, dab(:blotch, 0, 130, 0)))
  expect measure(0, 0, enough).blotches == 100 and measure(0, 0, twice) == measure(0, 0, enough)
}

test "a large mark counts for more of the ink and the crown than a small one" {
  seen = measure(0, 0, [dab(:blotch, -400, 195, 100), dab(:blotch, 400, 65, 20)])
  expect (seen.ink, seen.crown) == (80, 70)
}

test "a shell is wider at its blunt end" {
  expect is_on_shell(vec2(0.65, -0.5)) and not is_on_shell(vec2(0.65, 0.5))
  expect not is_on_shell(vec2(0, 1.2))
}

// How thickly one brush's marks are piled up: the ink that's counted, over the ink that shows. A
// place that's under several of them shows only once. Other brushes' marks are left
// out.
pub fn layers(all: [Mark], brush: Brush) -> F32 {
  same = all.filter(mark => mark.brush == brush)
  dots = same.map(mark => (mark.from.vector().mix(mark.to.vector(), 0.5), F32(mark.radius) / 1000))
  var counted: F32 = 0, shown: F32 = 0
  for k, (middle, radius) in dots {
    for turn in 0..5 {
      at = middle + shading.direction(F32(turn) * 2.4) * (radius * sqrt((F32(turn) + 0.5) / 5))
      counted += F32(same[k].amount())
      shown += F32(same[k].amount()) / F32(dots.count(dot => (dot.0 - at).length() < dot.1))
    }
  }

  if same.is_empty() { 0 } else { counted / shown }
}

// Marks may overlap, but not so much that a shell could pass for one with far more of them.
pub const most_layers: F32 = 3

test "marks that lie apart make one layer, and a pile of them makes many" {
  expect layers([dab(:blotch, -400, 100, 0), dab(:blotch, 400, 100, 0)], :blotch) == 1
  expect layers(List.filled(8, dab(:speckle, 0, 20, 0)), :speckle) == 8
}
