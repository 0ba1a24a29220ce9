fn dab(brush: Brush, y: i16, radius: u8, ink: Level) -> Mark {
  Mark { brush, from: Spot { x: 0, y }, to: Spot { x: 0, y }, radius, ink }
}

test "a bare shell has only its color" {
  expect measure(80, 30, [])
    == Look { hue: 80, depth: 30, ink: 50, speckles: 0, blotches: 0, scrawls: 0, crown: 50 }
}

test "speckles are counted, blotches go by size, and scrawls by length" {
  line = Mark { ..dab(:scrawl, -450, 10, 0), to: Spot { x: 0, y: 450 } }
  seen = measure(0, 0, List.filled(30, dab(:speckle, 0, 20, 0)) + [dab(:blotch, 0, 130, 0), line])
  expect (seen.speckles, seen.blotches, seen.scrawls) == (20, 5, 10)
}

test "a large mark counts for more of the ink and the crown than a small one" {
  seen = measure(0, 0, [dab(:blotch, -400, 195, 100), dab(:blotch, 400, 65, 20)])
  expect (seen.ink, seen.crown) == (80, 70)
}

test "a shell is wider at its blunt end" {
  expect is_on_shell(vec2(0.65, -0.5)) and not is_on_shell(vec2(0.65, 0.5))
  expect not is_on_shell(vec2(0, 1.2))
}
