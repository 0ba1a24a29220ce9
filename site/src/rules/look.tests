fn even(level: Level) -> Look { Look.of(_ => level) }

test "color counts four times as much as any other feature" (feature: Feature) {
  changed = Look.of(other => if other == feature { 57 } else { 50 })
  expect changed.level(feature) == 57
  expect changed.difference(even(50)) == (if feature == :hue { 28 } else { 7 })
}

test "a difference is the same from either side" (a: Look, b: Look) {
  expect a.difference(b) == b.difference(a)
}

test "every egg in a clutch counts toward its average" {
  expect average([even(10), even(20), even(90)]) == even(40)
}

test "a clutch of identical eggs looks like any one of them" (look: Look) {
  expect average([look, look, look, look]) == look
}
