test "the light is white while the cuckoos search, so that colors can be compared" {
  for second in 10..47 { expect tint(F64(second)) == white }
}

test "it's night at the turn of the year, and the light doesn't jump there" {
  (before, after) = (season.year_seconds - 0.01, season.year_seconds + 0.01)
  expect night(before) == 1 and night(after) == 1
  expect (tint(before).b - tint(after).b).abs() < 0.001 and tint(after).r < 0.3
}
