test "a wide window shows the whole marsh, in its middle" {
  var camera = Camera()
  camera.resize(vec2(2000, 1000))
  expect camera.to_window(vec2(0, 0)) == vec2(200, 0)
  expect camera.to_world(vec2(1800, 1000)) == vec2(160, 100)
}

test "a phone shows less of it, so that the eggs can be seen" {
  var camera = Camera()
  camera.resize(vec2(390, 810))
  expect camera.view().size == vec2(65, 135)
}
