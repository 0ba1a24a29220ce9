test "a wide window shows the whole marsh, in its middle" {
  var camera = Camera()
  camera.resize(vec2(2000, 1000), 100)
  expect camera.to_window(vec2(0, 0)) == vec2(200, 0)
  expect camera.to_world(vec2(1800, 1000)) == vec2(160, 100)
}

test "a phone shows less of it, so that the eggs can be seen" {
  var camera = Camera()
  camera.resize(vec2(390, 810), 100)
  expect camera.view().size == vec2(65, 135)
}

test "zooming keeps the same place under the pointer" {
  var camera = Camera()
  camera.follow(vec2(400, 240), vec2(400, 240), 2)
  expect camera.scale() == 16 and camera.to_world(vec2(400, 240)) == vec2(50, 30)
}

test "the view can be dragged down a long shore, and no further" {
  var camera = Camera()
  camera.resize(vec2(1280, 800), 500)
  camera.follow(vec2(0, 0), vec2(0, -1_000_000), 1)
  expect camera.to_world(vec2(0, 800)).y == 510
}
