import ../rules/ledger

test "a wide window shows the whole marsh, in its middle" {
  var camera = Camera()
  camera.resize(vec2(2000, 1000), 100)
  expect camera.to_window(vec2(0, 0)) == vec2(200, 0)
  expect camera.to_world(vec2(1800, 1000)) == vec2(160, 100)
}

test "a phone shows less of it, so that the eggs can be seen" {
  var camera = Camera()
  camera.resize(vec2(390, 810), 100)
  expect camera.view().size == vec2(65, 135)
}

test "zooming keeps the same place under the pointer" {
  var camera = Camera()
  camera.follow(vec2(400, 240), vec2(400, 240), 2)
  expect camera.scale() == 16 and camera.to_world(vec2(400, 240)) == vec2(50, 30)
}

test "the view can be dragged down a long shore, and no further" {
  var camera = Camera()
  camera.resize(vec2(1280, 800), 500)
  camera.follow(vec2(0, 0), vec2(0, -1_000_000), 1)
  expect camera.to_world(vec2(0, 800)).y == 510
}

test "any nest or egg can be brought out from under a panel, at any zoom" (nest: ledger.NestId) {
  (window, near, far) = each(
    (vec2(390, 800), vec2(0, 100), vec2(0, 590)),
    (vec2(1280, 800), vec2(362, 64), vec2(0, 0)),
    (vec2(800, 390), vec2(0, 100), vec2(362, 0)),
  )
  (at, radius) =
    each((land.nest_at(nest), land.nest_radius), (vec2(land.column(nest), 493), F32(3)))
  var camera = Camera()
  camera.resize(window, 500, cover: Cover { near, far, has_panel: true })
  camera.follow(window / 2, window / 2, each(1, 5))
  camera.uncover(at, radius)
  (pixel, reach) = (camera.to_window(at), radius * camera.scale() - 1)
  expect near.x < pixel.x - reach and pixel.x + reach < window.x - far.x
  expect near.y < pixel.y - reach and pixel.y + reach < window.y - far.y
}

test "the view doesn't move for a panel that hides nothing" {
  var camera = Camera()
  camera.resize(vec2(1280, 800), 100, cover: Cover { far: vec2(362, 0), has_panel: true })
  camera.uncover(land.nest_at(7), land.nest_radius)
  expect camera.is_home()
}
