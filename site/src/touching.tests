// The page on a touch screen, where the browser follows each tap with a click of its own.
import shading { Vec2, vec2 }
import test_tabs { css, wait }
import ./marsh/land
import ./marsh/shore
import ./rules/ledger { NestId }
import ./visit { Visit }

with test_tabs

fn on_a_phone() -> Visit {
  Visit.paused(seed: 7, width: 390, height: 800, has_touch_screen: true)
}

// What the card says after a tap, and a moment for it to change its mind.
fn card_at(visit: Visit, pixel: Vec2) -> List<Text> {
  visit.tab.press("escape")
  wait(250ms)
  visit.touch_pixel(pixel)
  wait(500ms)
  visit.tab.texts(css("#card h2, .mother, .fate"))
}

test "a tap on an egg opens its card, and it takes another to press Close or a name" {
  set_time_limit(8m)
  visit = on_a_phone()
  (tab, title) = (visit.tab, "Whose egg is this?")
  expect card_at(visit, vec2(335, 329))
    == [title, "Rowan the warbler’s", "It lies in her own nest."]
  tab.tap("Close")
  expect tab.count(css("#card")) == 0

  expect card_at(visit, vec2(140, 642))
    == [title, "Yarrow the warbler’s", "Laid in year 1. It hatched."]
  tab.tap(css(".mother .name"))
  expect tab.texts(css("#card h2")) == ["Yarrow the warbler"]

  expect card_at(visit, vec2(36, 558))
    == [title, "Pansy the warbler’s", "Laid in year 3. A cuckoo ate it, to make room for her own."]
}

test "a tap on a signature follows no family, and it takes another to press Follow" {
  set_time_limit(8m)
  visit = on_a_phone()
  tab = visit.tab
  tab.tap("Hurry")
  wait(12s)
  tab.tap("Pause")
  said = card_at(visit, vec2(187, 685))
  expect said.get(1) == "Hazel the warbler’s" and said[2].starts_with("Laid in year 1.")
  expect not tab.is_visible("Stop following")

  tab.tap("Follow")
  expect tab.texts(css(".following button")) == ["Hazel’s family", "Stop following"]
}

// One egg in each nest and every third signature, of those that the first screen has clear of its
// controls.
fn eggs_in_sight(visit: Visit) -> List<Vec2> {
  var places = List.filled_by(ledger.nest_count, nest => land.seat_at(ledger.seats_in(nest)[0]))
  for year in 1..=3 {
    y = shore.row_y(year, visit.marsh.now)
    for nest in year - 1..ledger.nest_count by 3 { places.push(vec2(land.column(nest), y)) }
  }

  (near, far) = (vec2(5, 120), visit.camera.window - vec2(5, 90))
  places.map(at => visit.camera.to_window(at)).filter(pixel => pixel.max(near).min(far) == pixel)
}

// All that the page says after a tap on a pixel, and whether the keys would then go to the marsh.
fn after_tap(visit: Visit, pixel: Vec2, by_finger: Bool) -> (Text, Bool) {
  if by_finger { visit.touch_pixel(pixel) } else { visit.click_pixel(pixel) }
  wait(250ms)
  (visit.tab.screen(), visit.tab.is_focused(css(".marsh")))
}

fn after_looking(visit: Visit, pixel: Vec2, by_finger: Bool) -> (Text, Bool) {
  visit.tab.press("escape")
  visit.tab.press_in("Show all", "enter")
  wait(250ms)
  after_tap(visit, pixel, by_finger)
}

test "on any egg, a finger's tap does just what a mouse's does" {
  set_time_limit(8m)
  visit = on_a_phone()
  expect eggs_in_sight(visit).size >= 12
  for pixel in eggs_in_sight(visit) {
    by_mouse = after_looking(visit, pixel, false)
    expect by_mouse.0.contains("[Follow]")
    expect (pixel, after_looking(visit, pixel, true)) == (pixel, by_mouse)
  }
}

// The view is pulled so that the nest is at the left, which is where its easel goes.
fn after_aiming(nest: NestId, by_finger: Bool) -> (Text, Bool) {
  var visit = Visit.paused(seed: 7, width: 744, height: 1133, has_touch_screen: true)
  visit.tab.press("4")
  wait(250ms)
  visit.pull_view(vec2(-280, 0))
  seen = after_tap(visit, visit.camera.to_window(land.nest_at(nest)), by_finger)
  expect visit.tab.count(css("aside.left")) == 1
  visit.tab.close()
  seen
}

test "a tap that brings the easel across to the finger does just what a mouse's does" {
  set_time_limit(8m)
  nest = each(9, 11)
  expect after_aiming(nest, true) == after_aiming(nest, false)
}
