// The page on a touch screen, where the browser follows each tap with a click of its own.
import shading { Vec2, vec2 }
import test_tabs { css, wait }
import ./marsh/land
import ./marsh/shore
import ./page/tools { Tool }
import ./rules/ledger
import ./visit { Visit }

with test_tabs

fn on_a_phone() -> Visit {
  visit = Visit.undrawn(seed: 7, width: 390, height: 800, has_touch_screen: true)
  visit.tab.press("p")
  visit
}

// What the card says after a tap, and a moment for it to change its mind.
fn card_at(visit: Visit, x: F64, y: F64) -> List<Text> {
  visit.tab.press("escape")
  wait(250ms)
  visit.touch(x, y)
  wait(500ms)
  visit.tab.texts(css("#card h2, .mother, .fate"))
}

test "a tap on an egg opens its card, and it takes another to press Close or a name" {
  set_time_limit(8m)
  visit = on_a_phone()
  (tab, title) = (visit.tab, "Whose egg is this?")
  expect card_at(visit, 335, 329) == [title, "Rowan the warbler’s", "It lies in her own nest."]
  tab.tap("Close")
  expect tab.count(css("#card")) == 0

  expect card_at(visit, 140, 642) == [title, "Yarrow the warbler’s", "Laid in year 1. It hatched."]
  tab.tap(css(".mother .name"))
  expect tab.texts(css("#card h2")) == ["Yarrow the warbler"]

  expect card_at(visit, 36, 558)
    == [title, "Pansy the warbler’s", "Laid in year 3. A cuckoo ate it, to make room for her own."]
}

test "a tap on a signature follows no family, and it takes another to press Follow" {
  set_time_limit(8m)
  visit = on_a_phone()
  tab = visit.tab
  tab.tap("Hurry")
  wait(12s)
  tab.tap("Pause")
  said = card_at(visit, 187, 685)
  expect said.get(1) == "Hazel the warbler’s" and said[2].starts_with("Laid in year 1.")
  expect not tab.is_visible("Stop following")

  tab.tap("Follow")
  expect tab.texts(css(".following button")) == ["Hazel’s family", "Stop following"]
}

// One egg in each nest and every third signature, of those that the first screen has clear of its
// controls.
fn eggs_in_sight(visit: Visit) -> List<Vec2> {
  var places = List.filled_by(ledger.nest_count, nest => land.seat_at(ledger.seats_in(nest)[0]))
  for year in 1..=3 {
    y = shore.row_y(year, visit.marsh.now)
    for nest in year - 1..ledger.nest_count by 3 { places.push(vec2(land.column(nest), y)) }
  }

  (near, far) = (vec2(5, 120), visit.camera.window - vec2(5, 90))
  places.map(at => visit.camera.to_window(at)).filter(pixel => pixel.max(near).min(far) == pixel)
}

// All that the page says after a tap on each egg, and whether the keys would then go to the marsh.
fn after_each_tap(tool: Tool, by_finger: Bool) -> List<(Text, Bool)> {
  visit = on_a_phone()
  tab = visit.tab
  var seen = List<(Text, Bool)>()
  for pixel in eggs_in_sight(visit) {
    tab.press("escape")
    tab.press_in("Show all", "enter")
    tab.press("{Int(tool) + 1}")
    wait(250ms)
    if tool == :paint and F64(pixel.y) > tab.bounding_box(css("aside:not(.covered)")).y - 20 {
      continue
    }

    if by_finger {
      visit.touch(F64(pixel.x), F64(pixel.y))
    } else {
      visit.tap(visit.camera.to_world(pixel))
    }

    wait(250ms)
    seen.push((tab.screen(), tab.is_focused(css(".marsh"))))
  }

  tab.close()
  seen
}

test "wherever a tap brings up a card or aims the easel, a finger does just what a mouse does" {
  set_time_limit(8m)
  tool = each(Tool.look, Tool.paint)
  (by_finger, by_mouse) = (after_each_tap(tool, true), after_each_tap(tool, false))
  expect by_finger.size == by_mouse.size and by_mouse.size >= 2
  for k, seen in by_finger { expect (k, seen) == (k, by_mouse[k]) }
}
