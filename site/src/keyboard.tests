import shading { Vec2, vec2 }
import test_tabs { css, wait }
import ./marsh/land
import ./visit { Visit }
import ./page/names

with test_tabs

// Takes the crosshair from one place to another, to within the two units that an arrow moves it.
fn steer(visit: Visit, from: Vec2, to: Vec2) -> Vec2 {
  steps = ((to - from) / 2).map(part => part.round())
  for (count, back, forth) in [(steps.x, "left", "right"), (steps.y, "up", "down")] {
    (key, presses) = (if count < 0 { back } else { forth }, count.abs().to_int_clamped())
    for _ in 0..presses / 5 { visit.tab.press("shift+{key}") }
    for _ in 0..presses % 5 { visit.tab.press(key) }
  }

  from + steps * 2
}

test "keys still zoom after a button has been pressed" {
  set_time_limit(8m)
  tab = Visit.undrawn().tab
  tab.press_in("Pause", "enter")
  expect tab.is_disabled("Zoom out")
  tab.press("+")
  expect tab.is_enabled("Zoom out")
}

test "with only a keyboard, an egg can be swapped into another nest and looked at" {
  set_time_limit(8m)
  visit = Visit.undrawn()
  (tab, hosts) = (visit.tab, visit.marsh.warblers)
  tab.press("p")
  tab.press_in("Swap", "enter")
  at = steer(visit, land.size / 2, land.seat_at(3))
  tab.press("enter")
  _ = steer(visit, at, land.seat_at(67))
  tab.press("enter")
  tab.press("1")
  tab.press("space")
  expect tab.texts(css(".mother, .fate")) == [
    "{names.warbler(hosts[0].id)} the warbler’s",
    "It lies in {names.warbler(hosts[16].id)}’s nest.",
  ]
}

test "with only a keyboard, an egg can be painted" {
  set_time_limit(8m)
  tab = Visit.undrawn().tab
  tab.press("4")
  tab.press_in("Close", "tab")
  tab.press("enter")
  expect tab.is_enabled("Wipe clean")
}
