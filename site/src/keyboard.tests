import shading { Vec2, vec2 }
import test_tabs { css, wait }
import ./marsh/land
import ./marsh/seventh { dills_nest }
import ./rules/marks { Brush }
import ./visit { Visit }
import ./page/names
import ./page/tools { Tool }

with test_tabs

test "keys still zoom after a button has been pressed" {
  set_time_limit(8m)
  tab = Visit.undrawn().tab
  tab.press_in("Pause", "enter")
  expect tab.is_disabled("Zoom out")
  tab.press("+")
  expect tab.is_enabled("Zoom out")
}

test "with only a keyboard, an egg can be swapped into another nest and looked at" {
  set_time_limit(8m)
  visit = Visit.paused()
  (tab, hosts) = (visit.tab, visit.marsh.warblers)
  tab.press_in("Swap", "enter")
  at = visit.steer(land.size / 2, land.seat_at(3))
  tab.press("enter")
  _ = visit.steer(at, land.seat_at(67))
  tab.press("enter")
  tab.press("1")
  tab.press("space")
  expect tab.texts(css(".mother, .fate")) == [
    "{names.warbler(hosts[0].id)} the warbler’s",
    "It lies in {names.warbler(hosts[16].id)}’s nest.",
  ]
}

fn tab_to(visit: Visit, target: Str) {
  for _ in 0..12 {
    visit.tab.press("tab")
    if visit.tab.is_focused(target) { return }
  }

  panic("Tab doesn't reach {target}")
}

test "with only a keyboard, a host's mother's family can be followed, until Escape" {
  set_time_limit(8m)
  visit = Visit.paused(seed: 7, width: 390, height: 800)
  tab = visit.tab
  dill = visit.marsh.warblers[dills_nest].flight.posture(visit.marsh.now).at
  _ = visit.steer(visit.camera.to_world(visit.camera.window / 2), dill)
  tab.press("enter")
  expect tab.texts(css("#card h2")) == ["Dill the warbler"]

  tab_to(visit, css(".origin .name:first-of-type"))
  tab.press("enter")
  expect tab.texts(css("#card h2")) == ["Yarrow the warbler"]

  tab_to(visit, "Follow")
  tab.press("enter")
  expect tab.texts(css(".who .name")) == ["Yarrow", "Dill"] and tab.is_focused(css("#family"))

  tab.press("3")
  expect tab.attribute("Swap", "aria-pressed") == "true" and tab.is_visible("Stop following")
  expect tab.is_visible("The family")

  tab.press("escape")
  expect not tab.is_visible("Stop following") and not tab.is_visible("The family")
}

test "with only a keyboard, an egg can be painted" {
  set_time_limit(8m)
  tab = Visit.undrawn().tab
  tab.press("4")
  tab.press_in("Close", "tab")
  tab.press("enter")
  expect tab.is_enabled("Wipe clean")
}

// All that the page says after a tool has been used on a few eggs, and each has been looked at.
fn after_using(tool: Tool, by_keys: Bool) -> List<Text> {
  // They're in the nests and on the shore, and none is under a panel.
  places = [vec2(22, 22), vec2(28, 38), vec2(40, 80), vec2(46, 20)]
  var visit = Visit.undrawn(), at = land.size / 2, screens = List<Text>()
  for chosen in [tool, Tool.look] {
    visit.tab.press("{Int(chosen) + 1}")
    for place in places {
      if by_keys {
        at = visit.steer(at, place)
        visit.tab.press("enter")
      } else {
        visit.click_at(place)
      }

      wait(1s)
      screens.push(visit.tab.screen())
    }
  }

  visit.tab.close()
  screens
}

test "every tool does the same for the keyboard as for the mouse" {
  set_time_limit(8m)
  tool = each(Tool.all)
  by_mouse = after_using(tool, false)
  expect after_using(tool, true) == by_mouse and Set.of(by_mouse).size >= 4
}

test "every brush paints by the keyboard, but only while Shift is held" {
  set_time_limit(8m)
  tab = Visit.undrawn().tab
  tab.press("4")
  for brush in Brush.all {
    tab.press_in(brush.label, "enter")
    tab.press_in(css(".portrait"), "up")
    expect tab.is_disabled("Wipe clean")
    tab.press("shift+down")
    expect tab.is_enabled("Wipe clean")
    tab.press_in("Undo", "enter")
  }

  tab.press_in("Color", "right")
  expect tab.value("Color") == "38" and tab.is_focused("Color")
}
