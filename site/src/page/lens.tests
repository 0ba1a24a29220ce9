import random
import test_tabs { BrowserTab, BoundingBox, css, wait }
import ../visit { Visit }

with test_tabs

// The years' labels slide to stay in the window, but the pins that hold them are fixed to the
// shore, so they tell where the view is.
fn landmarks(tab: BrowserTab) -> List<BoundingBox> {
  wait(250ms)
  labels = css(".pinned:has(.row-year)")
  if tab.count(labels) == 0 { [] } else { tab.bounding_boxes(labels) }
}

test "Show all is lit far down the shore, and brings the first screen back" {
  set_time_limit(8m)
  by_keys = each(false, true)
  var visit = Visit.undrawn(seed: 7, width: 1280, height: 800)
  tab = visit.tab
  expect tab.is_disabled("Show all")

  visit.hurry_to(10)
  first_screen = landmarks(tab)
  expect tab.is_disabled("Show all")

  if by_keys {
    for _ in 0..8 { tab.press("shift+down") }
  } else {
    visit.pull_view(vec2(0, -600), from_pixel: vec2(90, 680))
  }

  expect landmarks(tab) != first_screen and tab.is_visible("Year 1")
  expect tab.is_enabled("Show all") and tab.is_disabled("Zoom out")

  tab.click("Show all")
  expect landmarks(tab) == first_screen and tab.is_disabled("Show all")
}

test "on a phone, Show all is lit after a drag sideways" {
  set_time_limit(8m)
  var visit = Visit.undrawn(seed: 7, width: 390, height: 800)
  tab = visit.tab
  first_screen = landmarks(tab)
  expect tab.is_visible("Show all") and tab.is_disabled("Show all")

  visit.pull_view(vec2(200, 0), from_pixel: vec2(90, 150))
  expect landmarks(tab) != first_screen and tab.is_enabled("Show all")

  tab.click("Show all")
  expect landmarks(tab) == first_screen and tab.is_disabled("Show all")
}

type Move = drag_across | drag_up | there_and_back | fingers | wheel | zoom_keys | arrows | nudge

// `way` is 1 or -1.
fn make(move: Move, way: F64, edit visit: Visit) {
  (tab, marsh) = (visit.tab, css(".marsh"))
  match move {
    :drag_across => visit.pull_view(vec2(60, 0) * F32(way))
    :drag_up => visit.pull_view(vec2(0, 60) * F32(way))
    :there_and_back => for across in [way, -way] { visit.pull_view(vec2(31, 0) * F32(across)) }
    :fingers => {
      tab.finger_down(marsh, 100, 400)
      tab.finger_down(marsh, 250, 400, finger: 2)
      tab.finger_move(marsh, 250 + 80 * way, 400, finger: 2)
      tab.finger_up()
      tab.finger_up(finger: 2)
    }
    :wheel => tab.scroll_by(marsh, 0, 100 * way)
    :zoom_keys => tab.press(if way < 0 { "-" } else { "+" })
    :arrows => for _ in 0..9 {
      tab.press(if way < 0 { "shift+left" } else { "shift+right" })
    }
    :nudge => tab.press(if way < 0 { "up" } else { "down" })
  }
}

fn is_same_view(a: [BoundingBox], b: [BoundingBox]) -> Bool {
  a.size == b.size
    and List
      .filled_by(a.size, k => (a[k].x - b[k].x).abs() + (a[k].y - b[k].y).abs())
      .all(pixels => pixels < 0.5)
}

test "in any window, however the view is moved, Show all is dimmed just on the first screen" {
  set_time_limit(8m)
  (width, height) = each((1280, 800), (1000, 780), (390, 800))
  var visit = Visit.paused(seed: 7, width: width, height: height)
  tab = visit.tab
  first_screen = landmarks(tab)
  var rng = random.new(width)
  for first in Move.all {
    for move in [first] + List.filled_by(2, _ => Move.all[rng.below(Move.all.size)]) {
      make(move, if rng.chance(0.5) { 1 } else { -1 }, edit visit)
      is_first_screen = is_same_view(landmarks(tab), first_screen)
      expect (move, tab.is_disabled("Show all")) == (move, is_first_screen)
    }

    if tab.is_enabled("Show all") { tab.click("Show all") }
    expect is_same_view(landmarks(tab), first_screen) and tab.is_disabled("Show all")
  }
}

test "Show all stays dimmed while the shore grows and the window changes shape" {
  set_time_limit(8m)
  var visit = Visit.undrawn(seed: 7, width: 1000, height: 780)
  tab = visit.tab
  visit.hurry_to(5)
  for (width, height) in [(1000, 780), (390, 800), (800, 390), (1000, 780)] {
    tab.resize(width, height)
    wait(500ms)
    expect tab.is_visible("Show all") and tab.is_disabled("Show all")
  }
}
