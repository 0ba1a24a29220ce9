import random
import test_tabs { BrowserTab, BoundingBox, becomes_true, css, open_blank_tab, wait }

with test_tabs

fn open_at(width: Int, height: Int) -> BrowserTab {
  tab = open_blank_tab()
  tab.add_gpu()
  tab.resize(width, height)
  tab.set_frame_rate(4)
  tab.set_gpu_drawing(false)
  tab.visit("/?seed=7")
  wait(500ms)
  tab
}

// Pauses once that year's newest row has washed up.
fn hurry_to(tab: BrowserTab, year: Int) {
  tab.click("Hurry")
  expect becomes_true(2m, () => tab.has_text(css(".date"), "Year {year} · The cuckoos"))
  tab.click("Pause")
}

fn drag(tab: BrowserTab, across: F64, down: F64) {
  (x, y) = (if across < 0 { 300.0 } else { 90.0 }, if down < 0 { 680.0 } else { 150.0 })
  tab.point_at(css(".marsh"), x, y)
  tab.pointer_down()
  tab.point_at(css(".marsh"), x + across, y + down)
  tab.pointer_up()
}

// The years' labels slide to stay in the window, but the pins that hold them are fixed to the
// shore, so they tell where the view is.
fn landmarks(tab: BrowserTab) -> List<BoundingBox> {
  wait(250ms)
  labels = css(".pinned:has(.row-year)")
  if tab.count(labels) == 0 { [] } else { tab.bounding_boxes(labels) }
}

test "Show all is lit far down the shore, and brings the first screen back" {
  set_time_limit(8m)
  by_keys = each(false, true)
  tab = open_at(1280, 800)
  expect tab.is_disabled("Show all")

  hurry_to(tab, 10)
  first_screen = landmarks(tab)
  expect tab.is_disabled("Show all")

  if by_keys {
    for _ in 0..8 { tab.press("shift+down") }
  } else {
    drag(tab, 0, -600)
  }

  expect landmarks(tab) != first_screen and tab.is_visible("Year 1")
  expect tab.is_enabled("Show all") and tab.is_disabled("Zoom out")

  tab.click("Show all")
  expect landmarks(tab) == first_screen and tab.is_disabled("Show all")
}

test "on a phone, Show all is lit after a drag sideways" {
  set_time_limit(8m)
  tab = open_at(390, 800)
  first_screen = landmarks(tab)
  expect tab.is_visible("Show all") and tab.is_disabled("Show all")

  drag(tab, 200, 0)
  expect landmarks(tab) != first_screen and tab.is_enabled("Show all")

  tab.click("Show all")
  expect landmarks(tab) == first_screen and tab.is_disabled("Show all")
}

type Move = drag_across | drag_up | there_and_back | fingers | wheel | zoom_keys | arrows | nudge

// `way` is 1 or -1.
fn make(move: Move, way: F64, tab: BrowserTab) {
  marsh = css(".marsh")
  match move {
    :drag_across => drag(tab, 60 * way, 0)
    :drag_up => drag(tab, 0, 60 * way)
    :there_and_back => for across in [31 * way, -31 * way] { drag(tab, across, 0) }
    :fingers => {
      tab.finger_down(marsh, 100, 400)
      tab.finger_down(marsh, 250, 400, finger: 2)
      tab.finger_move(marsh, 250 + 80 * way, 400, finger: 2)
      tab.finger_up()
      tab.finger_up(finger: 2)
    }
    :wheel => tab.scroll_by(marsh, 0, 100 * way)
    :zoom_keys => tab.press(if way < 0 { "-" } else { "+" })
    :arrows => for _ in 0..9 {
      tab.press(if way < 0 { "shift+left" } else { "shift+right" })
    }
    :nudge => tab.press(if way < 0 { "up" } else { "down" })
  }
}

fn is_same_view(a: [BoundingBox], b: [BoundingBox]) -> Bool {
  a.size == b.size
    and List
      .filled_by(a.size, k => (a[k].x - b[k].x).abs() + (a[k].y - b[k].y).abs())
      .all(pixels => pixels < 0.5)
}

test "in any window, however the view is moved, Show all is dimmed just on the first screen" {
  set_time_limit(8m)
  (width, height) = each((1280, 800), (1000, 780), (390, 800))
  tab = open_at(width, height)
  tab.click("Pause")
  first_screen = landmarks(tab)
  var rng = random.new(width)
  for first in Move.all {
    for move in [first] + List.filled_by(2, _ => Move.all[rng.below(Move.all.size)]) {
      make(move, if rng.chance(0.5) { 1 } else { -1 }, tab)
      is_first_screen = is_same_view(landmarks(tab), first_screen)
      expect (move, tab.is_disabled("Show all")) == (move, is_first_screen)
    }

    if tab.is_enabled("Show all") { tab.click("Show all") }
    expect is_same_view(landmarks(tab), first_screen) and tab.is_disabled("Show all")
  }
}

test "Show all stays dimmed while the shore grows and the window changes shape" {
  set_time_limit(8m)
  tab = open_at(1000, 780)
  hurry_to(tab, 5)
  for (width, height) in [(1000, 780), (390, 800), (800, 390), (1000, 780)] {
    tab.resize(width, height)
    wait(500ms)
    expect tab.is_visible("Show all") and tab.is_disabled("Show all")
  }
}
