import test_tabs { BrowserTab, BoundingBox, becomes_true, css, open_blank_tab, wait }

with test_tabs

fn open_at(width: Int, height: Int) -> BrowserTab {
  tab = open_blank_tab()
  tab.add_gpu()
  tab.resize(width, height)
  tab.set_frame_rate(4)
  tab.set_gpu_drawing(false)
  tab.visit("/?seed=7")
  wait(500ms)
  tab
}

// Pauses once that year's newest row has washed up.
fn hurry_to(tab: BrowserTab, year: Int) {
  tab.click("Hurry")
  expect becomes_true(2m, () => tab.has_text(css(".date"), "Year {year} · The cuckoos"))
  tab.click("Pause")
}

fn drag(tab: BrowserTab, across: F64, down: F64) {
  (x, y) = (if across < 0 { 300.0 } else { 90.0 }, if down < 0 { 680.0 } else { 150.0 })
  tab.point_at(css(".marsh"), x, y)
  tab.pointer_down()
  tab.point_at(css(".marsh"), x + across, y + down)
  tab.pointer_up()
}

// The years' labels are pinned to the shore, so they tell where the view is.
fn landmarks(tab: BrowserTab) -> List<BoundingBox> {
  wait(250ms)
  tab.bounding_boxes(css(".row-year"))
}

test "Show all is lit far down the shore, and brings the first screen back" {
  set_time_limit(8m)
  by_keys = each(false, true)
  tab = open_at(1280, 800)
  expect tab.is_disabled("Show all")

  hurry_to(tab, 10)
  first_screen = landmarks(tab)
  expect tab.is_disabled("Show all")

  if by_keys {
    for _ in 0..8 { tab.press("shift+down") }
  } else {
    drag(tab, 0, -600)
  }

  expect landmarks(tab) != first_screen and tab.is_visible("Year 1")
  expect tab.is_enabled("Show all") and tab.is_disabled("Zoom out")

  tab.click("Show all")
  expect landmarks(tab) == first_screen and tab.is_disabled("Show all")
}

test "on a phone, Show all is lit after a drag sideways" {
  set_time_limit(8m)
  tab = open_at(390, 800)
  first_screen = landmarks(tab)
  expect tab.is_visible("Show all") and tab.is_disabled("Show all")

  drag(tab, 200, 0)
  expect landmarks(tab) != first_screen and tab.is_enabled("Show all")

  tab.click("Show all")
  expect landmarks(tab) == first_screen and tab.is_disabled("Show all")
}
