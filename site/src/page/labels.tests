import shading { vec2 }
import test_tabs { css, wait }
import ../marsh/land
import ../marsh/shore
import ../visit { Visit }

with test_tabs

// The years whose labels show. Each has to be within the window and its own row, and clear of the
// controls.
fn readable_years(visit: Visit) -> List<Int> {
  wait(250ms)
  (tab, window) = (visit.tab, visit.camera.window.to_f64())
  years = tab.texts(css(".row-year")).filter_map(label => label.strip_prefix("Year ")?.to_int())
  controls = tab.bounding_boxes(css("hgroup, .tools, .your-eggs, .hint, aside:not(.covered)"))
  for k, box in tab.bounding_boxes(css(".row-year")) {
    expect 0 <= box.x < window.x - box.width and 0 <= box.y <= window.y - box.height
    expect not controls.any(control => control.overlaps(box))
    y = visit.camera.to_world(vec2(0, F32(box.y + box.height / 2))).y
    expect (y - shore.row_y(years[k], visit.marsh.now)).abs() < shore.row_spacing / 2
  }

  years
}

// Doubles the zoom, about the middle of the window.
fn spread_fingers(edit visit: Visit) {
  (tab, middle) = (visit.tab, visit.camera.window / 2)
  (x, y) = (F64(middle.x), F64(middle.y))
  tab.finger_down(css(".marsh"), x, y)
  tab.finger_down(css(".marsh"), x + 60, y, finger: 2)
  tab.finger_move(css(".marsh"), x + 120, y, finger: 2)
  tab.finger_up()
  tab.finger_up(finger: 2)
  visit.camera.follow(middle, middle, 2)
}

test "the years can be read on the first screen, and at any zoom on the shore" {
  set_time_limit(8m)
  (width, height) = each((390, 800), (1280, 800))
  var visit = Visit.paused(seed: 7, width: width, height: height)
  expect readable_years(visit) == [1, 2, 3]

  for _ in 0..3 {
    spread_fingers(edit visit)
    for _ in 0..5 { visit.pull_view(vec2(0, -300)) }
    expect readable_years(visit).has(1)
    for across in [F32(180), -180] {
      for _ in 0..3 { visit.pull_view(vec2(across, 23)) }
      expect not readable_years(visit).is_empty()
    }
  }
}

test "the years can be read beside a panel that covers the end of their rows" {
  set_time_limit(8m)
  visit = Visit.paused(seed: 7, width: 1000, height: 500)
  visit.click_at(land.seat_at(60))
  expect readable_years(visit) == [1, 2, 3]
}
