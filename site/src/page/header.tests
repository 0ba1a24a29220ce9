import test_tabs { BrowserTab, css }
import ../marsh/land
import ../marsh/seventh { dills_seat }
import ../visit { Visit }

with test_tabs

const labels: List<Text> = [
  "Look", "Decoy", "Swap", "Paint", "Your eggs", "Pause", "Hurry", "Field guide",
]

// Those of the header's buttons that aren't wholly in the window, or that overlap the title or any
// other button.
fn out_of_reach(tab: BrowserTab, width: Int, height: Int) -> List<Text> {
  tab.resize(width, height)
  ours = tab.bounding_boxes(css(".bar button"))
  all = tab.bounding_boxes(css("hgroup, button:not(aside *)"))
  expect ours.size == labels.size
  var lost = List<Text>()
  for k, box in ours {
    is_inside = 0 <= box.x <= F64(width) - box.width and 0 <= box.y <= F64(height) - box.height
    if not is_inside or all.count(other => other.overlaps(box)) > 1 { lost.push(labels[k]) }
  }

  lost
}

test "on a phone or a small tablet, all of the header's buttons are in reach, and the guide opens" {
  set_time_limit(8m)
  tab = Visit.paused(seed: 7, has_touch_screen: true).tab
  for (width, height) in [
    (320, 568), (705, 800), (720, 1024), (740, 360), (744, 1133), (768, 1024), (844, 390),
  ] {
    expect (width, out_of_reach(tab, width, height)) == (width, [])
    tab.tap("Field guide")
    expect tab.is_visible(css(".guide"))
    tab.press("escape")
  }
}

test "at any width, by touch or mouse, the header's buttons are in the window and in the clear" {
  set_time_limit(8m)
  visit = Visit.paused(seed: 7, has_touch_screen: each(true, false))
  tab = visit.tab
  visit.click_at(land.seat_at(dills_seat))
  tab.click("Follow")
  tab.click("Swap")

  // A layout is tightest one pixel past its breakpoint, and those are multiples of eight.
  widths = [320].list() + List.filled_by(100, k => 321 + k * 8) + [1280, 2560]
  expect widths.filter(width => not out_of_reach(tab, width, 568).is_empty()) == []
}
