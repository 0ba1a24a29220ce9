import test_tabs { css }
import ../visit { Visit }

with test_tabs

const labels: List<Text> = [
  "Look", "Decoy", "Swap", "Paint", "Your eggs", "Pause", "Hurry", "Field guide",
]

test "on a phone or a small tablet, all of the header's buttons are in reach, and the guide opens" {
  set_time_limit(8m)
  tab = Visit.undrawn(seed: 7, has_touch_screen: true).tab
  tab.press("p")
  for (width, height) in [
    (320, 568), (705, 800), (720, 1024), (740, 360), (744, 1133), (768, 1024), (844, 390),
  ] {
    tab.resize(width, height)
    boxes = labels.map(label => tab.bounding_box(label))
    for k, box in boxes {
      is_inside = 0 <= box.x <= F64(width) - box.width and 0 <= box.y <= F64(height) - box.height
      is_clear = not boxes[..k].any(other => other.overlaps(box))
      expect (width, labels[k], is_inside, is_clear) == (width, labels[k], true, true)
    }

    tab.tap("Field guide")
    expect tab.is_visible(css(".guide"))
    tab.press("escape")
  }
}
