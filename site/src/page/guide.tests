import test_tabs { css }
import ../visit { Visit }

with test_tabs

test "keys choose tools, and open the guide" {
  set_time_limit(8m)
  tab = Visit(0.25).tab
  tab.press("4")
  expect tab.is_visible("Paint an egg")
  tab.press("escape")
  expect not tab.is_visible("Paint an egg") and tab.attribute("Look", "aria-pressed") == "true"

  tab.press("?")
  expect tab.texts(css(".entries dt"))
    == ["Warblers", "Suspicion", "Cuckoos", "The shore", "Cards", "Families", "Swaps", "Your eggs"]
  expect tab.has_text(
    css(".entries"),
    "A cuckoo’s daughter comes back to the nest that raised her, with a better forgery.",
  )
  expect tab.has_text(
    css(".entries"),
    "Undo swap takes back your latest swap, and so does Ctrl+Z or Cmd+Z.",
  )
  tab.click("Back to the marsh")
  expect tab.count(css(".entries")) == 0
}

test "on a phone, the controls and the easel are all within the window" {
  set_time_limit(8m)
  tab = Visit(0.25).tab
  tab.resize(360, 740)
  tab.click("Paint")
  for part in ["hgroup", ".tools", ".extras", ".your-eggs", ".zoom-buttons", "aside", ".hint"] {
    box = tab.bounding_box(css(part))
    expect box.x >= 0 and box.y >= 0 and box.x + box.width <= 360 and box.y + box.height <= 740
  }
}

test "on a phone, the guide opens at its top" {
  set_time_limit(8m)
  tab = Visit.undrawn(width: 390, height: 800).tab
  tab.click("Field guide")
  expect tab.bounding_box(css(".guide h2")).y > 0
}
