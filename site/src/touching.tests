// The page on a touch screen, where the browser follows each tap with a click of its own.
import test_tabs { css, wait }
import ./visit { Visit }

with test_tabs

fn on_a_phone() -> Visit {
  visit = Visit.undrawn(seed: 7, width: 390, height: 800, has_touch_screen: true)
  visit.tab.press("p")
  visit
}

// What the card says after a tap, and a moment for it to change its mind.
fn card_at(visit: Visit, x: F64, y: F64) -> List<Text> {
  visit.tab.press("escape")
  wait(250ms)
  visit.touch(x, y)
  wait(500ms)
  visit.tab.texts(css("#card h2, .mother, .fate"))
}

test "a tap on an egg opens its card, and it takes another to press Close or a name" {
  set_time_limit(8m)
  visit = on_a_phone()
  (tab, title) = (visit.tab, "Whose egg is this?")
  expect card_at(visit, 335, 329) == [title, "Rowan the warbler’s", "It lies in her own nest."]
  tab.tap("Close")
  expect tab.count(css("#card")) == 0

  expect card_at(visit, 140, 642) == [title, "Yarrow the warbler’s", "Laid in year 1. It hatched."]
  tab.tap(css(".mother .name"))
  expect tab.texts(css("#card h2")) == ["Yarrow the warbler"]

  expect card_at(visit, 36, 558)
    == [title, "Pansy the warbler’s", "Laid in year 3. A cuckoo ate it, to make room for her own."]
}

test "a tap on a signature follows no family, and it takes another to press Follow" {
  set_time_limit(8m)
  visit = on_a_phone()
  tab = visit.tab
  tab.tap("Hurry")
  wait(12s)
  tab.tap("Pause")
  said = card_at(visit, 187, 685)
  expect said.get(1) == "Hazel the warbler’s" and said[2].starts_with("Laid in year 1.")
  expect not tab.is_visible("Stop following")

  tab.tap("Follow")
  expect tab.texts(css(".following button")) == ["Hazel’s family", "Stop following"]
}
