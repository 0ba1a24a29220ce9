import shading { vec2 }
import test_tabs { css, wait }
import ../visit { Visit }

with test_tabs

// The title of the panel that's showing, and which side of the window it's on.
fn showing(visit: Visit) -> Text {
  wait(250ms)
  box = visit.tab.bounding_box(css("aside:not(.covered)"))
  side = if box.x < F64(visit.camera.window.x) / 2 { "left" } else { "right" }
  "{visit.tab.texts(css("aside:not(.covered) h2")).join("")}, at the {side}"
}

test "the easel starts at a card's nest, keeps away from its nest, and remembers its settings" {
  set_time_limit(8m)
  visit = Visit.paused(seed: 7, width: 1280, height: 800)
  (tab, dyes) = (visit.tab, [("Color", "10"), ("Depth", "20"), ("Ink", "30")])
  visit.click_pixel(vec2(97, 468))
  tab.click("Paint")
  expect showing(visit) == "Paint an egg, at the right"
  expect tab.is_visible("Slip it into Cicely’s nest")

  for (slider, level) in dyes { tab.type(slider, level) }
  tab.click("Previous nest")
  expect showing(visit) == "Paint an egg, at the left"
  expect tab.is_visible("Slip it into Thyme’s nest")

  tab.press("escape")
  tab.click("Paint")
  expect tab.is_visible("Slip it into Thyme’s nest")
  for (slider, level) in dyes { expect tab.value(slider) == level }
}

test "a family's list takes the side that an egg's card had, and Your eggs is at the right" {
  set_time_limit(8m)
  visit = Visit.paused(seed: 7, width: 1280, height: 800)
  visit.click_pixel(vec2(1175, 330))
  expect visit.tab.texts(css(".mother")) == ["Thyme the warbler’s"]
  expect showing(visit) == "Whose egg is this?, at the left"
  visit.tab.click("Follow")
  expect showing(visit) == "The family, at the left"
  visit.tab.click("Your eggs")
  expect showing(visit) == "Your eggs, at the right"
}

test "a cuckoo has no nest, so her card and her family's list keep away from where she was found" {
  set_time_limit(8m)

  // She has flown on by the second frame.
  visit = Visit.undrawn(seed: 7, width: 1280, height: 800, frames: 1)
  visit.tab.press("p")
  visit.click_pixel(vec2(720, 65))
  expect showing(visit) == "Agrippina II the cuckoo, at the left"
  visit.tab.click("Follow")
  expect showing(visit) == "The family, at the left"
}
