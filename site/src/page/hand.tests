import shading { vec2 }
import test_tabs { css, wait }
import ../undoing { ready_to_swap }
import ../visit { Visit }

with test_tabs

// Places are in the window's pixels.
fn point_at(visit: Visit, at: Vec2) { visit.tab.point_at(css(".marsh"), F64(at.x), F64(at.y)) }

fn drag(visit: Visit, from: Vec2, to: Vec2) {
  point_at(visit, from)
  visit.tab.pointer_down()
  point_at(visit, to)
  visit.tab.pointer_up()
  wait(250ms)
}

fn with_card_of(egg: Vec2, width: Int, height: Int) -> Visit {
  visit = ready_to_swap(width: width, height: height)
  visit.tab.click("Look")
  drag(visit, egg, egg)
  visit.tab.click("Swap")
  wait(250ms)
  visit
}

test "an egg that's let go on a card goes back, and one that's let go beside it is swapped" {
  set_time_limit(8m)
  dills = vec2(545, 207)
  visit = with_card_of(dills, 1280, 800)
  tab = visit.tab
  drag(visit, dills, vec2(1175, 330))
  expect tab.texts(css(".mother, .fate")) == ["Dill the warbler’s", "It lies in her own nest."]
  expect tab.is_disabled("Undo swap")

  drag(visit, dills, vec2(884, 495))
  expect tab.texts(css(".fate")) == ["It lies in Holly’s nest."] and tab.is_enabled("Undo swap")
}

test "an egg that's let go on a phone's card goes back" {
  set_time_limit(8m)
  visit = with_card_of(vec2(124, 242), 390, 800)
  drag(visit, vec2(124, 242), vec2(236, 439))
  expect visit.tab.texts(css(".mother, .fate"))
    == ["Dill the warbler’s", "It lies in her own nest."]
  expect visit.tab.is_disabled("Undo swap")
}

test "an egg that's let go on a button goes back, and doesn't press it" {
  set_time_limit(8m)
  visit = ready_to_swap(width: 1280, height: 800)
  (tab, ericas) = (visit.tab, vec2(568, 250))
  tab.click("Zoom in")
  drag(visit, ericas, vec2(500, 28))
  expect tab.attribute("Swap", "aria-pressed") == "true" and tab.is_disabled("Undo swap")

  drag(visit, ericas, vec2(500, 90))
  expect tab.is_enabled("Undo swap")
}

test "an egg that's let go past the window's edge goes back" {
  set_time_limit(8m)
  visit = ready_to_swap(width: 700, height: 800)
  (tab, dills) = (visit.tab, vec2(279, 242))
  point_at(visit, dills)
  tab.pointer_down()

  // A test can't point outside its window, so that's widened for the move.
  tab.resize(780, 800)
  point_at(visit, vec2(738, 317))
  tab.resize(700, 800)
  wait(250ms)
  tab.pointer_up()
  expect tab.is_disabled("Undo swap")

  drag(visit, dills, visit.camera.to_window(land.seat_at(48)))
  expect tab.is_enabled("Undo swap")
}
