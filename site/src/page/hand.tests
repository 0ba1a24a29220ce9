import shading { vec2 }
import test_tabs { BoundingBox, css, wait }
import ../keyboard { steer }
import ../marsh/seventh { hollys_seat, thymes_seat }
import ../undoing { ready_to_swap }
import ../visit { Visit }

with test_tabs

// Places are in the window's pixels.
fn point_at(visit: Visit, at: Vec2) { visit.tab.point_at(css(".marsh"), F64(at.x), F64(at.y)) }

fn drag(visit: Visit, from: Vec2, to: Vec2) {
  point_at(visit, from)
  visit.tab.pointer_down()
  point_at(visit, to)
  visit.tab.pointer_up()
  wait(250ms)
}

fn with_card_of(egg: Vec2, width: Int, height: Int) -> Visit {
  visit = ready_to_swap(width: width, height: height)
  visit.tab.click("Look")
  drag(visit, egg, egg)
  visit.tab.click("Swap")
  wait(250ms)
  visit
}

test "an egg that's let go on a card goes back, and one that's let go beside it is swapped" {
  set_time_limit(8m)
  dills = vec2(545, 207)
  visit = with_card_of(dills, 1280, 800)
  tab = visit.tab
  drag(visit, dills, vec2(1175, 330))
  expect tab.texts(css(".mother, .fate")) == ["Dill the warbler’s", "It lies in her own nest."]
  expect tab.is_disabled("Undo swap")

  drag(visit, dills, vec2(884, 495))
  expect tab.texts(css(".fate")) == ["It lies in Holly’s nest."] and tab.is_enabled("Undo swap")
}

test "an egg that's let go on a phone's card goes back" {
  set_time_limit(8m)
  visit = with_card_of(vec2(124, 242), 390, 800)
  drag(visit, vec2(124, 242), vec2(236, 439))
  expect visit.tab.texts(css(".mother, .fate"))
    == ["Dill the warbler’s", "It lies in her own nest."]
  expect visit.tab.is_disabled("Undo swap")
}

test "an egg that's let go on a button goes back, and doesn't press it" {
  set_time_limit(8m)
  visit = ready_to_swap(width: 1280, height: 800)
  (tab, ericas) = (visit.tab, vec2(568, 250))
  tab.click("Zoom in")
  drag(visit, ericas, vec2(500, 28))
  expect tab.attribute("Swap", "aria-pressed") == "true" and tab.is_disabled("Undo swap")

  drag(visit, ericas, vec2(750, 550))
  expect tab.is_enabled("Undo swap")
}

test "an egg that's let go past the window's edge goes back" {
  set_time_limit(8m)
  visit = ready_to_swap(width: 700, height: 800)
  (tab, dills) = (visit.tab, vec2(279, 242))
  point_at(visit, dills)
  tab.pointer_down()

  // A test can't point outside its window, so that's widened for the move.
  tab.resize(780, 800)
  point_at(visit, vec2(738, 317))
  tab.resize(700, 800)
  wait(250ms)
  tab.pointer_up()
  expect tab.is_disabled("Undo swap")

  drag(visit, dills, visit.camera.to_window(land.seat_at(hollys_seat)))
  expect tab.is_enabled("Undo swap")
}

// All that the page puts over the marsh while a family is followed.
const parts: List<Text> = [
  "hgroup", ".tools", ".extras", ".following", "aside:not(.covered)", ".hint", ".undo-swap",
  ".zoom-buttons",
]

fn holds(box: BoundingBox, pixel: Vec2, margin: F64) -> Bool {
  box.x - margin < F64(pixel.x) < box.x + box.width + margin
    and box.y - margin < F64(pixel.y) < box.y + box.height + margin
}

test "whatever is over the marsh, an egg is swapped just if it's let go where a nest shows" {
  set_time_limit(8m)
  var visit = with_card_of(vec2(545, 207), 1280, 800)
  (tab, middle) = (visit.tab, visit.camera.window / 2)
  tab.click("Follow")
  tab.click("Zoom in")
  visit.camera.follow(middle, middle, 2)
  boxes = parts.map(part => tab.bounding_box(css(part)))
  pixels = List.filled_by(128 * 80, k => vec2(F32(k % 128), F32(k / 128)) * 10 + 5)
  var untried = parts
  for pull in [vec2(0, 0), vec2(0, 150), vec2(-120, 0), vec2(0, 100)] {
    tab.press("1")
    visit.drag_by(pull)
    tab.press("3")
    in_nests = pixels.filter(pixel => land.nest_under(visit.camera.to_world(pixel)) is not none)
    in_sight = in_nests.filter(pixel => not boxes.any(box => holds(box, pixel, 2)))
    from = in_sight.min_by(pixel => (pixel - middle).length()) else panic("a nest shows")
    for k, box in boxes {
      hidden = in_nests.first_where(pixel => holds(box, pixel, -6)) else continue
      if not untried.has(parts[k]) { continue }
      untried.retain(part => part != parts[k])
      drag(visit, from, hidden)
      expect (parts[k], tab.is_enabled("Undo swap")) == (parts[k], false)

      beside = in_sight.min_by(pixel => (pixel - hidden).length()) else panic("a nest shows")
      drag(visit, from, beside)
      expect (parts[k], tab.is_enabled("Undo swap")) == (parts[k], true)
      tab.press("ctrl+z")
    }
  }

  expect untried == []
}

test "an egg that the keys put down behind a card goes back, and one beside it is swapped" {
  set_time_limit(8m)
  (goal, place) = each((thymes_seat, "her own"), (hollys_seat, "Holly’s"))
  dills = vec2(545, 207)
  visit = with_card_of(dills, 1280, 800)
  drag(visit, dills, dills)
  _ = steer(visit, visit.camera.to_world(dills), land.seat_at(goal))
  visit.tab.press("enter")
  expect visit.tab.texts(css(".fate")) == ["It lies in {place} nest."]
}
