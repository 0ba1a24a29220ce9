import shading { vec2 }
import test_tabs { BoundingBox, css, wait }
import ../marsh/seventh { hollys_seat, thymes_seat }
import ../visit { Visit }

with test_tabs

// Whether there's a swap to undo, a frame after an egg is dragged from one pixel to another.
fn is_swapped(visit: Visit, from: Vec2, to: Vec2) -> Bool {
  visit.drag_between_pixels(from, to)
  wait(250ms)
  visit.tab.is_enabled("Undo swap")
}

fn with_card_of(egg: Vec2, width: Int, height: Int) -> Visit {
  visit = Visit.ready_to_swap(width: width, height: height)
  visit.tab.click("Look")
  visit.click_pixel(egg)
  wait(250ms)
  visit.tab.click("Swap")
  wait(250ms)
  visit
}

test "an egg that's let go on a card goes back, and one that's let go beside it is swapped" {
  set_time_limit(8m)
  dills = vec2(545, 207)
  visit = with_card_of(dills, 1280, 800)
  tab = visit.tab
  expect not is_swapped(visit, dills, vec2(1175, 330))
  expect tab.texts(css(".mother, .fate")) == ["Dill the warbler’s", "It lies in her own nest."]

  expect is_swapped(visit, dills, vec2(884, 495))
  expect tab.texts(css(".fate")) == ["It lies in Holly’s nest."]
}

test "an egg that's let go on a phone's card goes back" {
  set_time_limit(8m)
  visit = with_card_of(vec2(124, 242), 390, 800)
  expect not is_swapped(visit, vec2(124, 242), vec2(236, 439))
  expect visit.tab.texts(css(".mother, .fate"))
    == ["Dill the warbler’s", "It lies in her own nest."]
}

test "an egg that's let go on a button goes back, and doesn't press it" {
  set_time_limit(8m)
  visit = Visit.ready_to_swap(width: 1280, height: 800)
  (tab, ericas) = (visit.tab, vec2(568, 250))
  tab.click("Zoom in")
  expect not is_swapped(visit, ericas, vec2(500, 28))
  expect tab.attribute("Swap", "aria-pressed") == "true"
  expect is_swapped(visit, ericas, vec2(750, 550))
}

test "an egg that's let go past the window's edge goes back" {
  set_time_limit(8m)
  visit = Visit.ready_to_swap(width: 700, height: 800)
  (tab, dills) = (visit.tab, vec2(279, 242))
  visit.point_at_pixel(dills)
  tab.pointer_down()

  // A test can't point outside its window, so that's widened for the move.
  tab.resize(780, 800)
  visit.point_at_pixel(vec2(738, 317))
  tab.resize(700, 800)
  wait(250ms)
  tab.pointer_up()
  expect tab.is_disabled("Undo swap")

  expect is_swapped(visit, dills, visit.camera.to_window(land.seat_at(hollys_seat)))
}

// All that the page puts over the marsh while a family is followed.
const parts: List<Text> = [
  "hgroup", ".tools", ".extras", ".following", "aside:not(.covered)", ".hint", ".undo-swap",
  ".zoom-buttons",
]

fn holds(box: BoundingBox, pixel: Vec2, margin: F64) -> Bool {
  box.x - margin < F64(pixel.x) < box.x + box.width + margin
    and box.y - margin < F64(pixel.y) < box.y + box.height + margin
}

test "whatever is over the marsh, an egg is swapped just if it's let go where a nest shows" {
  set_time_limit(8m)
  var visit = with_card_of(vec2(545, 207), 1280, 800)
  (tab, middle) = (visit.tab, visit.camera.window / 2)
  tab.click("Follow")
  tab.click("Zoom in")
  visit.camera.follow(middle, middle, 2)
  boxes = parts.map(part => tab.bounding_box(css(part)))
  pixels = List.filled_by(128 * 80, k => vec2(F32(k % 128), F32(k / 128)) * 10 + 5)
  var untried = parts
  for pull in [vec2(0, 0), vec2(0, 150), vec2(-120, 0), vec2(0, 100)] {
    tab.press("1")
    visit.pull_view(pull)
    tab.press("3")
    in_nests = pixels.filter(pixel => land.nest_under(visit.camera.to_world(pixel)) is not none)
    in_sight = in_nests.filter(pixel => not boxes.any(box => holds(box, pixel, 2)))
    from = in_sight.min_by(pixel => (pixel - middle).length()) else panic("a nest shows")
    for k, box in boxes {
      hidden = in_nests.first_where(pixel => holds(box, pixel, -6)) else continue
      if not untried.has(parts[k]) { continue }
      untried.retain(part => part != parts[k])
      expect (parts[k], is_swapped(visit, from, hidden)) == (parts[k], false)

      beside = in_sight.min_by(pixel => (pixel - hidden).length()) else panic("a nest shows")
      expect (parts[k], is_swapped(visit, from, beside)) == (parts[k], true)
      tab.press("ctrl+z")
    }
  }

  expect untried == []
}

test "an egg that the keys put down behind a card goes back, and one beside it is swapped" {
  set_time_limit(8m)
  (goal, place) = each((thymes_seat, "her own"), (hollys_seat, "Holly’s"))
  dills = vec2(545, 207)
  visit = with_card_of(dills, 1280, 800)
  visit.click_pixel(dills)
  wait(250ms)
  _ = visit.steer(visit.camera.to_world(dills), land.seat_at(goal))
  visit.tab.press("enter")
  expect visit.tab.texts(css(".fate")) == ["It lies in {place} nest."]
}
