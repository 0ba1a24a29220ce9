import shading { vec2 }
import test_tabs { becomes_true, css, wait }
import ../draw/clutches
import ../draw/eggs { Pose }
import ../draw/kite
import ../draw/signs
import ../rules/ledger { Seat }
import ../rules/pattern { Pattern }
import ./names
import ../visit { Visit, is_well_marked, resembles }

with test_tabs

test "the decoy follows the pointer, and rouses the host below it" {
  set_time_limit(8m)
  var visit = Visit(0.25)
  (tab, over) = (visit.tab, land.nest_at(0) + vec2(9, 0))
  tab.click("Decoy")
  visit.point_at(over)
  visit.pass(14)
  expect resembles(visit.color_at(over), kite.paper)
  expect visit.ring(land.nest_at(0), signs.gauge_radius)
      .count(color => resembles(color, signs.alarmed))
    >= 12
  expect tab.has_text(css(".hint"), "Fly it over a nest")

  tab.click("Look")
  visit.pass(0.25)
  expect not resembles(visit.color_at(over), kite.paper)
}

// Two seats in sight whose eggs are as unlike in color as can be.
fn unlike_seats(visit: Visit) -> (Seat, Seat) {
  seats = List
    .filled_by(ledger.nest_count, nest => Seat(nest * ledger.clutch_size))
    .filter(seat => visit.is_clear(land.seat_at(seat), margin: 12))
    .sorted_by(seat => visit.pattern_in(seat).look.hue)
  (seats[0], seats[seats.size - 1])
}

test "a dragged egg goes with the pointer, and trades places with the one that it's dropped on" {
  set_time_limit(8m)
  var visit = Visit(0.25)
  (red, blue) = unlike_seats(visit)
  (red_egg, blue_egg, tab) = (visit.pattern_in(red), visit.pattern_in(blue), visit.tab)
  tab.click("Swap")
  visit.point_at(land.seat_at(red))
  tab.pointer_down()
  visit.point_at(vec2(80, 73))
  visit.pass(40)
  expect visit.shows_egg(red_egg, vec2(80, 73), land.egg_size)
  expect not visit.shows_egg(red_egg, land.seat_at(red), land.egg_size)
  expect tab.texts(css(".date")) == ["Year 4 · The cuckoos search"]

  visit.point_at(land.seat_at(blue))
  tab.pointer_up()
  visit.pass(0.5)
  expect visit.shows_egg(red_egg, land.seat_at(blue), land.egg_size)
  expect visit.shows_egg(blue_egg, land.seat_at(red), land.egg_size)
}

test "two taps swap eggs too, even while the marsh is paused, and the hosts then object" {
  set_time_limit(8m)
  var visit = Visit(0.25)
  (red, blue) = unlike_seats(visit)
  (red_egg, tab) = (visit.pattern_in(red), visit.tab)
  tab.click("Pause")
  tab.click("Swap")
  visit.click_at(land.seat_at(red))
  visit.click_at(land.seat_at(blue))
  visit.pass(1)
  expect visit.shows_egg(red_egg, land.seat_at(blue), land.egg_size)

  tab.click("Pause")
  expect becomes_true(10s, () => tab.texts(css(".caption")).has("A neighbor’s egg"))
}

// Two seats in sight whose eggs would be well marked in each other's places. Each is the last in
// its nest, so its host won't get to it, and rock it, for a second or more.
fn well_marked_seats(visit: Visit) -> (Seat, Seat) {
  seats = visit.marsh.warblers
    .filter(host => host.errand is :guarding | :foraging)
    .filter_map(host => ledger.seats_in(host.nest).last())
    .filter(seat => visit.is_clear(land.seat_at(seat), margin: 5))
  for here in seats {
    for there in seats {
      is_good_pair = is_well_marked(visit.pattern_in(here), clutches.seated(there))
        and is_well_marked(visit.pattern_in(there), clutches.seated(here))
      if here != there and is_good_pair { return (here, there) }
    }
  }

  panic("no two eggs have every kind of mark")
}

test "an egg's speckles, blotches and scrawls go with it, in the hand and into another nest" {
  set_time_limit(8m)
  var visit = Visit(0.25)
  (here, there) = well_marked_seats(visit)
  (ours, theirs, tab) = (visit.pattern_in(here), visit.pattern_in(there), visit.tab)
  tab.click("Pause")
  tab.click("Swap")
  visit.click_at(land.seat_at(here))
  visit.click_at(land.seat_at(there))
  tab.click("Look")
  for (seat, arrived, left) in [(there, ours, theirs), (here, theirs, ours)] {
    visit.close_in_on(land.seat_at(seat))
    visit.pass(1)
    expect visit.shows_marks(arrived, clutches.seated(seat))

    only_recolored = Pattern.painted(arrived.look.hue, arrived.look.depth, left.marks())
    expect not visit.shows_marks(only_recolored, clutches.seated(seat))
  }

  held = Pose { at: land.seat_at(here) + vec2(6, 0), size: land.egg_size * 1.35, angle: 0.2 }
  tab.click("Swap")
  visit.click_at(land.seat_at(here))
  visit.point_at(held.at)
  visit.pass(0.25)
  expect visit.shows_marks(theirs, held)
  expect not visit.shows_marks(Pattern.painted(theirs.look.hue, theirs.look.depth, []), held)
}

// Slides the marsh to the left with two fingers, the first of which starts at `grip`.
fn slide_left(edit visit: Visit, grip: Vec2, pixels: F64) {
  (tab, at) = (visit.tab, visit.camera.to_window(grip).to_f64())
  tab.finger_down(css(".marsh"), at.x, at.y)
  tab.finger_down(css(".marsh"), at.x + 40, at.y, finger: 2)
  tab.finger_move(css(".marsh"), at.x - pixels, at.y)
  tab.finger_move(css(".marsh"), at.x + 40 - pixels, at.y, finger: 2)
  tab.finger_up()
  tab.finger_up(finger: 2)
  visit.camera.follow(vec2(F32(pixels), 0), vec2(0, 0), 1)
}

// Whether the card says that the egg in this seat was laid by the host of that nest.
fn has_egg_from(visit: Visit, seat: Seat, nest: ledger.NestId) -> Bool {
  visit.tab.press("escape")
  visit.click_at(land.seat_at(seat))
  visit.tab.texts(css(".mother"))
    == ["{names.warbler(visit.marsh.warblers[nest].id)} the warbler’s"]
}

test "on a phone, an egg can be carried to a nest that's out of sight" {
  set_time_limit(8m)
  var visit = Visit.paused(width: 390, height: 800)
  visit.tab.click("Swap")
  visit.click_at(land.seat_at(31))
  for _ in 0..2 {
    slide_left(edit visit, visit.camera.to_world(vec2(200, 560)), 130)
  }

  visit.click_at(land.seat_at(67))
  expect has_egg_from(visit, 67, 7)
}

type Gesture = fingers_on_sand | fingers_on_an_egg | wheel | keys | buttons | menu

test "moving the view never picks an egg up, puts it down or drops it" {
  set_time_limit(8m)
  (gesture, is_holding) = (each(Gesture.all), each(true, false))
  var visit = Visit.paused()
  (tab, held, passed, goal) = (visit.tab, 3, 31, 15)
  tab.click("Swap")
  if is_holding { visit.click_at(land.seat_at(held)) }
  match gesture {
    :fingers_on_sand => slide_left(edit visit, vec2(80, 75), 100)
    :fingers_on_an_egg => slide_left(edit visit, land.seat_at(passed), 100)
    :wheel => tab.scroll_by(css(".marsh"), 0, -200)
    :keys => for key in ["+", "down"] { tab.press(key) }
    :buttons => tab.click("Zoom in")
    :menu => tab.right_click(css(".marsh"))
  }

  tab.click("Zoom in")
  tab.click("Show all")
  visit.camera.go_home()
  visit.click_at(land.seat_at(goal))
  expect has_egg_from(visit, goal, if is_holding { 0 } else { 3 })
  expect has_egg_from(visit, held, if is_holding { 3 } else { 0 })
  expect has_egg_from(visit, passed, 7)
}

test "while the marsh is paused, two whole clutches can be swapped before either host objects" {
  set_time_limit(8m)
  visit = Visit.paused()
  visit.tab.click("Swap")
  for place in 0..ledger.clutch_size {
    visit.click_at(land.seat_at(ledger.seats_in(0)[place]))
    visit.click_at(land.seat_at(ledger.seats_in(3)[place]))
    wait(1s)
  }

  expect visit.tab.texts(css(".caption")) == []
  expect ledger.seats_in(3).all(seat => has_egg_from(visit, seat, 0))
}

type Move = swap | put_back | paint | fly_decoy | look

test "whatever the viewer does while the marsh is paused, no time passes in it" {
  set_time_limit(8m)
  visit = Visit.paused()
  (tab, clock) = (visit.tab, css(".year-track > div"))
  paused_at = tab.attribute(clock, "style")
  for move in Move.all {
    // The clock shows hundredths of a year, so it takes a few moves to show a little time.
    for _ in 0..3 {
      match move {
        :swap | :put_back => {
          tab.click("Swap")
          visit.click_at(land.seat_at(3))
          visit.click_at(if move == :swap { land.seat_at(15) } else { vec2(80, 75) })
        }
        :paint => {
          tab.click("Paint")
          tab.click(css(".choice .primary"))
        }
        :fly_decoy | :look => {
          tab.click(if move == :look { "Look" } else { "Decoy" })
          visit.click_at(land.seat_at(3))
        }
      }

      wait(1s)
    }

    expect (move, tab.attribute(clock, "style")) == (move, paused_at)
  }

  tab.click("Pause")
  wait(1s)
  expect tab.attribute(clock, "style") != paused_at
}

test "while the eggs hatch, Swap and Paint do nothing, and the hint says why" {
  set_time_limit(8m)
  var visit = Visit.paused(seed: 7, width: 1280, height: 800)
  (tab, hatching) = (visit.tab, "The eggs are hatching. There’ll be new ones in a moment.")
  visit.hurry_for(8)
  tab.click("Swap")
  visit.drag_between_pixels(vec2(545, 207), vec2(603, 325))
  expect tab.texts(css(".hint")) == [hatching] and tab.is_disabled("Undo swap")

  tab.click("Paint")
  expect tab.texts(css(".hint")) == [hatching] and tab.is_disabled("Slip it into Dill’s nest")

  tab.click("Look")
  expect tab.texts(css(".hint")) == [
    "Can you spot a forgery? Tap any egg or bird to learn its story. Drag to see more of the shore.",
  ]
}
