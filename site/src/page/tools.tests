import test_tabs { becomes_true, css }
import ../draw/kite
import ../rules/ledger { Seat }
import ../rules/pattern { Pattern }
import ../visit { Visit, resembles }

with test_tabs

test "the decoy follows the pointer, and rouses the host below it" {
  set_time_limit(8m)
  var visit = Visit(0.25)
  (tab, over) = (visit.tab, land.nest_at(0) + vec2(9, 0))
  tab.click("Decoy")
  visit.point_at(over)
  visit.pass(14)
  expect resembles(visit.color_at(over), kite.paper)
  expect visit.ring(land.nest_at(0), signs.gauge_radius)
      .count(color => resembles(color, signs.alarmed))
    >= 12
  expect tab.has_text(css(".hint"), "Fly it over a nest")

  tab.click("Look")
  visit.pass(0.25)
  expect not resembles(visit.color_at(over), kite.paper)
}

// Two seats in sight whose eggs are as unlike in color as can be.
fn unlike_seats(visit: Visit) -> (Seat, Seat) {
  seats = List
    .filled_by(ledger.nest_count, nest => Seat(nest * ledger.clutch_size))
    .filter(seat => visit.is_clear(land.seat_at(seat), margin: 12))
    .sorted_by(seat => pattern_in(visit, seat).look.hue)
  (seats[0], seats[seats.size - 1])
}

fn pattern_in(visit: Visit, seat: Seat) -> Pattern {
  visit.marsh.commons.ledger.egg_at(seat)?.pattern else panic("the nests are full")
}

test "a dragged egg goes with the pointer, and trades places with the one that it's dropped on" {
  set_time_limit(8m)
  var visit = Visit(0.25)
  (red, blue) = unlike_seats(visit)
  (red_egg, blue_egg, tab) = (pattern_in(visit, red), pattern_in(visit, blue), visit.tab)
  tab.click("Swap")
  visit.point_at(land.seat_at(red))
  tab.pointer_down()
  visit.point_at(vec2(80, 73))
  visit.pass(40)
  expect visit.shows_egg(red_egg, vec2(80, 73), land.egg_size)
  expect not visit.shows_egg(red_egg, land.seat_at(red), land.egg_size)
  expect tab.texts(css(".date")) == ["Year 4 · The cuckoos search"]

  visit.point_at(land.seat_at(blue))
  tab.pointer_up()
  visit.pass(0.5)
  expect visit.shows_egg(red_egg, land.seat_at(blue), land.egg_size)
  expect visit.shows_egg(blue_egg, land.seat_at(red), land.egg_size)
}

test "two taps swap eggs too, even while the marsh is paused, and the hosts then object" {
  set_time_limit(8m)
  var visit = Visit(0.25)
  (red, blue) = unlike_seats(visit)
  (red_egg, tab) = (pattern_in(visit, red), visit.tab)
  tab.click("Pause")
  tab.click("Swap")
  visit.tap(land.seat_at(red))
  visit.tap(land.seat_at(blue))
  visit.pass(1)
  expect visit.shows_egg(red_egg, land.seat_at(blue), land.egg_size)

  tab.click("Pause")
  expect becomes_true(10s, () => tab.texts(css(".caption")).has("A neighbor’s egg"))
}
