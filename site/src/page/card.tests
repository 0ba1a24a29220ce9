import shading { vec2 }
import test_tabs { css }
import ../draw/portrait
import ../marsh/land
import ../marsh/shore
import ../visit { Visit }
import ./names

with test_tabs

test "tapping an egg tells whose it is, and what its host makes of it" {
  set_time_limit(8m)
  var visit = Visit(0.25)
  (seat, tab, host) = (21, visit.tab, visit.marsh.warblers[5])
  egg = copy visit.marsh.commons.ledger.egg_at(seat) else panic("the nests are full")
  tab.click("Pause")
  visit.tap(land.seat_at(seat))
  visit.pass(0.5)
  expect tab.texts(css(".mother")) == ["{names.warbler(host.id)} the warbler’s"]
  expect tab.texts(css(".fate, .ruling")) == ["It lies in her own nest.", "She would keep it."]
  expect tab.texts(css(".figures span")) == [
    "Oddness {host.mind.oddness(egg.pattern.look)}",
    "Her limit {host.mind.tolerance()}",
    "Suspicion {host.mind.suspicion}%",
  ]
  expect visit.portrays(egg.pattern, portrait.subject)
    and visit.portrays(egg.pattern, portrait.beside)
  expect visit.ring(land.seat_at(seat), 3.1, count: 8).count(color => color.b > 200) >= 6

  visit.tap(vec2(60, 73))
  expect tab.count(css(".mother")) == 0
}

test "tapping a forgery on the shore tells its fate" {
  set_time_limit(8m)
  visit = Visit(0.25)
  (row, eggs) = (visit.marsh.shore[1], visit.marsh.commons.ledger.eggs)
  exhibit = row.exhibits.first_where(
    shown => shown.is_forgery and eggs[shown.egg].fate == ledger.Fate.thrown_out
  ) else panic("most are caught")
  visit.tap(exhibit.at(shore.row_y(2, visit.marsh.now)))
  expect visit.tab.has_text(css(".mother"), " the cuckoo’s")
  expect visit.tab.texts(css(".fate")) == ["Laid in year 2. Its host threw it out."]
}

test "once hatching starts, an egg's card no longer says what its host would do" {
  set_time_limit(8m)
  visit = Visit.when(marsh => marsh.commons.ledger.is_hatching)
  egg = visit.marsh.commons.ledger.eggs.last_where(egg => egg.fate is none)
    else panic("few have hatched")
  visit.tap(land.seat_at(egg.seat))
  expect visit.tab.texts(css(".ruling")) == ["She has taken her last look, and kept it."]
}
