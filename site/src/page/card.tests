import shading { vec2 }
import test_tabs { css }
import ../draw/eggs { Pose }
import ../draw/flock
import ../draw/portrait
import ../marsh/land
import ../marsh/marsh { Marsh }
import ../marsh/seventh { bird_called, dills_nest, dills_seat }
import ../marsh/shore
import ../visit { Visit }
import ./names

with test_tabs

test "tapping an egg tells whose it is, and what its host makes of it" {
  set_time_limit(8m)
  var visit = Visit(0.25)
  (seat, tab, host) = (21, visit.tab, visit.marsh.warblers[5])
  egg = copy visit.marsh.commons.ledger.egg_at(seat) else panic("the nests are full")
  tab.click("Pause")
  visit.click_at(land.seat_at(seat))
  visit.pass(0.5)
  expect tab.texts(css(".mother")) == ["{names.warbler(host.id)} the warbler’s"]
  expect tab.texts(css(".fate, .ruling")) == ["It lies in her own nest.", "She would keep it."]
  expect tab.texts(css(".figures span")) == [
    "Oddness {host.mind.oddness(egg.pattern.look)}",
    "Her limit {host.mind.tolerance()}",
    "Suspicion {host.mind.suspicion}%",
  ]
  expect visit.portrays(egg.pattern, portrait.subject)
    and visit.portrays(egg.pattern, portrait.beside)
  expect visit.ring(land.seat_at(seat), 3.1, count: 8).count(color => color.b > 200) >= 6

  visit.click_at(vec2(60, 73))
  expect tab.count(css(".mother")) == 0
}

test "an egg with no other to compare is in the middle of its card's picture" {
  set_time_limit(8m)
  visit = Visit.paused(seed: 7, width: 390, height: 800)
  (tab, book) = (visit.tab, visit.marsh.commons.ledger)
  visit.click_at(land.seat_at(dills_seat))
  visit.draw()
  dills = book.egg_at(dills_seat)?.pattern else panic("the nests are full")
  expect visit.portrays(dills, portrait.subject) and visit.portrays(dills, portrait.beside)
  expect tab.texts(css("figcaption")) == ["What Dill remembers"]

  tab.click("Close")
  tab.click("Show all")
  at = vec2(land.column(dills_nest), shore.row_y(3, visit.marsh.now))
  visit.click_at(at)
  visit.draw()
  signature = book.eggs[visit.marsh.egg_under(at) else panic("she laid")].pattern
  across = List.filled_by(5, k => visit.portrays(signature, Pose {
    at: vec2(0.7 + F32(k) * 0.65, 1.4),
    size: 0.2,
  }))

  expect across == [false, true, true, true, false] and tab.texts(css("figcaption")) == [""]
}

test "tapping a forgery on the shore tells its fate" {
  set_time_limit(8m)
  visit = Visit(0.25)
  (row, eggs) = (visit.marsh.shore[1], visit.marsh.commons.ledger.eggs)
  exhibit = row.exhibits.first_where(
    shown => shown.is_forgery and eggs[shown.egg].fate == ledger.Fate.thrown_out
  ) else panic("most are caught")
  visit.click_at(exhibit.at(shore.row_y(2, visit.marsh.now)))
  expect visit.tab.has_text(css(".mother"), " the cuckoo’s")
  expect visit.tab.texts(css(".fate")) == ["Laid in year 2. Its host threw it out."]
}

test "a signature's card says if a cuckoo's chick pushed it out" {
  set_time_limit(8m)
  visit = Visit.paused(seed: 7, width: 1280, height: 800)
  visit.click_pixel(vec2(236, 747))
  expect visit.tab.texts(css(".mother, .fate"))
    == ["Bryony the warbler’s", "Laid in year 1. A cuckoo’s chick pushed it out."]
}

test "once hatching starts, an egg's card no longer says what its host would do" {
  set_time_limit(8m)
  visit = Visit.when(marsh => marsh.commons.ledger.is_hatching)
  egg = visit.marsh.commons.ledger.eggs.last_where(egg => egg.fate is none)
    else panic("few have hatched")
  visit.click_at(land.seat_at(egg.seat))
  expect visit.tab.texts(css(".ruling")) == ["She has taken her last look, and kept it."]
}

test "a forgery on the shore names the host that it had, and each name opens that bird's card" {
  set_time_limit(8m)
  var visit = Visit.undrawn(seed: 7)
  tab = visit.tab
  visit.hurry_to(7)
  visit.click_at(vec2(land.column(12) + 1.85, shore.row_y(4, visit.marsh.now)))
  expect tab.texts(css(".mother, .fate, .care")) == [
    "Carmen II the cuckoo’s",
    "Laid in year 4. It hatched.",
    "Its host was Holly, and its oddness to her was 91.",
  ]
  expect names.warbler(visit.marsh.warblers[12].id) == "Comfrey II"

  tab.click("Carmen II")
  expect tab.texts(css("aside h2, aside p")) == [
    "Carmen II the cuckoo",
    "Year 4",
    "She came as a stranger.",
    "Of her 2 eggs, 1 hatched and 1 was thrown out.",
    "Her one daughter is Lucrezia III.",
  ]
  expect tab.is_focused(css("#card")) and tab.count(css(".thumbnail")) == 0

  tab.click("Lucrezia III")
  visit.draw()
  shell = visit.marsh.birds[bird_called(visit.marsh, "Lucrezia III")].egg else panic("she hatched")
  expect visit.pictures(css(".thumbnail"), visit.marsh.commons.ledger.eggs[shell].pattern)
  expect tab.texts(css("aside .name"))[..2] == ["Carmen II", "Holly"]
}

test "every name on the card of an egg in a nest is a link, and none on the easel is" {
  set_time_limit(8m)
  visit = Visit.undrawn(seed: 7)
  visit.click_at(land.seat_at(dills_seat))
  expect visit.tab.texts(css("aside .name")) == ["Dill", "Dill", "Dill", "Yarrow"]
  visit.tab.click("Paint")
  expect visit.tab.texts(css("figcaption, .host"))
    == ["What Dill remembers", "Dill, daughter of Yarrow, in her first year"]
  expect visit.tab.count(css("aside .name")) == 0
}

test "tapping a host opens her card, and her mother's name opens that of one who has left" {
  set_time_limit(8m)
  visit = Visit.paused(seed: 7)
  (tab, dill) = (visit.tab, visit.marsh.warblers[dills_nest].flight.posture(visit.marsh.now))

  // Her head is over the nest, where a tap beside her goes to the nearest egg.
  expect land.nest_under(dill.ahead(1.5)) == dills_nest
  visit.click_at(dill.ahead(1.5))
  expect tab.texts(css("aside h2, .years, .origin")) == [
    "Dill the warbler",
    "Year 4, and still here",
    "She hatched from this egg, which Yarrow laid in year 3. Yarrow raised her.",
  ]

  tab.click(css(".origin .name:first-of-type"))
  expect tab.texts(css("aside h2, aside p")) == [
    "Yarrow the warbler",
    "Years 1 to 3",
    "She came as a stranger.",
    "Of her 12 eggs, 11 hatched and 1 was eaten.",
    "Her one daughter is Dill.",
  ]
}

// A seat whose egg has a cuckoo's body over it.
fn overflown(marsh: Marsh) -> (Int, ledger.Seat)? {
  for cuckoo in marsh.cuckoos {
    at = cuckoo.flight.posture(marsh.now).at
    seat = land.seat_under(at) else continue
    if (land.seat_at(seat) - at).length() < 2 { return (cuckoo.id, seat) }
  }

  none
}

test "a cuckoo can be tapped as she flies, but an egg under her wins" {
  set_time_limit(8m)
  visit = Visit.when(marsh => overflown(marsh) is not none)
  (id, seat) = overflown(visit.marsh) else panic("she's there")
  expect flock.bird_under(visit.marsh, land.seat_at(seat)) == id
  visit.click_at(land.seat_at(seat))
  expect visit.tab.texts(css("aside h2")) == ["Whose egg is this?"]

  visit.tab.press("escape")
  visit.click_at(flock.in_sight(visit.marsh)[id].posture.ahead(-7.5))
  expect visit.tab.texts(css("aside h2")) == ["{names.cuckoo(id)} the cuckoo"]
}
