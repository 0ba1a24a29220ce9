import shading { Vec2, smoothstep }
import test_tabs { css, wait }
import ./marsh/land
import ./marsh/marsh { Marsh }
import ./marsh/season { Season }
import ./marsh/seventh {
  dills_nest, dills_seat, ericas_seat, hollys_seat, pansys_seat, quinces_seat, thymes_seat,
}
import ./rules/ledger { NestId, Seat }
import ./visit { Visit }

with test_tabs

fn run_and_pause(edit visit: Visit, frames: Int) {
  visit.tab.press("p")
  wait(250ms * frames)
  visit.tab.press("p")
  visit.marsh.run_for(F64(frames) / 4)
}

// What's said in one part of the cards of the eggs in some seats. It leaves Swap as the tool.
fn read_cards(visit: Visit, seats: [Seat], part: Str) -> List<Text> {
  var said = List<Text>()
  for seat in seats {
    visit.tab.press("escape")
    visit.click_at(land.seat_at(seat))
    said.push(visit.tab.texts(part).join(" / "))
  }

  visit.tab.press("escape")
  visit.tab.press("3")
  said
}

// An egg's oddness tells it from its sisters.
fn eggs_in(visit: Visit, seats: [Seat]) -> List<Text> {
  read_cards(visit, seats, css(".mother, .fate, .figures span:first-child"))
}

fn mothers_in(visit: Visit, seats: [Seat]) -> List<Text> {
  read_cards(visit, seats, css(".mother .name"))
}

test "Undo swap lights up after a swap, and has each egg glide back to its own place" {
  set_time_limit(8m)
  var visit = Visit.ready_to_swap()
  (tab, began) = (visit.tab, eggs_in(visit, [dills_seat, hollys_seat]))
  expect began[0].starts_with("Dill the warbler’s / It lies in her own nest.")
  expect tab.is_disabled("Undo swap")

  visit.drag_egg(dills_seat, hollys_seat)
  expect tab.is_enabled("Undo swap")
    and mothers_in(visit, [dills_seat, hollys_seat]) == ["Holly", "Dill"]
  wait(1s)

  // One frame later, Holly's is over the water, and neither is home. A glide is timed from the
  // last tick.
  tab.click("Undo swap")
  visit.draw()
  (dills, hollys) = (visit.pattern_in(hollys_seat), visit.pattern_in(dills_seat))
  age = F32(visit.marsh.now - visit.marsh.commons.now()) + 0.25
  between = land.seat_at(dills_seat).mix(land.seat_at(hollys_seat), smoothstep(0, 0.45, age))
  expect visit.shows_egg(hollys, between, land.egg_size)
  expect not visit.shows_egg(dills, land.seat_at(dills_seat), land.egg_size)
  visit.draw()
  expect visit.shows_egg(dills, land.seat_at(dills_seat), land.egg_size)
  expect visit.shows_egg(hollys, land.seat_at(hollys_seat), land.egg_size)
  expect tab.is_disabled("Undo swap") and tab.is_focused("Undo swap")
  expect eggs_in(visit, [dills_seat, hollys_seat]) == began

  for tool in ["Look", "Decoy", "Paint"] {
    tab.click(tool)
    expect not tab.is_visible("Undo swap")
  }
}

test "each press undoes the swap before, until all 72 eggs are where they began" {
  set_time_limit(32m)
  var visit = Visit.ready_to_swap()
  (tab, all) = (visit.tab, List.filled_by(ledger.seat_count, seat => Seat(seat)))
  began = eggs_in(visit, all)
  visit.drag_egg(dills_seat, hollys_seat)
  visit.drag_egg(hollys_seat, thymes_seat)
  visit.drag_egg(pansys_seat, pansys_seat + 1)
  expect eggs_in(visit, [pansys_seat + 1, pansys_seat]) == began[pansys_seat..pansys_seat + 2]
  expect began[pansys_seat] != began[pansys_seat + 1]

  tab.click("Undo swap")
  expect eggs_in(visit, [pansys_seat, pansys_seat + 1]) == began[pansys_seat..pansys_seat + 2]
  expect mothers_in(visit, [dills_seat, hollys_seat, thymes_seat]) == ["Holly", "Thyme", "Dill"]

  tab.press("meta+z")
  expect eggs_in(visit, all[thymes_seat..]) == began[thymes_seat..]
    and mothers_in(visit, [hollys_seat]) == ["Dill"]

  tab.click("Undo swap")
  expect eggs_in(visit, all) == began and tab.is_disabled("Undo swap")

  for keys in ["ctrl+z", "ctrl+shift+z", "ctrl+y"] {
    tab.press(keys)
    expect mothers_in(visit, [dills_seat, hollys_seat]) == ["Dill", "Holly"]
  }
}

test "Ctrl+Z only undoes while Swap is the tool, and a card and a mark go with their egg" {
  set_time_limit(8m)
  var visit = Visit.ready_to_swap()
  tab = visit.tab
  visit.drag_egg(dills_seat, hollys_seat)
  tab.click("Paint")
  tab.press("ctrl+z")
  tab.click("Look")
  visit.click_at(land.seat_at(hollys_seat))
  tab.click("Follow")

  // Follow puts the family's list in the card's place.
  visit.click_at(land.seat_at(hollys_seat))
  tab.press("ctrl+z")
  expect tab.texts(css(".mother, .fate")) == ["Dill the warbler’s", "It lies in Holly’s nest."]

  tab.click("Swap")
  tab.press("ctrl+z")
  expect tab.texts(css(".mother, .fate")) == ["Dill the warbler’s", "It lies in her own nest."]

  tab.click(css("#card [aria-label=Close]"))
  tab.click(css(".following [aria-pressed]"))
  wait(1s)
  visit.draw()
  expect [dills_seat, hollys_seat].map(seat => visit.is_marked(land.seat_at(seat), 3.1))
    == [true, false]
  expect mothers_in(visit, [dills_seat, hollys_seat]) == ["Dill", "Holly"]
}

test "a swap can be undone after the marsh has run, and no host's suspicion changes" {
  set_time_limit(8m)
  var visit = Visit.ready_to_swap()
  swapped: List<Seat> = [quinces_seat + 3, hollys_seat + 3]
  began = eggs_in(visit, swapped)
  visit.drag_egg(swapped[0], swapped[1])
  run_and_pause(edit visit, 12)

  firsts = List.filled_by(ledger.nest_count, nest => ledger.seats_in(nest)[0])
  suspicions = visit.marsh.warblers.map(host => "Suspicion {host.mind.suspicion}%")
  expect read_cards(visit, firsts, css(".figures span:last-child")) == suspicions
  expect Set.of(suspicions).size > 1 and mothers_in(visit, swapped) == ["Holly", "Quince"]

  visit.tab.click("Undo swap")
  expect eggs_in(visit, swapped) == began
  expect read_cards(visit, firsts, css(".figures span:last-child")) == suspicions
}

test "a swap can be undone while the marsh runs, but not once both eggs are thrown out" {
  set_time_limit(8m)
  var visit = Visit.ready_to_swap()
  tab = visit.tab
  tab.click("Pause")
  visit.drag_egg(dills_seat, ericas_seat)
  tab.click("Undo swap")
  expect mothers_in(visit, [dills_seat, ericas_seat]) == ["Dill", "Erica"]

  visit.drag_egg(dills_seat, ericas_seat)
  expect tab.is_enabled("Undo swap")
  wait(10s)
  expect tab.is_disabled("Undo swap") and tab.has_text(css(".date"), "The cuckoos search")
}

test "nothing is undone while an egg is in hand, and putting it back isn't a swap" {
  set_time_limit(8m)
  var visit = Visit.ready_to_swap()
  tab = visit.tab
  visit.drag_egg(dills_seat, hollys_seat)
  for place in [land.open_water(dills_nest, 0), land.seat_at(thymes_seat)] {
    visit.click_at(land.seat_at(thymes_seat))
    expect tab.is_disabled("Undo swap")
    tab.press("ctrl+z")
    tab.press_in("Undo swap", "enter")
    visit.click_at(place)
    expect tab.is_enabled("Undo swap")
  }

  expect mothers_in(visit, [dills_seat, hollys_seat, thymes_seat]) == ["Holly", "Dill", "Thyme"]
  tab.click("Undo swap")
  expect mothers_in(visit, [dills_seat, hollys_seat, thymes_seat]) == ["Dill", "Holly", "Thyme"]
  expect tab.is_disabled("Undo swap")
}

// The first seat of the first nest that has this many eggs.
fn nest_with(count: Int, marsh: Marsh) -> Seat? {
  List
    .filled_by(ledger.nest_count, nest => NestId(nest))
    .first_where(nest => marsh.commons.looks_in(nest).size == count)
    .map(nest => ledger.seats_in(nest)[0])
}

test "an egg goes back alone from an empty place, or trades with one that's been laid in its own" {
  set_time_limit(8m)
  var visit = Visit.undrawn(seed: 7)
  visit.hurry_to(5, seconds: 0)
  while nest_with(1, visit.marsh) is none { run_and_pause(edit visit, 1) }
  home = nest_with(1, visit.marsh) else panic("one has laid")
  away = (nest_with(0, visit.marsh) else panic("not all have laid")) + 3
  began = eggs_in(visit, [home, away])
  expect began[0].contains("It lies in her own nest.") and began[1] == ""

  visit.drag_egg(home, away)
  expect eggs_in(visit, [home]) == [""]
  visit.tab.click("Undo swap")
  visit.marsh.undo_swap()
  expect eggs_in(visit, [home, away]) == began

  visit.drag_egg(home, away)
  while visit.marsh.commons.ledger.seats[home] is none { run_and_pause(edit visit, 1) }
  (mother, laid) = (mothers_in(visit, [home])[0], eggs_in(visit, [home])[0])
  expect laid != began[0] and laid.contains("It lies in her own nest.")
  visit.tab.click("Undo swap")
  expect eggs_in(visit, [home]) == [began[0]] and mothers_in(visit, [away]) == [mother]
}

test "nothing can be undone once hatching starts, or in the next year" {
  set_time_limit(8m)
  var visit = Visit.ready_to_swap()
  tab = visit.tab
  visit.drag_egg(pansys_seat, pansys_seat + 1)
  visit.hurry_to(4, seconds: Season.sitting.ends - 2)
  expect tab.is_enabled("Undo swap")
  while visit.marsh.are_nests_open() { run_and_pause(edit visit, 1) }
  expect tab.is_disabled("Undo swap") and tab.has_text(css(".date"), "The eggs hatch")

  visit.hurry_to(5)
  expect tab.is_disabled("Undo swap") and tab.has_text(css(".date"), "Year 5 · The cuckoos search")
}

test "on a phone, a swap can be made and undone by taps alone" {
  set_time_limit(8m)
  visit = Visit.undrawn(seed: 7, width: 390, height: 800)
  visit.tab.tap("Pause")
  visit.tab.tap("Swap")
  for seat in [dills_seat, ericas_seat] { visit.touch_at(land.seat_at(seat)) }
  expect mothers_in(visit, [dills_seat, ericas_seat]) == ["Erica", "Dill"]
  visit.tab.tap("Undo swap")
  expect mothers_in(visit, [dills_seat, ericas_seat]) == ["Dill", "Erica"]
}

fn is_clear_of(visit: Visit, part: Str) -> Bool {
  (ours, theirs) = (visit.tab.bounding_box("Undo swap"), visit.tab.bounding_box(part))
  ours.x >= theirs.x + theirs.width
    or theirs.x >= ours.x + ours.width
    or ours.y >= theirs.y + theirs.height
    or theirs.y >= ours.y + ours.height
}

test "Undo swap is in the window, and clear of the other controls, a card and a list" {
  set_time_limit(8m)
  (width, height) = each((390, 800), (667, 375), (760, 500))
  visit = Visit.paused(seed: 7, width: width, height: height)
  tab = visit.tab
  visit.click_at(land.seat_at(dills_seat))
  tab.click("Swap")
  expect is_clear_of(visit, css("#card"))

  tab.click("Follow")
  for part in [
    "hgroup", ".tools", ".extras", ".your-eggs", ".zoom-buttons", ".following", "aside", ".hint",
  ] {
    expect (part, is_clear_of(visit, css(part))) == (part, true)
  }

  box = tab.bounding_box("Undo swap")
  expect box.height >= 44 and box.y > F64(height) / 2 and box.y + box.height <= F64(height)
}
