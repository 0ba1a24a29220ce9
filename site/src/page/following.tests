import shading { Vec2, vec2 }
import test_tabs { css, wait }
import ../draw/flock
import ../draw/gallery
import ../draw/signs
import ../marsh/kin { two_daughters }
import ../marsh/land
import ../marsh/seventh { bird_called, dills_nest, dills_seat }
import ../marsh/shore
import ../rules/ledger { Seat }
import ../visit { Visit, resembles }
import ./names

with test_tabs

fn on_shore(visit: Visit, year: Int, column: Int, offset: F32 = 0) -> Vec2 {
  vec2(land.column(column - 1) + offset, shore.row_y(year, visit.marsh.now))
}

// The year and the column of each egg that's in full daylight, in some of the shore's rows.
fn bright_eggs(visit: Visit, years: [Int], columns: Int = 18) -> List<(Int, Int)> {
  var found = List<(Int, Int)>()
  for year in years {
    for exhibit in visit.marsh.shore[year - 1].exhibits.filter(shown => shown.nest < columns) {
      colors =
        visit.ring(exhibit.at(shore.row_y(year, visit.marsh.now)), exhibit.size * 0.4, count: 5)
      lit = colors.count(
        color => max(color.r, max(color.g, color.b)) > 130 and not resembles(color, signs.kindred)
      )
      if lit >= 2 { found.push((year, exhibit.nest + 1)) }
    }
  }

  found
}

test "just a followed family's eggs are bright on the shore, with a thread between them" {
  set_time_limit(8m)
  var visit = Visit.undrawn(seed: 7)
  visit.hurry_to(7)
  visit.click_at(on_shore(visit, 4, 13, offset: 1.85))
  visit.tab.click("Follow")
  expect visit.tab.texts(css(".who .name, .outcome, .prospects")) == [
    "This family has died out.",
    "Carmen II",
    "With Holly, oddness 91, hatched",
    "With Quince, oddness 141, thrown out",
    "Lucrezia III",
    "With Holly, oddness 31, hatched",
    "With Quince, oddness 169, thrown out",
    "Zenobia III",
    "With Sorrel II, oddness 132, thrown out",
  ]

  visit.tab.click("Close")
  visit.draw()
  expect bright_eggs(visit, [4, 5, 6]) == [(4, 7), (4, 13), (5, 7), (5, 13), (6, 18)]
  halfway = on_shore(visit, 5, 13, offset: 1.85).mix(on_shore(visit, 6, 18, offset: 1.85), 0.5)
  expect resembles(visit.color_at(halfway), signs.kindred)

  visit.tab.click("Stop following")
  visit.draw()
  expect bright_eggs(visit, [6]).size >= 18
    and not resembles(visit.color_at(halfway), signs.kindred)
}

test "a followed host and her eggs are marked, whatever the tool, until Escape" {
  set_time_limit(8m)
  visit = Visit.paused(seed: 7)
  (tab, dill) = (visit.tab, visit.marsh.warblers[dills_nest].id)
  visit.click_at(land.seat_at(dills_seat))
  tab.click("Follow")
  tab.click("Swap")
  visit.click_at(land.seat_at(dills_seat + 1))
  visit.click_at(land.seat_at(0))
  visit.draw()
  seats: List<Seat> = [0, 1, dills_seat, dills_seat + 1, dills_seat + 2]
  expect seats.map(seat => visit.is_marked(land.seat_at(seat), 3.1))
    == [true, false, true, false, true]
  expect visit.is_bird_marked(dill) and not visit.is_bird_marked(visit.marsh.warblers[0].id)

  tab.press("escape")
  visit.draw()
  expect not visit.is_bird_marked(dill) and not tab.is_visible("Stop following")
}

test "a fostered daughter is marked with her mother's family, and not with the neighbor's" {
  story = two_daughters()
  at = story.marsh.warblers[story.nest].flight.posture(story.marsh.now).at
  expect signs.family_rings(story.marsh, :stranger(story.mother)).any(ring => ring.at == at)
  expect signs.family_rings(story.marsh, :stranger(story.neighbor)) == []
}

// Opens the card of a bird who's in sight, by a tap that's on her and on no egg.
fn tap_bird(visit: Visit, name: Str) {
  visit.click_at(flock.in_sight(visit.marsh)[bird_called(visit.marsh, name)].posture.ahead(-2))
  expect visit.tab.texts(css("#card h2"))[0].starts_with("{name} the ")
}

test "a cuckoo's daughter joins the list and is marked, with no further tap" {
  set_time_limit(8m)
  var visit = Visit.undrawn(seed: 7)
  tab = visit.tab
  visit.hurry_to(8, seconds: 15)
  tap_bird(visit, "Agrippina IV")
  expect tab.has_text(css(".origin"), "which Calypso IV laid")
  tab.click("Follow")
  expect tab.texts(css(".who .name")).last() == "Agrippina IV"

  visit.hurry_to(9, seconds: 15)
  visit.draw()
  salome = bird_called(visit.marsh, "Salome V")
  expect tab.texts(css(".who .name")).last() == "Salome V"
  expect tab.texts(css(".outcome")).has("With Laurel II, oddness 90, hatched")
  expect tab.texts(css(".outcome")).has("With Clover II, oddness 180, hatched")
  expect tab.texts(css(".prospects")) == ["This family lives on."]

  tab.click("Close")
  visit.draw()
  expect visit.is_bird_marked(salome)

  tab.click(css(".following [aria-pressed]"))
  tab.click("Salome V")
  expect tab.has_text(css(".origin"), "Clover II raised her.")
}

test "a line of hosts is listed with their years and first eggs, and its nest's new host isn't marked" {
  set_time_limit(8m)
  var visit = Visit.undrawn(seed: 7)
  tab = visit.tab
  visit.hurry_to(9)
  visit.pull_view(vec2(0, -230))
  signature =
    visit.marsh.shore[0].exhibits.first_where(shown => shown.nest == 1) else panic("she laid")
  visit.click_at(signature.at(shore.row_y(1, visit.marsh.now)))
  tab.click("Follow")
  visit.draw()
  expect tab.texts(css(".prospects, .who .name, .who small")) == [
    "This family has died out.",
    "Tansy", "Years 1 to 2", "Laurel", "Years 3 to 4",
    "Thistle", "Years 5 to 6", "Bramble II", "Years 7 to 8",
  ]
  expect tab.count(css(".thumbnail")) == 4
  expect bright_eggs(visit, [1, 2, 3, 4, 5, 6, 7, 8], columns: 3)
    == List.filled_by(8, k => (k + 1, 2))
  expect signs.family_rings(visit.marsh, :stranger(bird_called(visit.marsh, "Tansy"))) == []
  expect visit.marsh.warblers[1].id == bird_called(visit.marsh, "Woad II")

  // Two cuckoos laid in Thistle's nest in year 5.
  sealed = visit.marsh.shore[4].exhibits
    .filter(shown => shown.is_forgery and shown.nest == 1)
    .map(
      shown => (
        visit.marsh.commons.ledger.eggs[shown.egg].mother.bird().map(names.cuckoo),
        resembles(
          visit.color_at(gallery.seal_at(shown, shore.row_y(5, visit.marsh.now))),
          gallery.gold,
        ),
      )
    )
  expect sealed.size == 2 and sealed.has(("Milady III", true)) and sealed.has(("Hecate III", false))

  tab.click("Thistle")
  expect tab.has_text(css(".origin"), "laid in year 3")
  tab.click("Close")
  expect tab.is_visible("Thistle") and tab.is_focused(css("#family"))
}

// The names in the rows that are within the list's box, and how far down the window the first is.
fn rows_in_view(visit: Visit) -> (List<Text>, F64) {
  wait(500ms)
  (tab, rows) = (visit.tab, css(".who .name"))
  (list, shown) = (tab.bounding_box(css("#family")), tab.texts(rows))
  boxes = tab.bounding_boxes(rows)
  seen = List.filled_by(boxes.size, k => k).filter(k => boxes[k].overlaps(list))
  (seen.map(k => shown[k]), boxes[seen[0]].y.round())
}

test "after 200 years, the longest family's list scrolls from end to end, and keeps its place" {
  set_time_limit(80m)
  var visit = Visit.undrawn(seed: 7, width: 390, height: 800)
  tab = visit.tab
  visit.hurry_to(200)
  host = copy visit.marsh.warblers.max_by(
    host => kin.members(visit.marsh, visit.marsh.birds[host.id].family).size
  ) else panic("there are eighteen")
  longest = visit.marsh.birds[host.id].family
  roll = kin.members(visit.marsh, longest).map(names.warbler)
  expect visit.marsh.birds.all(bird => kin.members(visit.marsh, bird.family).size <= roll.size)

  visit.pull_view(vec2(195 - visit.camera.to_window(land.nest_at(host.nest)).x, 0))
  tap_bird(visit, names.warbler(host.id))
  tab.click("Follow")
  var seen = Set<Text>()
  while not seen.has(names.warbler(host.id)) {
    expect seen.size < roll.size
    for name in rows_in_view(visit).0 { seen.add(name) }
    tab.scroll_by(css("#family"), 0, 200)
  }

  expect seen.keys() == roll and roll.size >= 50

  // Only the rows near the view are drawn, but the keys still reach them all.
  tab.press_in(css("#family"), "home")
  expect rows_in_view(visit).0.first() == roll.first()
  for name in roll {
    tab.press("tab")
    wait(250ms)
    expect tab.is_focused(name)
  }

  tab.scroll_by(css("#family"), 0, -1500)
  place = rows_in_view(visit)
  visit.hurry_to(204)
  expect kin.members(visit.marsh, longest).size > roll.size and rows_in_view(visit) == place

  tab.click(place.0[2])
  tab.click("Close")
  expect rows_in_view(visit) == place
  for _ in 0..2 { tab.click(css(".following [aria-pressed]")) }
  expect rows_in_view(visit) == place
}

// What the cards of some nests and some of the shore say, early in year 6.
fn history(is_curious: Bool) -> List<Text> {
  var visit = Visit.paused(seed: 7)
  tab = visit.tab
  for year in [4, 5] {
    if is_curious {
      tab.click("Your eggs")
      visit.click_at(land.seat_at(dills_seat))
      tab.click(css(".mother .name"))
      wait(1s)
      tab.click("Follow")
    }

    visit.hurry_to(year + 1, seconds: 30)
  }

  places = [0, 13, dills_seat, 45, 70].map(seat => land.seat_at(Seat(seat)))
    + [2, 7, 13].map(column => on_shore(visit, 5, column, offset: 1))
  cards = places.map(at => {
    tab.press("escape")
    visit.click_at(at)
    tab.texts(css("#card")).join("")
  })

  tab.close()
  cards
}

test "looking and following change nothing in the marsh" {
  set_time_limit(8m)
  undisturbed = history(false)
  expect history(true) == undisturbed and Set.of(undisturbed).size >= 7
}
