import shading { Vec2, vec2 }
import test_tabs { css }
import ../draw/flock
import ../draw/signs
import ../marsh/kin { bird_called, two_daughters }
import ../marsh/land
import ../marsh/shore
import ../rules/ledger { Seat }
import ../visit { Visit, resembles }

with test_tabs

pub fn on_shore(visit: Visit, year: Int, column: Int, offset: F32 = 0) -> Vec2 {
  vec2(land.column(column - 1) + offset, shore.row_y(year, visit.marsh.now))
}

// The year and the column of each egg that's in full daylight, in some of the shore's rows.
fn bright_eggs(visit: Visit, years: [Int]) -> List<(Int, Int)> {
  var found = List<(Int, Int)>()
  for year in years {
    for exhibit in visit.marsh.shore[year - 1].exhibits {
      colors =
        visit.ring(exhibit.at(shore.row_y(year, visit.marsh.now)), exhibit.size * 0.4, count: 5)
      lit = colors.count(
        color => max(color.r, max(color.g, color.b)) > 130 and not resembles(color, signs.kindred)
      )
      if lit >= 2 { found.push((year, exhibit.nest + 1)) }
    }
  }

  found
}

fn is_marked(visit: Visit, at: Vec2, radius: F32) -> Bool {
  visit.ring(at, radius - 0.35, count: 8).count(color => resembles(color, signs.kindred)) >= 6
}

pub fn is_bird_marked(visit: Visit, id: Int) -> Bool {
  bird = flock.in_sight(visit.marsh)[id]
  is_marked(visit, bird.posture.at, bird.reach())
}

test "just a followed family's eggs are bright on the shore, with a thread between them" {
  set_time_limit(8m)
  var visit = Visit.undrawn(seed: 7)
  visit.hurry_to(7)
  visit.tap(on_shore(visit, 4, 13, offset: 1.85))
  visit.tab.click("Follow")
  visit.tab.click("Close")
  visit.draw()
  expect bright_eggs(visit, [4, 5, 6]) == [(4, 7), (4, 13), (5, 7), (5, 13), (6, 18)]
  halfway = on_shore(visit, 5, 13, offset: 1.85).mix(on_shore(visit, 6, 18, offset: 1.85), 0.5)
  expect resembles(visit.color_at(halfway), signs.kindred)

  visit.tab.click("Stop following")
  visit.draw()
  expect bright_eggs(visit, [6]).size >= 18
    and not resembles(visit.color_at(halfway), signs.kindred)
}

test "a followed host and her eggs are marked, whatever the tool, until Escape" {
  set_time_limit(8m)
  visit = Visit.undrawn(seed: 7)
  (tab, dill) = (visit.tab, visit.marsh.warblers[7].id)
  tab.click("Pause")
  visit.tap(land.seat_at(28))
  tab.click("Follow")
  tab.click("Swap")
  visit.tap(land.seat_at(29))
  visit.tap(land.seat_at(0))
  visit.draw()
  expect [0, 1, 28, 29, 30].map(seat => is_marked(visit, land.seat_at(Seat(seat)), 3.1))
    == [true, false, true, false, true]
  expect is_bird_marked(visit, dill) and not is_bird_marked(visit, visit.marsh.warblers[0].id)

  tab.press("escape")
  visit.draw()
  expect not is_bird_marked(visit, dill) and not tab.is_visible("Stop following")
}

test "a fostered daughter is marked with her mother's family, and not with the neighbor's" {
  story = two_daughters()
  at = story.marsh.warblers[story.nest].flight.posture(story.marsh.now).at
  expect signs.family_rings(story.marsh, :stranger(story.mother)).any(ring => ring.at == at)
  expect signs.family_rings(story.marsh, :stranger(story.neighbor)) == []
}
