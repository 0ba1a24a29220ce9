import shading { direction, vec2 }
import test_tabs { css, open_tab }
import ./draw/birds
import ./draw/chicks
import ./draw/clutches
import ./draw/daylight
import ./draw/gallery
import ./draw/signs
import ./marsh/land
import ./marsh/marsh { Marsh }
import ./marsh/shore
import ./marsh/warbler
import ./rules/ledger
import ./visit { Visit, resembles }

with test_tabs

test "there's water above the shore, and sand below it" {
  set_time_limit(8m)
  visit = Visit(0.25)
  (water, sand) = (visit.color_at(vec2(146, 60)), visit.color_at(vec2(4, 76)))
  expect water.g > water.r and water.b > water.r
  expect sand.r > sand.g > sand.b > 60

  // The scenery is the same on every visit, and has a water lily here.
  expect visit.ring(vec2(151.1, 64.3), 0.8, count: 8)
      .count(color => color.r > 190 and color.b > 150)
    >= 5
}

test "a browser with no GPU is told so" {
  expect open_tab("/").is_visible("This page needs a browser that has WebGPU.")
}

test "a nest is a dark cup with a rim of straw, among green reeds" {
  set_time_limit(8m)
  (visit, nest) = (Visit(0.25), land.nest_at(7))
  expect visit.ring(nest, 5).count(color => color.r < 90) >= 10
  expect visit.ring(nest, 6.5).count(color => color.r > color.g > color.b) >= 30
  expect visit.ring(nest, 8.6).count(color => color.g > color.r > Int(color.b) + 10) >= 10
}

test "each egg is drawn in its seat, in its own color" {
  set_time_limit(8m)
  visit = Visit(0.25)
  for seat in 0..ledger.seat_count by 5 {
    egg = visit.marsh.commons.ledger.egg_at(seat) else panic("the nests are full")
    if not visit.is_clear(land.seat_at(seat)) { continue }
    expect visit.shows_egg(egg.pattern, land.seat_at(seat), land.egg_size)
  }
}

test "an egg's blotches are drawn where its pattern has them" {
  set_time_limit(8m)
  var visit = Visit(0.25), tried = 0
  for egg in clutches.in_nests(visit.marsh) {
    is_bold = egg.pattern.look.ink > 50 and visit.is_clear(egg.pose.at)
    for mark in egg.pattern.marks() {
      if not is_bold or mark.radius < 150 or mark.from.vector().length() > 0.4 { continue }

      at = egg.pose.at + mark.from.vector().rotate(direction(egg.pose.angle)) * egg.pose.size

      // The shell's gloss, at its upper left, is pale whatever is under it.
      if at.x < egg.pose.at.x and at.y < egg.pose.at.y { continue }
      expect visit.color_at(at).g < 125
      tried += 1
    }
  }

  expect tried >= 5
}

test "warblers are drawn where they are, on their perches or away" {
  set_time_limit(8m)
  visit = Visit.when(marsh => marsh.warblers.count(host => host.errand == :foraging) >= 4)
  backs =
    visit.marsh.warblers.map(warbler => visit.color_at(warbler.flight.posture(visit.marsh.now).at))

  // One may be under another as it flies over.
  expect backs.count(color => resembles(color, birds.warbler.back)) >= 17
}

test "cuckoos are drawn where they are" {
  set_time_limit(8m)
  visit = Visit(10)
  for cuckoo in visit.marsh.cuckoos {
    expect resembles(visit.color_at(cuckoo.flight.posture(visit.marsh.now).at), birds.cuckoo.back)
  }
}

test "a cuckoo shows the egg that she has in mind, and a host who has seen her shows her suspicion" {
  set_time_limit(8m)
  visit = Visit.when(
    marsh => clutches.in_mind(marsh).any(egg => egg.pose.size > 2.2)
      and marsh.warblers.any(host => host.mind.suspicion > 45)
  )
  egg = clutches.in_mind(visit.marsh).first_where(egg => egg.pose.size > 2.2)
    else panic("it's there")
  expect visit.shows_egg(egg.pattern, egg.pose.at, egg.pose.size)

  for host in visit.marsh.warblers {
    arc = visit.ring(land.nest_at(host.nest), signs.gauge_radius, count: 20)
      .count(color => color.r > 235 and color.b < 110)
    if host.mind.suspicion == 0 and visit.is_clear(land.nest_at(host.nest), margin: 8) {
      expect arc == 0
    }

    if host.mind.suspicion > 45 { expect 4 <= arc <= host.mind.suspicion / 5 + 1 }
  }
}

// An egg that a host has had in her beak for half a second.
fn carried_egg(marsh: Marsh) -> Size? {
  for item in marsh.commons.news {
    :rejected(id) = item.event else continue
    if item.age(marsh.now) > 0.5 and marsh.commons.carried[item.nest] == id { return id }
  }

  none
}

test "a rejected egg is carried off, and then floats where it was dropped" {
  set_time_limit(8m)
  var visit = Visit.when(marsh => carried_egg(marsh) is not none)
  id = carried_egg(visit.marsh) else panic("it's there")
  egg = visit.marsh.commons.ledger.eggs[id]
  beak = visit.marsh.warblers[ledger.nest_of(egg.seat)].flight.posture(visit.marsh.now)
    .ahead(warbler.beak_reach)
  expect visit.shows_egg(egg.pattern, beak, land.egg_size)

  visit.pass(2.5)
  :fell(_, _, water) = visit.marsh.commons.news.first_where(
    item => item.event is :fell(fallen, _, _) and fallen == id
  )?.event else panic("it fell")
  expect visit.shows_egg(egg.pattern, water, land.egg_size * 0.8)
  expect not visit.shows_egg(egg.pattern, land.seat_at(egg.seat), land.egg_size)
}

test "chicks gape where the eggs were, and a cuckoo's fills its nest" {
  set_time_limit(8m)
  visit = Visit.when(
    marsh => marsh.commons.season() == :fledging and marsh.chicks.any(chick => chick.is_cuckoo)
  )
  for chick in visit.marsh.chicks {
    at = if chick.is_cuckoo { land.nest_at(chick.nest()) } else { land.seat_at(chick.seat) }
    mouth = visit.color_at(at - vec2(0, if chick.is_cuckoo { 0.7 } else { 0.3 }))
    expect mouth.r > 170 and mouth.b < 100
    if chick.is_cuckoo {
      expect visit.ring(at, 2.9, count: 10)
          .count(color => resembles(color, chicks.cuckoo_down * daylight.tint(visit.marsh.now)))
        >= 6
    }
  }
}

test "a caption marks each nest where a cuckoo has hatched" {
  set_time_limit(8m)
  visit =
    Visit.when(marsh => marsh.chicks.size >= 40 and marsh.chicks.any(chick => chick.is_cuckoo))
  expect visit.tab.texts(css(".caption.cuckoo"))
    == List.filled(visit.marsh.chicks.count(chick => chick.is_cuckoo), "A cuckoo!")
}

test "the shore shows each year's signatures and forgeries, with a gold rim where one hatched" {
  set_time_limit(8m)
  visit = Visit(0.25)
  expect visit.marsh.shore.size == 3
  for row in visit.marsh.shore {
    y = shore.row_y(row.year, visit.marsh.now)
    for exhibit in row.exhibits.filter(exhibit => exhibit.is_forgery or exhibit.nest % 6 == 0) {
      expect visit.shows_egg(
        visit.marsh.commons.ledger.eggs[exhibit.egg].pattern,
        exhibit.at(y),
        exhibit.size,
      )
    }

    for nest in 0..ledger.nest_count {
      was_fooled = visit.marsh.commons.ledger.eggs.any(
        egg => egg.year == row.year
          and ledger.nest_of(egg.seat) == nest
          and egg.mother is :cuckoo(_)
          and egg.fate == ledger.Fate.hatched
      )
      expect resembles(visit.color_at(vec2(land.column(nest) - 0.5, y - 3)), gallery.gold)
        == was_fooled
    }
  }
}

test "the header tells the time of year, which can be paused and hurried" {
  set_time_limit(8m)
  var visit = Visit(0.25)
  expect visit.tab.texts(css(".date")) == ["Year 4 · The cuckoos search"]
  expect visit.tab.texts(css(".row-year")) == ["Year 1", "Year 2", "Year 3"]

  visit.tab.click("Hurry")
  visit.pass(8)
  expect visit.tab.texts(css(".date")) == ["Year 4 · The eggs hatch"]

  visit.tab.click("Pause")
  visit.pass(8)
  expect visit.tab.texts(css(".date")) == ["Year 4 · The eggs hatch"]
}

// The mothers of the eggs that were rejected in the last few seconds.
fn just_rejected(marsh: Marsh) -> List<ledger.Mother> {
  var found = List<ledger.Mother>()
  for item in marsh.commons.news {
    if item.event is :rejected(id) and item.age(marsh.now) < 3.2 {
      found.push(marsh.commons.ledger.eggs[id].mother)
    }
  }

  found
}

test "a caption says whether a host has caught a forgery, or thrown out her own egg" {
  set_time_limit(8m)
  is_forgery = each(true, false)
  visit = Visit.when(
    marsh => just_rejected(marsh) is [mother]
      and (mother is :cuckoo(_)) == is_forgery
      and marsh.are_nests_open()
  )
  expect visit.tab.texts(css(".caption"))
    == [if is_forgery { "Forgery caught" } else { "Her own egg!" }]
}

test "zooming in makes the eggs larger, and the marsh outlasts a lost GPU" {
  set_time_limit(8m)
  var visit = Visit(0.25)
  visit.tab.click("Pause")
  visit.tab.click("Zoom in")
  visit.tab.lose_gpu(missing_for: 1s)
  visit.pass(5)
  for seat in ledger.seats_in(8) {
    egg = visit.marsh.commons.ledger.eggs.first_where(egg => egg.year == 4 and egg.seat == seat)
      else panic("the nest is full")
    expect visit.shows_egg(egg.pattern, land.seat_at(seat) * 2 - land.size / 2, land.egg_size * 2)
  }
}

test "night falls at the turn of the year, with fireflies, and a new row then washes up" {
  set_time_limit(8m)
  var visit = Visit.when(marsh => marsh.commons.ledger.year == 5)
  sand = visit.color_at(vec2(4, 76))
  expect sand.r < 100 and sand.b > sand.r - 15
  lit = daylight.fireflies(F32(visit.marsh.now - Marsh.under_way(1).now))
    .filter(fly => fly.brightness == 1 and 5 < fly.at.x < 155 and fly.at.y > 5)
  expect lit.size > 5 and lit.all(fly => visit.color_at(fly.at).g > 230)

  visit.pass(5)
  newcomers = visit.marsh.warblers.count(host => host.first_year == 5)
  expect newcomers > 0
    and visit.tab.texts(css(".caption")) == List.filled(newcomers, "Learning her first clutch")

  visit.pass(5)
  expect visit.tab.texts(css(".row-year")) == ["Year 1", "Year 2", "Year 3", "Year 4"]
  newest = visit.marsh.shore[3].exhibits[0]
  expect visit.shows_egg(
    visit.marsh.commons.ledger.eggs[newest.egg].pattern,
    newest.at(shore.first_row_y),
    newest.size,
  )
}

test "a host who sees a cuckoo scolds it" {
  set_time_limit(8m)
  visit = Visit.when(marsh => signs.calls(marsh).any(call => call.opacity > 0.9))
  call = signs.calls(visit.marsh).first_where(call => call.opacity > 0.9) else panic("it's there")
  arc = List.filled_by(9, k => call.at + direction(call.angle + F32(k - 4) * 0.2) * call.radius)
  expect arc.count(at => visit.color_at(at).r > 215 and visit.color_at(at).g < 150) >= 4
}

test "a dropped egg sends ripples across the water" {
  set_time_limit(8m)
  visit =
    Visit.when(marsh => signs.ripples(marsh).any(wave => wave.opacity > 0.5 and wave.radius > 3))
  wave = signs.ripples(visit.marsh).first_where(wave => wave.opacity > 0.5 and wave.radius > 3)
    else panic("it's there")
  expect visit.ring(wave.at, wave.radius, count: 16).count(color => color.b > 130) >= 8
}

test "a shell breaks in two as it hatches, and the young later fly away" {
  set_time_limit(8m)
  var visit = Visit.when(marsh => marsh.chicks.size >= 10)
  tips = clutches.broken(visit.marsh).filter(piece => piece.pose.half > 0)
  expect tips.size >= 10
  expect tips.count(
    piece => visit.shows_egg(
      piece.pattern,
      piece.pose.at + direction(piece.pose.angle + 1.57) * 1.4,
      1.2,
    )
  ) >= 8

  visit.pass(10)
  young = chicks.fledglings(visit.marsh.chicks, visit.marsh.now, 0)
    .filter(bird => 8 < bird.posture.at.y and 5 < bird.posture.at.x < 155)
  light = daylight.tint(visit.marsh.now)
  expect young.size >= 8
  expect young.count(bird => resembles(visit.color_at(bird.posture.at), bird.plumage.back * light))
    > young.size * 3 / 4
}
