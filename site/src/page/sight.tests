import shading { Vec2, vec2 }
import test_tabs { css, wait }
import ../draw/camera { Cover }
import ../draw/flock
import ../draw/signs
import ../marsh/land
import ../marsh/seventh { dills_nest }
import ../marsh/shore
import ../rules/ledger
import ../visit { Visit }

with test_tabs

// Draws the page, and says whether a circle is clear of the phone's sheet and of the header. Our
// own camera says where to look for it, and the subject's white ring shows that it's really there.
fn is_in_sight(edit visit: Visit, at: Vec2, radius: F32, ring: F32) -> Bool {
  visit.draw()
  (sheet, button) =
    (visit.tab.bounding_box(css("aside:not(.covered)")), visit.tab.bounding_box("Your eggs"))
  (top, bottom) = (F32(button.y + button.height), F32(sheet.y))
  cover = Cover { near: vec2(0, top), far: vec2(0, 800 - bottom), has_panel: true }
  visit.camera.resize(vec2(390, 800), shore.row_y(0, visit.marsh.now), cover: cover)
  visit.camera.uncover(at, radius)

  (pixel, reach) = (visit.camera.to_window(at), radius * visit.camera.scale() - 1)
  sides = [vec2(-1, 0), vec2(1, 0)].map(way => visit.color_at(at + way * ring))
  sides.all(color => color.r > 170 and color.b > 170)
    and reach < pixel.x < 390 - reach
    and top + reach < pixel.y < bottom - reach
}

test "on a phone, each nest that the easel chooses can be seen clear of it" {
  set_time_limit(32m)
  var visit = Visit.paused(seed: 7, width: 390, height: 800)
  visit.tab.click("Paint")
  wait(250ms)
  for step in 1..=ledger.nest_count {
    visit.tab.click("Next nest")
    ring = signs.nest_ring((dills_nest + step) % ledger.nest_count)
    expect (step, is_in_sight(edit visit, ring.at, land.nest_radius - 1, ring.radius))
      == (step, true)
  }
}

test "on a phone, an egg on the shore stays in sight above its card, and the view then goes back" {
  set_time_limit(8m)
  var visit = Visit.paused(seed: 7, width: 390, height: 800)
  at = vec2(land.column(8), shore.row_y(2, visit.marsh.now))
  visit.click_at(at)
  expect is_in_sight(edit visit, at, land.egg_size, 3.1) and visit.tab.is_enabled("Show all")

  visit.tab.click("Close")
  wait(250ms)
  expect visit.tab.is_disabled("Show all")
}

test "on a phone, a bird's name brings her into sight" {
  set_time_limit(8m)
  var visit = Visit.paused(seed: 7, width: 390, height: 800)
  at = vec2(land.column(dills_nest), shore.row_y(3, visit.marsh.now))
  visit.click_at(at)
  expect is_in_sight(edit visit, at, land.egg_size, 3.1)

  visit.tab.click(css(".mother .name"))
  wait(250ms)
  expect visit.tab.texts(css("#card h2")) == ["Yarrow the warbler"]
  visit.tab.click("Dill")
  ring = signs.bird_ring(flock.in_sight(visit.marsh)[visit.marsh.warblers[dills_nest].id])
  expect is_in_sight(edit visit, ring.at, land.egg_size, ring.radius)
}
