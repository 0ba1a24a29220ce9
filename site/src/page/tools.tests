import test_tabs { css }
import ../draw/kite
import ../marsh/land
import ../visit { Visit, resembles }

with test_tabs

test "the decoy follows the pointer, and rouses the host below it" {
  set_time_limit(8m)
  var visit = Visit(0.25)
  (tab, over) = (visit.tab, land.nest_at(0) + vec2(9, 0))
  tab.click("Decoy")
  visit.point_at(over)
  visit.pass(14)
  expect resembles(visit.color_at(over), kite.paper)
  expect visit.ring(land.nest_at(0), signs.gauge_radius)
      .count(color => resembles(color, signs.alarmed))
    >= 12
  expect tab.has_text(css(".hint"), "Fly it over a nest")

  tab.click("Look")
  visit.pass(0.25)
  expect not resembles(visit.color_at(over), kite.paper)
}
