// The first visit that README.md describes, and what follows from it. Places are pixels.
import shading { vec2 }
import test_tabs { css }
import ./visit { Visit }

with test_tabs

const ericas_nest = vec2(603, 325)

test "a bare egg of the right color fools Erica, hatches, and founds a family" {
  set_time_limit(8m)
  var visit = Visit.paused(seed: 7, width: 1280, height: 800)
  tab = visit.tab
  tab.click("Paint")
  visit.click_pixel(ericas_nest)
  tab.type("Color", "78")
  tab.type("Depth", "75")
  expect tab.texts(css(".figures span"))[0] == "Oddness 107"
  expect tab.texts(css(".ruling")) == ["She would keep it. Put more marks near the top."]

  tab.click("Slip it into Erica’s nest")
  expect tab.texts(css(".mother, .fate")) == ["Yours", "It lies in Erica’s nest."]
  visit.hurry_for(9)
  expect tab.texts(css(".caption")) == ["Your egg hatched!"]

  visit.hurry_for(4)
  expect tab.has_text(css(".date"), "Year 5")
  expect tab.texts(css("figcaption, .fate"))
    == ["Its host’s signature", "Laid in year 4. It hatched."]

  tab.click("Follow")
  expect tab.texts(css(".following button")) == ["Your egg’s family", "Stop following"]
  expect tab.texts(css(".line > div > p, .prospects, .who .name")) == [
    "From your egg of year 4",
    "With Erica, oddness 107, hatched",
    "This family lives on.",
    "Sorrel II",
  ]

  tab.press("escape")
  visit.click_pixel(ericas_nest)
  expect tab.texts(css(".host")) == ["Sorrel II, hatched from your painted egg, in her first year"]

  // The painting took the place of Erica's signature.
  tab.press("escape")
  visit.click_pixel(vec2(615, 633))
  expect tab.texts(css(".mother, .fate"))
    == ["Erica the warbler’s", "Laid in year 4. You took it, to make room for a painted egg."]
}
