import shading { Vec2, direction, vec2 }
import test_tabs { BrowserTab, TestColor, css, open_blank_tab, open_tab, wait }
import ./marsh/land

with test_tabs

// At this size, the first screen has five pixels for each of the world's units.
fn open_marsh() -> BrowserTab {
  tab = open_blank_tab()
  tab.add_gpu()
  tab.resize(800, 500)
  tab.visit("/")
  wait(50ms)
  tab
}

fn color_at(tab: BrowserTab, at: Vec2) -> TestColor {
  tab.color_at(css(".marsh"), F64(at.x) * 5, F64(at.y) * 5)
}

test "there's water above the shore, and sand below it" {
  tab = open_marsh()
  (water, sand) = (color_at(tab, vec2(146, 60)), color_at(tab, vec2(146, 76)))
  expect water.g > water.r and water.b > water.r
  expect sand.r > sand.g > sand.b > 60
}

test "a browser with no GPU is told so" {
  expect open_tab("/").is_visible("This page needs a browser that has WebGPU.")
}

// How many of forty places on a circle have a color that passes the test.
fn count_around(tab: BrowserTab, at: Vec2, radius: F32, passes: fn(TestColor) -> Bool) -> Int {
  List
    .filled_by(40, k => at + direction(F32(k) * 0.157) * radius)
    .count(place => passes(color_at(tab, place)))
}

test "a nest is a dark cup with a rim of straw, among green reeds" {
  (tab, nest) = (open_marsh(), land.nest_at(7))
  expect color_at(tab, nest).r < 90
  expect count_around(tab, nest, 6.5, color => color.r > color.g > color.b) >= 30
  expect count_around(tab, nest, 8.6, color => color.g > color.r > Int(color.b) + 10) >= 10
}
