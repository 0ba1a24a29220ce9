import shading { Vec2 }
import test_tabs { BrowserTab, TestColor, css, open_blank_tab, open_tab, wait }

with test_tabs

// At this size, the first screen has five pixels for each of the world's units.
fn open_marsh() -> BrowserTab {
  tab = open_blank_tab()
  tab.add_gpu()
  tab.resize(800, 500)
  tab.visit("/")
  wait(50ms)
  tab
}

fn color_at(tab: BrowserTab, at: Vec2) -> TestColor {
  tab.color_at(css(".marsh"), F64(at.x) * 5, F64(at.y) * 5)
}

test "there's water above the shore, and sand below it" {
  tab = open_marsh()
  (water, sand) = (color_at(tab, vec2(80, 68)), color_at(tab, vec2(80, 76)))
  expect water.g > water.r and water.b > water.r
  expect sand.r > sand.g > sand.b > 60
}

test "a browser with no GPU is told so" {
  expect open_tab("/").is_visible("This page needs a browser that has WebGPU.")
}
