// Which part of the world the window shows.
import shading { Camera2d, Vec2, vec2 }
import ../marsh/land

// `window` is in the page's pixels, and `center` is in the world's units.
pub type Camera { window: Vec2 = vec2(1280, 800), center: Vec2 = land.size / 2 }

pub fn Camera.new() -> Camera { Camera {} }

pub fn Camera.resize(edit self, window: Vec2) { @window = window.max(vec2(1, 1)) }

// Pixels for each unit. A tall window shows only some of the marsh, since all of it would be tiny.
pub fn Camera.scale(self) -> F32 {
  max(min(@window.x / land.size.x, @window.y / land.size.y), @window.y / 135)
}

pub fn Camera.view(self) -> Camera2d {
  size = @window / @scale()
  Camera2d { top_left: @center - size / 2, size }
}

pub fn Camera.to_world(self, pixel: Vec2) -> Vec2 { @view().top_left + pixel / @scale() }

pub fn Camera.to_window(self, at: Vec2) -> Vec2 { (at - @view().top_left) * @scale() }
