// Which part of the world the window shows.
import shading { Camera2d, Vec2, vec2 }
import ../marsh/land

pub const most_zoom: F32 = 5

// How far the view can be pulled past the top and the sides of the marsh.
const slack: F32 = 10

// `window` is in the page's pixels, and `center` is in the world's units. `bottom` is the y at
// which the rows on the shore end.
pub type Camera {
  pub readonly window: Vec2 = vec2(1280, 800),
  pub readonly zoom: F32 = 1,
  center: Vec2 = land.size / 2,
  bottom: F32 = land.size.y,
}

pub fn Camera.new() -> Camera { Camera {} }

pub fn Camera.resize(edit self, window: Vec2, bottom: F32) {
  stays_home = window != @window and @is_home()
  (@window, @bottom) = (window.max(vec2(1, 1)), max(bottom, land.size.y))
  if stays_home { @go_home() }
  @stay_in_bounds()
}

// Pixels for each unit. A tall window shows only some of the marsh, since all of it would be tiny.
pub fn Camera.scale(self) -> F32 {
  max(min(@window.x / land.size.x, @window.y / land.size.y), @window.y / 135) * @zoom
}

pub fn Camera.view(self) -> Camera2d {
  size = @window / @scale()
  Camera2d { top_left: @center - size / 2, size }
}

pub fn Camera.to_world(self, pixel: Vec2) -> Vec2 { @view().top_left + pixel / @scale() }

pub fn Camera.to_window(self, at: Vec2) -> Vec2 { (at - @view().top_left) * @scale() }

// Zooms by a factor, and moves so that what was at the pixel `from` is at `to`.
pub fn Camera.follow(edit self, from: Vec2, to: Vec2, factor: F32) {
  held = @to_world(from)
  @zoom = (@zoom * factor).clamp(1, most_zoom)
  @center += held - @to_world(to)
  @stay_in_bounds()
}

// The first screen depends on the window's shape, but not on how long the shore has grown.
fn Camera.home(self) -> Camera {
  var home = Camera { window: @window }
  home.stay_in_bounds()
  Camera { ..home, bottom: @bottom }
}

pub fn Camera.go_home(edit self) { self = @home() }

// A view that's moved away and back again is left with some rounding, which is too small to see.
pub fn Camera.is_home(self) -> Bool {
  home = @home()
  [Vec2.zero(), @window].all(corner => (home.to_window(@to_world(corner)) - corner).length() < 0.5)
}

fn Camera.stay_in_bounds(edit self) {
  half = @view().size / 2
  sideways = max(land.size.x / 2 - half.x, 0) + slack
  highest = half.y - slack * 1.5
  @center = vec2(
    @center.x.clamp(land.size.x / 2 - sideways, land.size.x / 2 + sideways),
    @center.y.clamp(highest, max(@bottom + slack - half.y, highest)),
  )
}
