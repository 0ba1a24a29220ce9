// Which part of the world the window shows.
import shading { Camera2d, Vec2, vec2 }
import ../marsh/land

pub const most_zoom: F32 = 5

// How far the view can be pulled past the top and the sides of the marsh.
const slack: F32 = 10

// How many pixels the page's controls hide, at the left and the top, and at the right and the
// bottom.
pub data Cover { near: Vec2 = Vec2.zero(), far: Vec2 = Vec2.zero(), has_panel: Bool = false }

// `window` is in the page's pixels, and `center` is in the world's units. `bottom` is the y at
// which the rows on the shore end.
pub type Camera {
  pub readonly window: Vec2 = vec2(1280, 800),
  pub readonly zoom: F32 = 1,
  pub readonly cover: Cover = Cover {},
  center: Vec2 = land.size / 2,
  bottom: F32 = land.size.y,
}

pub fn Camera.new() -> Camera { Camera {} }

pub fn Camera.resize(edit self, window: Vec2, bottom: F32, cover: Cover = Cover {}) {
  stays_home = window != @window and @is_home()
  (@window, @bottom, @cover) = (window.max(vec2(1, 1)), max(bottom, land.size.y), cover)
  if stays_home { @go_home() }
  @stay_in_bounds()
}

// Pixels for each unit. A tall window shows only some of the marsh, since all of it would be tiny.
pub fn Camera.scale(self) -> F32 {
  max(min(@window.x / land.size.x, @window.y / land.size.y), @window.y / 135) * @zoom
}

pub fn Camera.view(self) -> Camera2d {
  size = @window / @scale()
  Camera2d { top_left: @center - size / 2, size }
}

pub fn Camera.to_world(self, pixel: Vec2) -> Vec2 { @view().top_left + pixel / @scale() }

pub fn Camera.to_window(self, at: Vec2) -> Vec2 { (at - @view().top_left) * @scale() }

// Zooms by a factor, and moves so that what was at the pixel `from` is at `to`.
pub fn Camera.follow(edit self, from: Vec2, to: Vec2, factor: F32) {
  held = @to_world(from)
  @zoom = (@zoom * factor).clamp(1, most_zoom)
  @center += held - @to_world(to)
  @stay_in_bounds()
}

// Whether all of a circle is in the part of the window that isn't covered.
pub fn Camera.shows(self, at: Vec2, radius: F32) -> Bool {
  (pixel, reach) = (@to_window(at), radius * @scale() - 0.5)
  pixel.max(@cover.near + reach) == pixel and pixel.min(@window - @cover.far - reach) == pixel
}

// Brings a circle out from under the cover, and zooms out if it wouldn't fit.
pub fn Camera.uncover(edit self, at: Vec2, radius: F32) {
  if @shows(at, radius) { return }
  half = (@window - @cover.near - @cover.far) / 2
  @follow(@to_window(at), @to_window(at), min(min(half.x, half.y) / (radius * @scale()), 1))

  (pixel, reach) = (@to_window(at), half.min(vec2(40, 40) + radius * @scale()))
  @follow(pixel, pixel.max(@cover.near + reach).min(@window - @cover.far - reach), 1)
}

// The first screen depends on the window's shape, but not on how long the shore has grown.
fn Camera.home(self) -> Camera {
  var home = Camera { window: @window }
  home.stay_in_bounds()
  Camera { ..home, bottom: @bottom, cover: @cover }
}

pub fn Camera.go_home(edit self) { self = @home() }

// A view that's moved away and back again is left with some rounding, which is too small to see.
pub fn Camera.is_home(self) -> Bool {
  home = @home()
  [Vec2.zero(), @window].all(corner => (home.to_window(@to_world(corner)) - corner).length() < 0.5)
}

// How far past the world's edges the view can go, to bring them out from under this many pixels.
fn Camera.room_for(self, pixels: Vec2) -> Vec2 {
  if @cover.has_panel {
    (pixels / @scale() + 4).max(vec2(slack, slack))
  } else {
    vec2(slack, slack)
  }
}

fn Camera.stay_in_bounds(edit self) {
  (half, near, far) = (@view().size / 2, @room_for(@cover.near), @room_for(@cover.far))
  sideways = max(land.size.x / 2 - half.x, 0)
  highest = half.y - slack * 1.5
  @center = vec2(
    @center.x.clamp(land.size.x / 2 - sideways - near.x, land.size.x / 2 + sideways + far.x),
    @center.y.clamp(min(half.y - near.y, highest), max(@bottom + far.y - half.y, highest)),
  )
}
