// The viewer's camera, and the gestures that move it.
import shading { Vec2, vec2 }
import extra/gestures { Motion }
import extra/zoomable/buttons { Buttons }
import ../draw/camera { Camera, most_zoom }
import ../marsh/shore
import ./stage

pub var camera = Camera()

pub fn resize(window: Vec2) { @camera.resize(window, shore.row_y(0, stage.marsh.now)) }

pub fn follow(motion: Motion) {
  to = vec2(F32(motion.x), F32(motion.y))
  @camera.follow(to - vec2(F32(motion.dx), F32(motion.dy)), to, F32(motion.scale))
}

// Moves as little as it can to keep a place clear of the window's edges.
pub fn bring_into_view(at: Vec2) {
  (pixel, margin) = (@camera.to_window(at), @camera.window * 0.12)
  @camera.follow(pixel, pixel.max(margin).min(@camera.window - margin), 1)
}

// A factor of 0 goes back to the first screen.
fn zoom_by(factor: F64) {
  middle = @camera.window / 2
  if factor == 0 { @camera.go_home() } else { @camera.follow(middle, middle, F32(factor)) }
}

pub view ZoomButtons() {
  <Buttons
    can_zoom_in={@camera.zoom < most_zoom}
    can_zoom_out={@camera.zoom > 1}
    on.zoom={zoom_by(value)}
  />
}
