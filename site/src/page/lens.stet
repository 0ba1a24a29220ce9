// The viewer's camera, and the gestures that move it.
import icons { Drawing, Icon }
import shading { Vec2, vec2 }
import extra/gestures { Motion }
import ../draw/camera { Camera, Cover, most_zoom }
import ../marsh/shore
import ./stage

pub var camera = Camera()

pub fn resize(window: Vec2, cover: Cover) {
  @camera.resize(window, shore.row_y(0, stage.marsh.now), cover: cover)
}

pub fn uncover(at: Vec2, radius: F32) { @camera.uncover(at, radius) }

pub fn follow(motion: Motion) {
  to = vec2(F32(motion.x), F32(motion.y))
  @camera.follow(to - vec2(F32(motion.dx), F32(motion.dy)), to, F32(motion.scale))
}

// Moves as little as it can to keep a place clear of the window's edges.
pub fn bring_into_view(at: Vec2) {
  (pixel, margin) = (@camera.to_window(at), @camera.window * 0.12)
  @camera.follow(pixel, pixel.max(margin).min(@camera.window - margin), 1)
}

fn zoom_by(factor: F32) {
  middle = @camera.window / 2
  @camera.follow(middle, middle, factor)
}

pub view ZoomButtons() {
  <div class="zoom-buttons">
    <Button
      label="Zoom in"
      icon={icons.plus}
      is_lit={@camera.zoom < most_zoom}
      on.press={zoom_by(2)}
    />
    <Button label="Zoom out" icon={icons.minus} is_lit={@camera.zoom > 1} on.press={zoom_by(0.5)}/>
    <Button
      label="Show all"
      icon={icons.maximize}
      is_lit={not @camera.is_home()}
      on.press={@camera.go_home()}
    />
  </div>
}

// It's only marked as disabled, so that it keeps the keyboard's focus when a press dims it.
view Button(label: Str, icon: Drawing, is_lit: Bool, on.press) {
  <button class="icon" aria-label={label} aria-disabled={not is_lit} on.click={on.press()}>
    <Icon name={icon}/>
  </button>
}
