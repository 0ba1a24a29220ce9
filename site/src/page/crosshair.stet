// The pointer as the keys work it, when it shows as a crosshair.
import shading { Vec2 }
import ./hand
import ./lens
import ./pointer
import ./tools

// How far an arrow moves it before any zoom, which is too little to step over an egg.
const key_step: F32 = 2

// It shows from when the keys use the pointer until a mouse or a finger does.
var is_showing = false

pub fn hide() { @is_showing = false }

// Moves the pointer, and the view with it if it nears the edge.
pub fn steer(steps: Vec2) {
  at = pointer.place() + steps * (key_step / lens.camera.zoom)
  lens.bring_into_view(at)
  pointer.put_at(at)
  @is_showing = true
}

// Moves the view to show a circle. The crosshair stays on whatever it was on.
pub fn uncover(middle: Vec2, radius: F32) {
  at = pointer.place()
  lens.uncover(middle, radius)
  if @is_showing { pointer.put_at(at) }
}

// Does by a key what a tap would.
pub fn tap() {
  at = pointer.place()
  @is_showing = true
  tools.choose_at(at)
  if hand.seat is not none { hand.put_down(at) } else if tools.tool == :swap { hand.pick_up(at) }
}

pub view Crosshair() {
  if not @is_showing { return }

  pixel = pointer.pixel().to_f64()

  <div class="crosshair" style.left="{pixel.x}px" style.top="{pixel.y}px"></div>
}
