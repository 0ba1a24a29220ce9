// The viewer's tools, and what the pointer does with each.
import shading { Vec2, vec2 }
import extra/gestures
import ../draw/scene { Overlay }
import ../draw/signs
import ./card
import ./lens
import ./stage

pub table Tool | label: Str | hint: Str {
  look         | "Look"     | "Can you spot a forgery? Tap any egg to learn whose it is. Drag to see more of the shore."
  decoy        | "Decoy"    | "Fly it over a nest. The host grows stricter, and may turn on her own eggs."
}

pub var tool = Tool.look
var pointers = gestures.Pointers.new()

// Where the pointer was last seen, in the window's pixels.
var pointer: Vec2? = none

pub fn take_up(chosen: Tool) { @tool = chosen }

fn track(event: PointerEvent) -> Vec2 {
  pixel = vec2(F32(event.x), F32(event.y))
  @pointer = pixel
  lens.camera.to_world(pixel)
}

pub fn press(event: PointerEvent) {
  @pointers.press(event)
  _ = track(event)
}

// A drag moves the camera unless the tool has a use for it, and two fingers always do.
pub fn move(event: PointerEvent) {
  _ = track(event)
  motion = @pointers.move(event) else return
  if motion.pointer_count > 1 or @tool != :decoy { lens.follow(motion) }
}

pub fn lift(event: PointerEvent) {
  (at, is_tap) = (track(event), @pointers.lift(event))
  if is_tap and @tool == :look { card.choose_at(at) }
}

pub fn cancel(event: PointerEvent) { @pointers.cancel(event) }

// The page calls this on each frame.
pub fn advance(seconds: F64) {
  at = lens.camera.to_world(@pointer else lens.camera.window / 2)
  stage.fly_decoy(if @tool == :decoy { at } else { none }, seconds)
  stage.advance(seconds)
}

pub fn overlay() -> Overlay {
  Overlay { highlights: card.chosen.map(id => signs.highlight(stage.marsh, id)) else [] }
}
