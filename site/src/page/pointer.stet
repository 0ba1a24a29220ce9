// Where the viewer is pointing on the marsh, and what a mouse or a finger does there with each
// tool.
import shading { Vec2, vec2 }
import extra/gestures
import ./crosshair
import ./hand
import ./lens
import ./tools

const menu_button = 2

var pointers = gestures.Pointers.new()

// Where the pointer was last seen, in the window's pixels.
var last_seen: Vec2? = none

// A press that finds the hand empty may pick an egg up. If that turns out to be a tap, the egg
// stays in hand for a later one to put down. A second finger makes either into a pinch.
type Press = picks_up | puts_down | pinches

var current: Press? = none

pub fn pixel() -> Vec2 { @last_seen else lens.camera.window / 2 }

// The same place, in the world's units.
pub fn place() -> Vec2 { lens.camera.to_world(pixel()) }

// Puts it as near to a place as the window allows.
pub fn put_at(at: Vec2) {
  @last_seen = lens.camera.to_window(at).max(Vec2.zero()).min(lens.camera.window)
}

fn track(event: PointerEvent) -> Vec2 {
  @last_seen = vec2(F32(event.x), F32(event.y))
  crosshair.hide()
  place()
}

pub fn press(event: PointerEvent) {
  // The menu that this button opens can swallow its release.
  if event.button == menu_button { return }

  @pointers.press(event)
  at = track(event)
  if @pointers.count() > 1 {
    // A pinch that happens to start on an egg shouldn't move it.
    if @current == Press.picks_up { hand.let_go() }
    @current = :pinches
  } else if hand.seat is none {
    @current = :picks_up
    if tools.tool == :swap { hand.pick_up(at) }
  } else {
    @current = :puts_down
  }
}

// A drag moves the camera unless the tool has a use for it, and two fingers always do.
pub fn move(event: PointerEvent) {
  _ = track(event)
  motion = @pointers.move(event) else return
  if motion.pointer_count > 1 or (tools.tool != :decoy and hand.seat is none) {
    lens.follow(motion)
  }
}

pub fn lift(event: PointerEvent) {
  (at, is_tap) = (track(event), @pointers.lift(event))
  if is_tap { tools.choose_at(at) }
  match @current.take() {
    some(:picks_up) if not is_tap => hand.put_down(at)
    some(:puts_down) => hand.put_down(at)
    else => {}
  }
}

pub fn cancel(event: PointerEvent) {
  @pointers.cancel(event)
  hand.let_go()
}
