// The viewer's tools, and what the pointer does with each.
import icons { Icon }
import shading { Vec2, vec2 }
import extra/gestures
import ../draw/scene { Overlay }
import ../draw/signs
import ../marsh/land
import ./card
import ./easel
import ./following
import ./hand
import ./lens
import ./stage

pub table Tool | label: Str | hint: Str {
  look         | "Look"     | "Can you spot a forgery? Tap any egg or bird to learn its story. Drag to see more of the shore."
  decoy        | "Decoy"    | "Fly it over a nest. The host grows stricter, and may turn on her own eggs."
  swap         | "Swap"     | "Drag an egg onto one in another nest, and they trade places. The marsh waits for you."
  paint        | "Paint"    | "Tap a nest to choose a host, then paint an egg to fool her. The marsh waits for you."
}

const menu_button = 2

pub var tool = Tool.look
var pointers = gestures.Pointers.new()

// Where the pointer was last seen, in the window's pixels.
var pointer: Vec2? = none

// Whether the keys were the last to move it, in which case it shows as a crosshair.
var is_steered = false

// How far an arrow moves it before any zoom, which is too little to step over an egg.
const key_step: F32 = 2

// A press that finds the hand empty may pick an egg up. If that turns out to be a tap, the egg
// stays in hand for a later one to put down. A second finger makes either into a pinch.
type Press = picks_up | puts_down | pinches

var current: Press? = none

pub live hint = if @tool is :swap | :paint and not stage.marsh.are_nests_open() {
  "The eggs are hatching. There’ll be new ones in a moment."
} else {
  @tool.hint
}

live can_undo_swap = @tool == :swap and hand.seat is none and stage.marsh.can_undo_swap()

pub fn undo_swap() {
  if @can_undo_swap { stage.undo_swap() }
}

pub fn take_up(chosen: Tool) {
  @tool = chosen
  hand.let_go()

  // The easel takes the card's place, and starts with the nest that the card was about.
  if chosen == :paint {
    if card.nest is some(nest) { easel.aim_at(nest) }
    card.close()
  }
}

// Once a painted egg is in its nest, the viewer will want to see how it fares.
pub fn watch(egg: Size) {
  take_up(:look)
  card.choose(:egg(egg))
}

fn track(event: PointerEvent) -> Vec2 {
  pixel = vec2(F32(event.x), F32(event.y))
  (@pointer, @is_steered) = (pixel, false)
  lens.camera.to_world(pixel)
}

pub fn press(event: PointerEvent) {
  // The menu that this button opens can swallow its release.
  if event.button == menu_button { return }

  @pointers.press(event)
  at = track(event)
  if @pointers.count() > 1 {
    // A pinch that happens to start on an egg shouldn't move it.
    if @current == Press.picks_up { hand.let_go() }
    @current = :pinches
  } else if hand.seat is none {
    @current = :picks_up
    if @tool == :swap { hand.pick_up(at) }
  } else {
    @current = :puts_down
  }
}

// A drag moves the camera unless the tool has a use for it, and two fingers always do.
pub fn move(event: PointerEvent) {
  _ = track(event)
  motion = @pointers.move(event) else return
  if motion.pointer_count > 1 or (@tool != :decoy and hand.seat is none) { lens.follow(motion) }
}

pub fn lift(event: PointerEvent) {
  (at, is_tap) = (track(event), @pointers.lift(event))
  if is_tap { choose_at(at) }
  match @current.take() {
    some(:picks_up) if not is_tap => hand.put_down(at)
    some(:puts_down) => hand.put_down(at)
    else => {}
  }
}

pub fn cancel(event: PointerEvent) {
  @pointers.cancel(event)
  hand.let_go()
}

fn choose_at(at: Vec2) {
  if @tool == :look { card.choose_at(at) }
  if @tool == :paint and land.nest_under(at) is some(nest) { easel.aim_at(nest) }
}

// Moves the pointer by the keys, and the view with it if it nears the edge.
pub fn steer(steps: Vec2) {
  at = pointed_at() + steps * (key_step / lens.camera.zoom)
  lens.bring_into_view(at)
  point_at(at)
  @is_steered = true
}

// Moves the view to show a circle. The crosshair stays on whatever it was on.
pub fn uncover(middle: Vec2, radius: F32) {
  at = pointed_at()
  lens.uncover(middle, radius)
  if @is_steered { point_at(at) }
}

fn point_at(at: Vec2) {
  @pointer = lens.camera.to_window(at).max(Vec2.zero()).min(lens.camera.window)
}

// Does by a key what a tap would.
pub fn tap() {
  at = pointed_at()
  @is_steered = true
  choose_at(at)
  if hand.seat is not none { hand.put_down(at) } else if @tool == :swap { hand.pick_up(at) }
}

fn pointed_pixel() -> Vec2 { @pointer else lens.camera.window / 2 }

fn pointed_at() -> Vec2 { lens.camera.to_world(pointed_pixel()) }

// The page calls this on each frame.
pub fn advance(seconds: F64) {
  stage.fly_decoy(if @tool == :decoy { pointed_at() } else { none }, seconds)
  stage.advance(seconds, is_marsh_waiting())
}

// A painter is only waited for while there are full clutches to copy.
fn is_marsh_waiting() -> Bool {
  hand.seat is not none
    or (@tool == :paint and stage.marsh.commons.season() is :prowling | :sitting)
}

pub fn overlay() -> Overlay {
  var highlights = card.highlights()
  if @tool == :paint { highlights.push(signs.nest_ring(easel.nest)) }
  if hand.target(pointed_at()) is some(seat) { highlights.push(signs.seat_ring(seat)) }

  Overlay { highlights, held: hand.held(pointed_at()), followed: following.family }
}

// It's only marked as disabled, so that it keeps the keyboard's focus when a press dims it.
pub view UndoSwap() {
  if @tool != :swap { return }

  <button class="undo-swap" aria-disabled={not @can_undo_swap} on.click={undo_swap()}>
    <Icon name={icons.undo_2}/>
    "Undo swap"
  </button>
}

pub view Crosshair() {
  if not @is_steered { return }

  pixel = pointed_pixel().to_f64()

  <div class="crosshair" style.left="{pixel.x}px" style.top="{pixel.y}px"></div>
}
