// Which part of the window is clear of the controls, and keeping a panel's subject in it.
import browser
import page { Rect }
import shading { Vec2, vec2 }
import ../draw/camera { Cover }
import ../draw/flock
import ../marsh/land
import ../rules/ledger { NestId }
import ./card { Subject }
import ./crosshair
import ./easel
import ./lens
import ./stage
import ./tools

type Topic = of_card(Subject) | of_easel(NestId)

live topic: Topic? = if tools.tool == :paint {
  :of_easel(easel.nest)
} else {
  card.chosen.map(subject => Topic.of_card(subject))
}

var last_topic: Topic? = none
var panel: Rect? = none

// Where the clear part of the window starts, for a label at this height. A panel on the left may
// end above it.
pub fn clear_corner(y: F32) -> Vec2 {
  near = lens.camera.cover.near
  if @panel is some(box) and y < F32(box.y + box.height) + 10 { near } else { vec2(0, near.y) }
}

// Whether a place is in the window, with no panel or button over it. The browser doesn't count the
// hint, since that lets the pointer through.
pub fn shows_marsh(at: Vec2) -> Bool {
  pixel = lens.camera.to_window(at).to_f64()
  is_under_hint = page.rect(".hint") is some(box)
    and 0 <= pixel.x - box.x <= box.width
    and 0 <= pixel.y - box.y <= box.height
  not is_under_hint and document.element_from_point(pixel.x, pixel.y)?.id == "marsh"
}

// The page calls this on each frame, with the window's size. The view moves for a new subject, or
// for a panel that has grown over one that was in sight, and is otherwise left to the viewer.
pub fn fit(window: Vec2) {
  spot = @topic.map(spot_of) else none
  was_shown = spot is some((at, radius)) and lens.camera.shows(at, radius)
  before = (lens.camera.window, lens.camera.cover)
  @panel = page.rect("aside:not(.covered)")
  lens.resize(window, measure(window))
  is_crowded = was_shown and (lens.camera.window, lens.camera.cover) != before
  if spot is some((at, radius)) and (@topic != @last_topic or is_crowded) {
    crosshair.uncover(at, radius)
  }

  @last_topic = @topic
}

// The middle and the radius of a subject that's there to see.
fn spot_of(subject: Topic) -> (Vec2, F32)? {
  match subject {
    :of_easel(nest) => (land.nest_at(nest), land.nest_radius - 1)
    :of_card(:egg(id)) => (try stage.marsh.place_of(id), land.egg_size)
    :of_card(:bird(id)) => {
      at = (try flock.in_sight(stage.marsh).get(id)).posture.at
      if at.y < 0 { none } else { (at, land.egg_size) }
    }
  }
}

// A box that spans the window covers its bottom, and any other panel covers one side.
fn measure(window: Vec2) -> Cover {
  var cover = Cover { has_panel: @panel is not none }
  for box in ["hgroup", ".your-eggs", ".following"].filter_map(part => page.rect(part)) {
    cover.near.y = max(cover.near.y, F32(box.y + box.height))
  }

  if (@panel else page.rect(".hint")) is some(box) and F32(box.width) > window.x * 0.8 {
    cover.far.y = window.y - F32(box.y)
  } else if @panel is some(box) and F32(box.x * 2 + box.width) < window.x {
    cover.near.x = F32(box.x + box.width)
  } else if @panel is some(box) {
    cover.far.x = window.x - F32(box.x)
  }

  cover
}
