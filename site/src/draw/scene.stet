// Draws the marsh, from the water up.
import browser
import gpu
import graphics { Frame, RenderPass }
import shading { black, vec2 }
import ../marsh/marsh { Marsh }
import ../rules/ledger { Seat }
import ../rules/lineage { Family }
import ../rules/pattern { Pattern }
import ./camera { Camera }
import ./clutches
import ./daylight
import ./eggs { Eggs, Pose, Posed }
import ./flock
import ./gallery
import ./ground
import ./kite
import ./lilies { Lilies }
import ./nests { Nests }
import ./portrait
import ./reeds
import ./rings { Ring }
import ./shot { Shot }
import ./signs
import ./stroke { Stroke }

// All that's kept on the GPU. It can be made again at any time.
pub type Scene { lilies: Lilies, reeds: gpu.Buffer<Stroke>, nests: Nests, eggs: Eggs }

// What the viewer adds to the picture.
pub data Overlay { highlights: List<Ring>, held: Held?, followed: Family? }

// An egg that has been lifted from its seat.
pub data Held { seat: Seat, pose: Pose }

pub fn Scene.new() -> Scene {
  Scene { lilies: Lilies(), reeds: gpu.Buffer.of(reeds.grow()), nests: Nests(), eggs: Eggs() }
}

pub fn Scene.draw(
  edit self,
  canvas: HTMLCanvasElement,
  marsh: Marsh,
  overlay: Overlay,
  camera: Camera,
  time: F32,
) {
  @eggs.start_frame()
  frame = Frame.new(canvas)
  shot = Shot { time, pixel: camera.view().size.y / F32(frame.height) }
  frame.render_to_screen(black, (edit pass) => {
    pass.camera = camera.view()
    @draw_scenery(edit pass, marsh, shot)
    gallery.draw(edit pass, edit @eggs, marsh, overlay.followed, shot)
    @draw_life(edit pass, marsh, overlay.held?.seat, shot)
    daylight.draw(edit pass, marsh.now, time)
    @draw_overlay(edit pass, marsh, overlay, shot)
  })
}

pub fn Scene.draw_portrait(edit self, canvas: HTMLCanvasElement, egg: Posed, model: Pattern?) {
  portrait.draw(canvas, edit @eggs, egg, model)
}

pub fn Scene.draw_thumbnail(edit self, canvas: HTMLCanvasElement, egg: Pattern) {
  portrait.draw_thumbnail(canvas, edit @eggs, egg)
}

fn Scene.draw_scenery(self, edit pass: RenderPass, marsh: Marsh, shot: Shot) {
  pass.fill(pixel => ground.color_at(pixel.position_2d(), shot))
  rings.draw(edit pass, signs.ripples(marsh), shot)
  @lilies.draw(edit pass, shot)
  stroke.draw_shadows(edit pass, @reeds, shot, 0.3)
  stroke.draw(edit pass, @reeds, shot)
  @nests.draw(edit pass, shot)
}

fn Scene.draw_life(edit self, edit pass: RenderPass, marsh: Marsh, emptied: Seat?, shot: Shot) {
  rings.draw(edit pass, signs.gauges(marsh), shot)
  @eggs.draw(edit pass, clutches.in_nests(marsh, emptied), shot)
  for egg in clutches.on_the_move(marsh) { @eggs.draw(edit pass, [egg], shot) }

  draw_feathers(edit pass, flock.strokes(marsh, shot.time), shot)

  @eggs.draw(edit pass, clutches.broken(marsh), shot)
  rings.draw(edit pass, signs.calls(marsh) + signs.bubbles(marsh), shot)
  @eggs.draw(edit pass, clutches.in_mind(marsh), shot)
}

fn Scene.draw_overlay(
  edit self,
  edit pass: RenderPass,
  marsh: Marsh,
  overlay: Overlay,
  shot: Shot,
) {
  if overlay.followed is some(family) {
    rings.draw(edit pass, signs.family_rings(marsh, family), shot)
  }

  rings.draw(edit pass, overlay.highlights, shot)
  if overlay.held is some(held) and marsh.commons.ledger.egg_at(held.seat) is some(egg) {
    @eggs.draw(edit pass, [Posed { pattern: egg.pattern, pose: held.pose }], shot)
  }

  if marsh.decoy is some(decoy) {
    below_window = pass.camera.top_left + pass.camera.size * vec2(0.5, 1.3)
    draw_feathers(edit pass, kite.strokes(decoy, below_window, shot.time), shot)
  }
}

// Many feathers overlap, so each casts only a faint shadow.
fn draw_feathers(edit pass: RenderPass, strokes: [Stroke], shot: Shot) {
  feathers = gpu.Buffer.of(strokes)
  stroke.draw_shadows(edit pass, feathers, shot, 0.16)
  stroke.draw(edit pass, feathers, shot)
}
