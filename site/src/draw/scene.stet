// Draws the marsh, from the water up.
import browser
import gpu
import graphics { Frame, RenderPass }
import shading { black }
import ./camera { Camera }
import ./ground
import ./lilies { Lilies }
import ./nests { Nests }
import ./reeds
import ./shot { Shot }
import ./stroke { Stroke }
import ../marsh/marsh { Marsh }
import ./clutches
import ./eggs { Eggs }
import ./flock
import ./portrait
import ./rings { Ring }
import ./signs
import ./gallery
import ../rules/pattern { Pattern }

// All that's kept on the GPU. It can be made again at any time.
pub type Scene { lilies: Lilies, reeds: gpu.Buffer<Stroke>, nests: Nests, eggs: Eggs }

// What the viewer adds to the picture.
pub data Overlay { highlights: List<Ring> }

pub fn Scene.new() -> Scene {
  Scene { lilies: Lilies(), reeds: gpu.Buffer.of(reeds.grow()), nests: Nests(), eggs: Eggs() }
}

pub fn Scene.draw(edit self, canvas: HTMLCanvasElement, marsh: Marsh, overlay: Overlay, camera: Camera, time: F32) {
  @eggs.start_frame()
  frame = Frame.new(canvas)
  shot = Shot { time, pixel: camera.view().size.y / F32(frame.height) }
  frame.render_to_screen(black, (edit pass) => {
    pass.camera = camera.view()
    @draw_scenery(edit pass, marsh, shot)
    gallery.draw(edit pass, edit @eggs, marsh, shot)
    @draw_life(edit pass, marsh, shot)
    rings.draw(edit pass, overlay.highlights, shot)
  })
}

pub fn Scene.draw_portrait(edit self, canvas: HTMLCanvasElement, egg: Pattern, model: Pattern?) {
  portrait.draw(canvas, edit @eggs, egg, model)
}

fn Scene.draw_scenery(self, edit pass: RenderPass, marsh: Marsh, shot: Shot) {
  pass.fill(pixel => ground.color_at(pixel.position_2d(), shot))
  rings.draw(edit pass, signs.ripples(marsh), shot)
  @lilies.draw(edit pass, shot)
  stroke.draw_shadows(edit pass, @reeds, shot, 0.3)
  stroke.draw(edit pass, @reeds, shot)
  @nests.draw(edit pass, shot)
}

fn Scene.draw_life(edit self, edit pass: RenderPass, marsh: Marsh, shot: Shot) {
  rings.draw(edit pass, signs.gauges(marsh), shot)
  @eggs.draw(edit pass, clutches.in_nests(marsh), shot)
  for egg in clutches.on_the_move(marsh) { @eggs.draw(edit pass, [egg], shot) }

  feathers = gpu.Buffer.of(flock.strokes(marsh, shot.time))
  stroke.draw_shadows(edit pass, feathers, shot, 0.16)
  stroke.draw(edit pass, feathers, shot)

  @eggs.draw(edit pass, clutches.broken(marsh), shot)
  rings.draw(edit pass, signs.calls(marsh) + signs.bubbles(marsh), shot)
  @eggs.draw(edit pass, clutches.in_mind(marsh), shot)
}
