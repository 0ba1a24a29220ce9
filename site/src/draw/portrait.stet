// A close look at one egg, on a canvas of its own, with a smaller one beside it to compare.
import browser
import graphics { Frame }
import shading { Camera2d, Vec2, smoothstep, srgb, vec2 }
import ../rules/pattern { Pattern }
import ./eggs { Eggs, Pose, Posed }
import ./shot { Shot }

// The canvas has to have this shape.
pub const size = vec2(4, 3)
pub const subject = Pose { at: vec2(1.3, 1.48), size: 1.3 }
pub const beside = Pose { at: vec2(3.15, 1.48), size: 0.82 }
pub const alone = Pose { at: vec2(2, 1.48), size: 1.3 }

const cloth = srgb(0x27403e)

pub fn draw(canvas: HTMLCanvasElement, edit painter: Eggs, egg: Posed, model: Pattern?) {
  var shown: List<Posed> = [egg]
  if model is some(pattern) { shown.push(Posed { pattern, pose: beside }) }
  on_cloth(canvas, edit painter, shown, size)
}

// One egg by itself, on a square canvas.
pub fn draw_thumbnail(canvas: HTMLCanvasElement, edit painter: Eggs, egg: Pattern) {
  pose = Pose { at: vec2(0.5, 0.5), size: 0.44 }
  on_cloth(canvas, edit painter, [Posed { pattern: egg, pose }], vec2(1, 1))
}

fn on_cloth(canvas: HTMLCanvasElement, edit painter: Eggs, shown: [Posed], extent: Vec2) {
  graphics.resize_to_display(canvas)
  frame = Frame.new(canvas)
  shot = Shot { time: 0, pixel: extent.y / F32(frame.height) }
  frame.render_to_screen(cloth, (edit pass) => {
    pass.camera = Camera2d { top_left: Vec2.zero(), size: extent }
    pass.fill(pixel => cloth * (0.35 + smoothstep(0.8, 0, (pixel.uv - vec2(0.4, 0.4)).length())))
    painter.draw(edit pass, shown, shot)
  })
}
