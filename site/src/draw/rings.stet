// Circles and arcs: ripples, alarm calls, and the gauge of a host's suspicion.
import gpu
import graphics { RenderPass }
import math { tau }
import shading { Quad, Rgb, Rgba, Vec2, abs, direction }
import ./shot { Shot }

// `width` is measured from the middle of the line, so a ring that's as wide as its radius is a
// disc. An arc covers `sweep` of a full turn, and is centered on `angle`.
pub data Ring {
  at: Vec2,
  radius: F32,
  width: F32,
  color: Rgb,
  opacity: F32 = 1,
  sweep: F32 = 1,
  angle: F32 = 0,
}

pub fn Ring.disc(at: Vec2, radius: F32, color: Rgb, opacity: F32) -> Ring {
  Ring { at, radius: radius / 2, width: radius / 2 + 0.001, color, opacity }
}

pub fn draw(edit pass: RenderPass, rings: [Ring], shot: Shot) {
  pass.draw_quads(
    gpu.Buffer.of(rings),
    :alpha,
    ring => Quad.square(ring.at, ring.radius + ring.width + shot.pixel),
    (pixel, ring) => ring.color_at(pixel.position_2d(), shot),
  )
}

fn Ring.color_at(self, at: Vec2, shot: Shot) -> Rgba {
  turned = (at - @at).rotate(direction(-@angle))
  angle = min(abs(turned.y).atan2(turned.x + 0.00001), @sweep * tau / 2)
  nearest = direction(angle) * @radius
  distance = (Vec2 { x: turned.x, y: abs(turned.y) } - nearest).length()

  // A disc would otherwise have a pinhole, where its line's inner edge is.
  is_filled = @width > @radius and turned.length() < @radius
  @color.with_alpha(@opacity * (if is_filled { 1 } else { shot.coverage(distance - @width) }))
}
