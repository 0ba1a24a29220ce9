// A tapered brush stroke. Reeds, straws and feathers are all made of these.
import gpu
import graphics { Fragment, RenderPass }
import shading { Quad, Rgb, Rgba, Vec2, abs, mix, rgb, saturate, sin, smoothstep, sqrt, vec2 }
import ./shot { Shot }

// `width` is measured from the middle line, which bows sideways by `bend`. `point` goes from 0 for
// an oval to 1 for a blade, `bars` is the number of dark bands, and `sway` is how far the wind
// moves the tip. The higher a stroke is, the further away its shadow falls.
pub data Stroke {
  from: Vec2,
  to: Vec2,
  width: F32,
  root: Rgb,
  tip: Rgb,
  bend: F32 = 0,
  point: F32 = 0,
  rib: F32 = 0,
  bars: F32 = 0,
  sway: F32 = 0,
  height: F32 = 0,
}

// The sun is up and to the left, so shadows fall this way.
pub const shadow_way = vec2(0.55, 0.83)
pub const shadow_color = rgb(0.002, 0.012, 0.018)

const shadow_blur: F32 = 0.3

pub fn draw(edit pass: RenderPass, strokes: gpu.Buffer<Stroke>, shot: Shot) {
  pass.draw_quads(
    strokes,
    :alpha,
    stroke => stroke.quad(shot),
    (pixel, stroke) => stroke.color_at(pixel, shot),
  )
}

pub fn draw_shadows(edit pass: RenderPass, strokes: gpu.Buffer<Stroke>, shot: Shot, darkness: F32) {
  pass.draw_quads(
    strokes,
    :alpha,
    stroke => {
      quad = stroke.quad(shot)
      Quad { ..quad, center: quad.center + shadow_way * stroke.height }
    },
    (pixel, stroke) => {
      outside = abs(stroke.off_middle(pixel.uv)) - stroke.width_at(pixel.uv.x)
      shadow_color.with_alpha(smoothstep(shadow_blur, -shadow_blur, outside) * darkness)
    },
  )
}

// How far a place is from the straight line between its ends.
pub fn Stroke.distance_to(self, at: Vec2) -> F32 {
  (offset, line) = (at - @from, @to - @from)
  (offset - line * saturate(offset.dot(line) / line.length_squared())).length()
}

// Gusts cross the marsh from left to right.
fn wind(at: Vec2, time: F32) -> Vec2 {
  gust = sin(time * 0.7 - at.x * 0.05 + at.y * 0.02)
  vec2(gust + sin(time * 1.9 + at.y * 0.9) * 0.35, sin(time * 1.3 + at.x * 0.7) * 0.4)
}

fn Stroke.quad(self, shot: Shot) -> Quad {
  half = (@to + wind(@to, shot.time) * @sway - @from) / 2
  side = half.perpendicular().normalize_or_zero()
  Quad { center: @from + half + side * (@bend / 2), across: half, down: side * @reach() }
}

// How far the quad has to reach on either side to hold the stroke and its blurred shadow.
fn Stroke.reach(self) -> F32 { @width + abs(@bend) / 2 + shadow_blur }

fn Stroke.off_middle(self, uv: Vec2) -> F32 {
  (uv.y * 2 - 1) * @reach() + @bend * (0.5 - 4 * uv.x * (1 - uv.x))
}

fn Stroke.width_at(self, along: F32) -> F32 {
  oval = sqrt(saturate(4 * along * (1 - along)))
  @width * oval * mix(1, saturate(1.45 * (1 - along)), @point)
}

fn Stroke.color_at(self, pixel: Fragment, shot: Shot) -> Rgba? {
  (along, off, width) = (pixel.uv.x, @off_middle(pixel.uv), @width_at(pixel.uv.x))
  coverage = shot.coverage(abs(off) - width) * saturate(width * 2 / shot.pixel)
  if coverage == 0 { return none }

  // A flat leaf is folded along its rib, and anything else is rounded.
  across = off / max(width, 0.001)
  slope = mix(across, smoothstep(-0.15, 0.15, across) * 2 - 1, @rib)
  sunward = -(@to - @from).perpendicular().normalize_or_zero().dot(shadow_way)
  light = 1.05 + slope * sunward * 0.3 - saturate(across * across) * 0.25 * (1 - @rib)
  banding = 1 - smoothstep(0.2, 0.7, sin((along + across * across * 0.03) * @bars * 6.28)) * 0.55
  (@root.mix(@tip, along) * (light * banding)).with_alpha(coverage)
}
