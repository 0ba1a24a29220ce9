// Lily pads and their flowers, which float between the nests.
import gpu
import graphics { RenderPass }
import math { tau }
import shading { Quad, Rgba, Vec2, abs, cos, direction, noise, sin, smoothstep, srgb, vec2 }
import ../marsh/land
import ./dice { Dice }
import ./shot { Shot }
import ./stroke { Stroke }

const dark_leaf = srgb(0x2c6845)
const light_leaf = srgb(0x6c9c4c)
const petal_pink = srgb(0xdd7fa2)
const petal_white = srgb(0xfff1f0)
const pollen = srgb(0xf5c542)

// `age` goes from 0 to 1, and an older pad is yellower.
data Pad { at: Vec2, radius: F32, angle: F32, age: F32 }

pub type Lilies { pads: gpu.Buffer<Pad>, petals: gpu.Buffer<Stroke> }

pub fn Lilies.new() -> Lilies {
  var dice = Dice(3), pads = List<Pad>(), petals = List<Stroke>()
  for _ in 0..2200 {
    at = vec2(dice.between(-40, 200), dice.between(-25, 67))
    radius = dice.between(0.6, 2.1)
    is_crowded = pads.any(pad => (pad.at - at).length() < pad.radius + radius)
    if is_crowded or noise(at * 0.09 + 4) < 0.6 or land.nest_under(at) is not none { continue }
    pads.push(Pad { at, radius, angle: dice.between(0, tau), age: dice.between(0, 1) })
    if radius > 1.85 { add_flower(edit petals, at + dice.direction() * 0.7) }
  }

  Lilies { pads: gpu.Buffer.of(pads), petals: gpu.Buffer.of(petals) }
}

fn add_flower(edit petals: List<Stroke>, at: Vec2) {
  for k in 0..26 {
    (root, tip) = if k < 20 { (petal_pink, petal_white) } else { (pollen * 0.7, pollen) }
    length = if k < 20 { 1.6 - F32(k) * 0.035 } else { 0.45 }
    to = at + direction(F32(k) * 2.4) * length
    petals.push(Stroke { from: at, to, width: length * 0.24, root, tip, point: 0.5, sway: 0.03 })
  }
}

pub fn Lilies.draw(self, edit pass: RenderPass, shot: Shot) {
  pass.draw_quads(
    @pads,
    :alpha,
    pad => Quad.square(pad.at + direction(shot.time * 0.5 + pad.angle) * 0.12, pad.radius * 1.4),
    (pixel, pad) => pad.color_at((pixel.uv - 0.5) * 2.8, shot),
  )
  stroke.draw(edit pass, @petals, shot)
}

// `offset` is in radii.
fn Pad.color_at(self, offset: Vec2, shot: Shot) -> Rgba {
  turned = offset.rotate(direction(@angle + sin(shot.time * 0.3 + @age * 9) * 0.15))
  (distance, angle) = (offset.length(), turned.y.atan2(turned.x + 0.0001))
  notch = turned.x * 0.2 - abs(turned.y) - 0.02
  inside = shot.coverage(max(distance - 1 + cos(angle * 7) * 0.015, notch) * @radius)
  veins = smoothstep(0.8, 1, cos(angle * 13)) * distance * 0.2
  leaf = dark_leaf.mix(light_leaf, @age * @age) * (0.8 + veins + smoothstep(0.8, 1, distance) * 0.4)
  shadow = smoothstep(1.15, 0.8, (offset - stroke.shadow_way * 0.22).length()) * 0.4
  stroke.shadow_color.mix(leaf, inside).with_alpha(max(inside, shadow))
}
