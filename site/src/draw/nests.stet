// The nests, each a dark cup with a rim of woven straw.
import gpu
import graphics { RenderPass }
import shading { Quad, Rgba, Vec2, direction, smoothstep, srgb }
import ../marsh/land { nest_radius }
import ../rules/ledger
import ./dice { Dice }
import ./shot { Shot }
import ./stroke { Stroke }

const lining = srgb(0x2b1d12)
const old_straw = srgb(0x7a5630)
const new_straw = srgb(0xdcbf80)

pub type Nests { centers: gpu.Buffer<Vec2>, straws: gpu.Buffer<Stroke> }

pub fn Nests.new() -> Nests {
  centers = List.filled_by(ledger.nest_count, nest => land.nest_at(nest))
  var dice = Dice(2), straws = List<Stroke>()
  for center in centers {
    for k in 0..50 {
      straws.push(straw(edit dice, center, 1.5 + F32(k) * 0.08, 0.08 + F32(k) * 0.003))
    }

    for k in 0..130 {
      radius = dice.between(5.6, nest_radius)
      straws.push(straw(edit dice, center, radius, 0.3 + F32(k) * 0.0058))
    }
  }

  Nests { centers: gpu.Buffer.of(centers), straws: gpu.Buffer.of(straws) }
}

// A straw follows the curve of the nest, and slants a little across its neighbors.
fn straw(edit dice: Dice, center: Vec2, radius: F32, brightness: F32) -> Stroke {
  (outward, half_turn, slant) = (dice.direction(), dice.between(0.3, 0.55), dice.between(-0.6, 0.6))

  // The sun catches the outside of the near rim, and the inside of the far one.
  sunlit = 1 + outward.dot(stroke.shadow_way) * (smoothstep(7, 5.8, radius) * 0.6 - 0.3)
  color = old_straw.mix(new_straw, dice.between(0, 1)) * (brightness * sunlit)
  Stroke {
    from: center + outward.rotate(direction(half_turn)) * (radius + slant),
    to: center + outward.rotate(direction(-half_turn)) * (radius - slant),
    width: dice.between(0.08, 0.19),
    root: color,
    tip: color * 0.7,
    bend: radius * (1 - half_turn.cos()),
  }
}

pub fn Nests.draw(self, edit pass: RenderPass, shot: Shot) {
  pass.draw_quads(
    @centers,
    :alpha,
    center => Quad.square(center, nest_radius + 3.5),
    (pixel, center) => cup(pixel.position_2d() - center, shot),
  )
  stroke.draw(edit pass, @straws, shot)
}

// The cup, and the shadow that it casts on the reeds below.
fn cup(offset: Vec2, shot: Shot) -> Rgba {
  inside = shot.coverage(offset.length() - nest_radius + 0.3)
  shadow = smoothstep(nest_radius + 2, nest_radius - 1, (offset - stroke.shadow_way * 1.3).length())
  floor = lining * (0.6 + smoothstep(4, 7, offset.length()) * 1.6)
  stroke.shadow_color.mix(floor, inside).with_alpha(max(inside, shadow * 0.8))
}
