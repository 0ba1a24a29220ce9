// The decoy, which is a cuckoo cut from red and white paper, with a streamer and a string.
import shading { Vec2, sin, srgb, vec2 }
import ../marsh/decoy { Decoy }
import ../marsh/flight { Posture }
import ./birds { Figure, Plumage }
import ./stroke { Stroke }

pub const paper = srgb(0xfaf3e4)
const vermilion = srgb(0xe8452c)

const plumage = Plumage {
  ..birds.cuckoo,
  back: paper,
  head: paper,
  feather: vermilion,
  bars: 4,
  beat: 3,
}

// The string runs down to the viewer, who stands at `anchor`.
pub fn strokes(decoy: Decoy, anchor: Vec2, time: F32) -> List<Stroke> {
  var parts: List<Stroke> = [
    Stroke {
      from: decoy.posture.at,
      to: anchor,
      width: 0.07,
      root: paper,
      tip: paper,
      bend: 3 + sin(time),
      height: 4,
    },
  ]
  for k in 2..decoy.ribbon.size {
    color = if k / 2 % 2 == 0 { vermilion } else { paper }
    (from, to) = (fluttering(decoy, k - 2, time), fluttering(decoy, k, time))
    parts.push(Stroke {
      from,
      to,
      width: 0.42 - F32(k) * 0.015,
      root: color,
      tip: color,
      height: 5,
    })
  }

  rocking = Posture { ..decoy.posture, angle: decoy.posture.angle + sin(time * 2.1) * 0.08 }
  Figure { plumage, posture: rocking, time }.add_to(edit parts)
  parts
}

fn fluttering(decoy: Decoy, k: Int, time: F32) -> Vec2 {
  decoy.ribbon[k] + vec2(1, 0.6) * (sin(time * 6 - F32(k) * 0.7) * F32(k) * 0.06)
}
