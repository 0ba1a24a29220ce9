// Birds as they look from above, built feather by feather.
import math { tau }
import shading { Rgb, Vec2, direction, mix, sin, srgb, vec2 }
import ../marsh/flight { Posture }
import ./stroke { Stroke }

// `size` scales a bird that's about seven units long. `wing` and `tail` are the lengths of their
// longest feathers, and `beat` is the wings' speed in radians a second.
pub data Plumage {
  size: F32,
  back: Rgb,
  head: Rgb,
  feather: Rgb,
  fringe: Rgb,
  beak: Rgb,
  eye: Rgb,
  wing: F32,
  tail: F32,
  bars: F32 = 0,
  beat: F32,
}

pub const warbler = Plumage {
  size: 1.08,
  back: srgb(0xc4824a),
  head: srgb(0xdc9a58),
  feather: srgb(0x5a3420),
  fringe: srgb(0xf3dcae),
  beak: srgb(0xf0c078),
  eye: srgb(0xfff3d6),
  wing: 2.5,
  tail: 3.1,
  beat: 26,
}

pub const cuckoo = Plumage {
  size: 1.55,
  back: srgb(0x93a3bd),
  head: srgb(0xb9c5d8),
  feather: srgb(0x4a5470),
  fringe: srgb(0xf4f4f6),
  beak: srgb(0xe0b030),
  eye: srgb(0xffd028),
  wing: 3.1,
  tail: 4.2,
  bars: 6,
  beat: 13,
}

const pupil = srgb(0x0c0908)

// A bird that's being drawn. In her own frame, x is forward and y is to her right. `time` should
// differ from bird to bird, so that they don't flap together. `alarm` goes from 0 to 1, and fans
// and flicks her tail.
pub data Figure { plumage: Plumage, posture: Posture, time: F32, alarm: F32 = 0 }

pub fn Figure.add_to(self, edit strokes: List<Stroke>) {
  var parts = List<Stroke>()
  @add_tail(edit parts)
  @add_wing(edit parts, -1)
  @add_wing(edit parts, 1)
  @add_body(edit parts)
  @add_head(edit parts)

  // A flying bird is nearer to the viewer, and further from her shadow.
  scale = @plumage.size * (1 + @posture.lift * 0.15)
  forward = direction(@posture.angle) * scale
  for part in parts {
    strokes.push(Stroke {
      ..part,
      from: @posture.at + part.from.rotate(forward),
      to: @posture.at + part.to.rotate(forward),
      width: part.width * scale,
      bend: part.bend * scale,
      height: 0.6 + @posture.lift * @plumage.size * 3,
    })
  }
}

pub fn Figure.height(self) -> F32 { @posture.lift * @plumage.size }

// The radius of a circle that holds her.
pub fn Figure.reach(self) -> F32 { @plumage.size * mix(4.2, 5.6, @posture.lift) }

// Whether a place is on her feathers, or near enough for a finger. Her wings count as spread,
// wherever they are in their beat.
pub fn Figure.covers(self, at: Vec2) -> Bool {
  var parts = List<Stroke>()
  Figure { ..self, time: tau / 4 / @plumage.beat }.add_to(edit parts)
  parts.any(part => part.distance_to(at) < part.width + 1)
}

fn Figure.add_tail(self, edit parts: List<Stroke>) {
  fan = 0.05 + @posture.lift * 0.07 + @alarm * 0.11
  flick = sin(@time * 1.3) * 0.06 + sin(@time * 13) * @alarm * 0.2
  for place in [F32(-2), 2, -1, 1, 0] {
    length = @plumage.tail * (1 - place.abs() * 0.07)
    from = vec2(-0.9, 0)
    to = from - direction(place * fan + flick) * length
    tip = if place.abs() == 2 { @plumage.fringe } else { @plumage.feather }
    parts.push(Stroke {
      from,
      to,
      width: 0.33,
      root: @plumage.back,
      tip,
      rib: 0.6,
      bars: @plumage.bars,
    })
  }
}

const wing_feathers = 9

// `side` is -1 for her left, and 1 for her right.
fn Figure.add_wing(self, edit parts: List<Stroke>, side: F32) {
  (open, stroke_angle) = (@posture.lift, @time * @plumage.beat)
  span = vec2(1, side * mix(1, 0.76 + sin(stroke_angle) * 0.28, open))
  shoulder = vec2(0.7, 0.55)
  wrist = vec2(0.5, 0.95).mix(vec2(1.25 + stroke_angle.cos() * 0.3, @plumage.wing * 0.95), open)
  for k in reverse 0..wing_feathers {
    outer = F32(k) / F32(wing_feathers - 1)
    from = shoulder.mix(wrist, min(outer * 1.35, 1))
    angle = mix(3.05 + outer * 0.16, 3 - outer * outer * 1.25, open)
    to = from + direction(angle) * mix(2, @plumage.wing + 0.3, outer * outer)
    tip = @plumage.feather.mix(@plumage.fringe, if k % 2 == 0 { 0.03 } else { 0.22 })
    parts.push(Stroke {
      from: from * span,
      to: to * span,
      width: 0.42,
      root: @plumage.feather,
      tip,
      point: outer * 0.5,
      rib: 0.7,
      bars: @plumage.bars * 0.6,
    })
  }

  cover = vec2(-1.2, 0.85).mix(wrist + vec2(-0.35, 0.8), open)
  parts.push(Stroke {
    from: vec2(0.7, 0.1).mix(vec2(0.1, 0), open) * span,
    to: cover * span,
    width: 0.55 + open * 0.2,
    root: @plumage.back,
    tip: @plumage.back * 0.7,
    point: 0.3,
  })
}

fn Figure.add_body(self, edit parts: List<Stroke>) {
  parts.push(Stroke {
    from: vec2(1.8, 0),
    to: vec2(-0.6, 0),
    width: 1.02,
    root: @plumage.fringe,
    tip: @plumage.back,
  })

  parts.push(Stroke {
    from: vec2(1.7, 0),
    to: vec2(-2.1, 0),
    width: 0.88,
    root: @plumage.back * 0.85,
    tip: @plumage.back,
    point: 0.55,
  })
}

fn Figure.add_head(self, edit parts: List<Stroke>) {
  // A perched bird glances about.
  glance = direction((sin(@time * 1.1) * 3).clamp(-1, 1) * 0.3 * (1 - @posture.lift))
  neck = vec2(1.2, 0)
  parts.push(on_head(neck, glance, Stroke {
    from: vec2(0.9, 0),
    to: vec2(2.25, 0),
    width: 0.25,
    root: @plumage.beak,
    tip: @plumage.beak,
    point: 1,
    rib: 1,
  }))

  parts.push(on_head(neck, glance, Stroke {
    from: vec2(-0.3, 0),
    to: vec2(1.45, 0),
    width: 0.74,
    root: @plumage.back,
    tip: @plumage.head,
  }))

  for side in [F32(-1), 1] {
    (from, to) = (vec2(0.35, side * 0.58), vec2(1.25, side * 0.34))
    parts.push(on_head(neck, glance, Stroke {
      from,
      to,
      width: 0.16,
      root: @plumage.eye,
      tip: @plumage.eye,
    }))

    parts.push(on_head(neck, glance, Stroke {
      from: vec2(0.68, side * 0.56),
      to: vec2(1.04, side * 0.48),
      width: 0.15,
      root: pupil,
      tip: pupil,
    }))
  }
}

fn on_head(neck: Vec2, glance: Vec2, part: Stroke) -> Stroke {
  Stroke { ..part, from: neck + part.from.rotate(glance), to: neck + part.to.rotate(glance) }
}
