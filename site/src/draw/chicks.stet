// Chicks, which gape to be fed, grow, and fly away as fledglings.
import math { tau }
import shading { Rgb, Vec2, direction, mix, random, sin, smoothstep, srgb, vec2 }
import ../marsh/brood { Chick }
import ../marsh/flight { Flight, Posture }
import ../marsh/land
import ../marsh/season { Season }
import ./birds { Figure, Plumage }
import ./stroke { Stroke }

pub const warbler_down = srgb(0xb98a5e)
pub const cuckoo_down = srgb(0x76809a)
pub const gape = srgb(0xff5a2a)
const throat = srgb(0xa3161a)
const flange = srgb(0xffdf5a)
const eye = srgb(0x15100e)

// A cuckoo's chick ends up filling the whole nest.
pub fn place(chick: Chick, now: F64) -> (Vec2, F32) {
  age = F32(now - chick.hatched)
  (seat, size) =
    (land.seat_at(chick.seat), smoothstep(-0.2, 0.4, age) * mix(1.6, 2.2, smoothstep(0, 5, age)))
  if not chick.is_cuckoo { return (seat, size) }
  grown = smoothstep(1, 5.5, age)
  (seat.mix(land.nest_at(chick.nest()), grown), size * (1 + grown * 1.2))
}

fn leaves_at(chick: Chick) -> F64 {
  season.year_start(chick.hatched) + Season.hatching.ends + 1 + F64(random(chick.egg)) * 2.5
}

pub fn nestlings(chicks: [Chick], now: F64, time: F32) -> List<Stroke> {
  var strokes = List<Stroke>()
  for chick in chicks {
    if now < leaves_at(chick) {
      add_nestling(edit strokes, chick, now, time + random(chick.egg) * 9)
    }
  }

  strokes
}

fn add_nestling(edit strokes: List<Stroke>, chick: Chick, now: F64, time: F32) {
  (at, size) = place(chick, now)
  down = if chick.is_cuckoo { cuckoo_down } else { warbler_down }
  for k in 0..44 {
    to = at
      + direction(F32(k) * 2.4) * (size * (1.12 - F32(k) * 0.006 + random(k + chick.egg) * 0.16))
    color = down * (0.6 + F32(k) * 0.012)
    strokes.push(Stroke {
      from: at,
      to,
      width: size * 0.15,
      root: color * 0.6,
      tip: color,
      point: 0.3,
    })
  }

  // Its head is tipped back toward the viewer, and wobbles as it begs.
  up = direction(-tau / 4 + sin(time * 2.3) * 0.4) * size
  head = at + up * 0.15 + vec2(sin(time * 5) * 0.06, 0) * size
  open = 0.35 + smoothstep(-0.7, 0.3, sin(time * 4)) * 0.65
  strokes.push(oval(head, up * 0.68, size * 0.68, down * 0.9, down * 1.4))
  for side in [F32(-1), 1] {
    strokes.push(
      oval(head + up.perpendicular() * (side * 0.48) + up * 0.27, up * 0.1, size * 0.1, eye, eye)
    )
  }

  strokes.push(oval(head, up * (0.56 * open), size * 0.4, flange, flange))
  strokes.push(oval(head, up * (0.43 * open), size * 0.29, throat, gape))
}

fn oval(at: Vec2, half: Vec2, width: F32, root: Rgb, tip: Rgb) -> Stroke {
  Stroke { from: at - half, to: at + half, width, root, tip }
}

// The chicks that have left their nests, each flying up and out of the picture.
pub fn fledglings(chicks: [Chick], now: F64, time: F32) -> List<Figure> {
  var flock = List<Figure>()
  for chick in chicks {
    if now < leaves_at(chick) { continue }
    (at, _) = place(chick, now)
    away = vec2(at.x + (random(chick.egg + 1) - 0.3) * 120, land.out_of_sight)
    var flight = Flight.still(Posture { at, angle: -tau / 4, lift: 0.3 })
    flight.head_for(Posture { at: away, angle: -tau / 4, lift: 1 }, 34, leaves_at(chick))
    grown = if chick.is_cuckoo { birds.cuckoo } else { birds.warbler }
    plumage = Plumage {
      ..grown,
      size: grown.size * (if chick.is_cuckoo { 0.95 } else { 0.6 }),
      tail: 2.2,
    }

    if now < flight.ends {
      flock.push(Figure { plumage, posture: flight.posture(now), time: time + random(chick.egg) })
    }
  }

  flock
}
