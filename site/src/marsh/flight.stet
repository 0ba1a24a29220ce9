// A bird's way from one place to the next. Where she is depends only on the time, so she moves
// smoothly between ticks.
import math { tau }
import shading { Vec2, direction, mix, modulo, smoothstep }

// `lift` is 0 on a perch, and 1 on the wing.
pub data Posture { at: Vec2, angle: F32, lift: F32 = 0 }

pub fn Posture.facing(at: Vec2, target: Vec2, lift: F32 = 0) -> Posture {
  Posture { at, angle: angle_of(target - at), lift }
}

// The place that's this far in front of her.
pub fn Posture.ahead(self, distance: F32) -> Vec2 { @at + direction(@angle) * distance }

pub type Flight { from: Posture, pub readonly to: Posture, starts: F64, pub readonly ends: F64 }

const turn_seconds = 0.3

pub fn Flight.still(posture: Posture) -> Flight {
  Flight { from: posture, to: posture, starts: -1, ends: 0 }
}

// Sets off from wherever she is now, at `speed` units a second.
pub fn Flight.head_for(edit self, to: Posture, speed: F64, now: F64) {
  from = @posture(now)
  ends = now + turn_seconds + F64((to.at - from.at).length()) / speed
  self = Flight { from, to, starts: now, ends }
}

pub fn Flight.posture(self, now: F64) -> Posture {
  progress = F32(((now - @starts) / (@ends - @starts)).clamp(0, 1))
  eased = mix(progress, smoothstep(0, 1, progress), 0.7)

  // She starts off the way that she was facing, and curves round. A bird that's only turning on
  // her perch keeps her wings shut.
  distance = (@to.at - @from.at).length()
  via = @from.at.mix(@to.at, 0.5) + direction(@from.angle) * (min(distance, 40) * 0.3)
  (early, late) = (@from.at.mix(via, eased), via.mix(@to.at, eased))
  aloft =
    smoothstep(0, 0.2, progress) * smoothstep(1, 0.75, progress) * smoothstep(0.5, 3, distance)
  if distance < 0.5 {
    return Posture { ..@to, angle: turn(@from.angle, @to.angle, eased) }
  }

  course = turn(@from.angle, angle_of(late - early), smoothstep(0, 0.15, progress))
  Posture {
    at: early.mix(late, eased),
    angle: turn(course, @to.angle, smoothstep(0.7, 1, progress)),
    lift: max(mix(@from.lift, @to.lift, eased), aloft),
  }
}

pub fn angle_of(way: Vec2) -> F32 { way.y.atan2(way.x) }

// Goes from one angle to another by the shorter way round.
pub fn turn(from: F32, to: F32, share: F32) -> F32 {
  from + (modulo(to - from + tau / 2, tau) - tau / 2) * share
}
