// Where each of this year's eggs is drawn: in a nest, in a beak, or in the water.
import math { tau }
import shading { Vec2, direction, mix, saturate, sin, smoothstep }
import ../marsh/land { egg_size }
import ../marsh/marsh { Marsh }
import ../marsh/news { News }
import ../marsh/warbler { Warbler }
import ../rules/ledger { Seat }
import ./eggs { Pose, Posed }

pub const fall_seconds: F32 = 0.5

// Eggs lie with their points toward the middle of the nest, and a little askew.
pub fn seated(seat: Seat) -> Pose {
  Pose { at: land.seat_at(seat), size: egg_size, angle: land.seat_angle(seat) + tau / 4 + 0.25 }
}

// The seat that the viewer has `emptied` is left out.
pub fn in_nests(marsh: Marsh, emptied: Seat? = none) -> List<Posed> {
  var eggs = List<Posed>()
  for seat, held in marsh.commons.ledger.seats {
    id = held else continue
    if seat == emptied { continue }
    var pose = seated(seat)

    // A new egg swells into place, a moved one glides there, and one that's being inspected rocks.
    for item in marsh.commons.news {
      if item.event == :laid(id) { pose.size *= smoothstep(-0.15, 0.45, item.age(marsh.now)) }
      if item.event is :moved(egg, from) and egg == id {
        pose.at = from.mix(land.seat_at(seat), smoothstep(0, 0.45, item.age(marsh.now)))
      }
    }

    if marsh.warblers[ledger.nest_of(seat)].errand == :inspecting(seat) {
      pose.angle += F32((marsh.now * 17).sin()) * 0.1
    }

    eggs.push(posed(marsh, id, pose))
  }

  eggs
}

// The eggs that are leaving their nests.
pub fn on_the_move(marsh: Marsh) -> List<Posed> {
  var eggs = List<Posed>()
  for item in marsh.commons.news {
    age = item.age(marsh.now)
    match item.event {
      :fell(id, from, to) =>
        eggs.push(posed(marsh, id, falling(last_seat(marsh, id), from, to, age)))
      :eaten(id, beak) if age < 1 =>
        eggs.push(posed(marsh, id, swallowed(last_seat(marsh, id), beak, age)))
      :rejected(id) if marsh.commons.carried[item.nest] == id => {
        beak = marsh.warblers[item.nest].flight.posture(marsh.now).ahead(warbler.beak_reach)
        eggs.push(posed(marsh, id, carried(last_seat(marsh, id), beak, age)))
      }
      else => {}
    }
  }

  eggs
}

// The two halves of each shell that a chick has just burst out of.
pub fn broken(marsh: Marsh) -> List<Posed> {
  var pieces = List<Posed>()
  for chick in marsh.chicks {
    (age, whole) = (F32(marsh.now - chick.hatched), seated(chick.seat))
    if age > 1.8 { continue }
    apart = 1 - (-age * 4).exp()
    for half in [F32(-1), 1] {
      at = whole.at + direction(whole.angle + tau / 4) * (half * apart * 1.3)
      pose = Pose {
        ..whole,
        at,
        half,
        angle: whole.angle + apart * 0.35 * half,
        opacity: smoothstep(1.8, 1, age),
      }

      pieces.push(posed(marsh, chick.egg, pose))
    }
  }

  pieces
}

// A cuckoo who's choosing a nest holds her own egg up to it in her mind.
pub fn in_mind(marsh: Marsh) -> List<Posed> {
  var eggs = List<Posed>()
  for cuckoo in marsh.cuckoos {
    if cuckoo.errand is not :surveying(_) | :sneaking(_) { continue }
    posture = cuckoo.flight.posture(marsh.now)
    size = egg_size * 0.85 * smoothstep(-0.5, 0, F32(marsh.now - cuckoo.flight.ends))
    at = posture.ahead(6.2) + direction(posture.angle + tau / 4) * 6.5
    if size > 0.1 {
      eggs.push(Posed { pattern: cuckoo.next_egg, pose: Pose { at, size } })
    }
  }

  eggs
}

fn posed(marsh: Marsh, id: Size, pose: Pose) -> Posed {
  Posed { pattern: marsh.commons.ledger.eggs[id].pattern, pose }
}

fn last_seat(marsh: Marsh, id: Size) -> Pose { seated(marsh.commons.ledger.eggs[id].seat) }

fn carried(seat: Pose, beak: Vec2, age: F32) -> Pose {
  lifted = smoothstep(0, 0.35, age)
  Pose { ..seat, at: seat.at.mix(beak, lifted), height: lifted * 2.5 }
}

fn swallowed(seat: Pose, beak: Vec2, age: F32) -> Pose {
  Pose { ..carried(seat, beak, age), size: egg_size * mix(0.01, 1, smoothstep(1, 0.5, age)) }
}

// It tumbles into the water, bobs for a while, and sinks.
fn falling(seat: Pose, from: Vec2, to: Vec2, age: F32) -> Pose {
  fallen = saturate(age / fall_seconds)
  sunk = smoothstep(2, F32(news.lasts), age)
  Pose {
    at: from.mix(to, fallen),
    size: egg_size * (1 - fallen * 0.15 - sunk * 0.3 + sin(age * 5) * 0.03),
    angle: seat.angle + fallen * 1.5 + age * 0.25,
    height: (1 - fallen * fallen) * 2.5,
    opacity: 1 - sunk,
  }
}
