// The rings that show what the birds are feeling and doing.
import math { tau }
import shading { Vec2, mix, saturate, smoothstep, srgb, white }
import ../marsh/kin
import ../marsh/land
import ../marsh/marsh { Marsh }
import ../marsh/warbler
import ../rules/ledger { NestId, Seat }
import ../rules/lineage { Family }
import ./birds { Figure }
import ./clutches
import ./flock
import ./rings { Ring }

pub const uneasy = srgb(0xffd24a)
pub const alarmed = srgb(0xff4a32)
pub const kindred = srgb(0xff7ae0)
const spray = srgb(0xdff4ee)
const bubble = srgb(0x141c2c)
const bubble_rim = srgb(0xd5deee)

pub const gauge_radius = land.nest_radius + 0.55

// An arc grows round each nest as its host's suspicion rises.
pub fn gauges(marsh: Marsh) -> List<Ring> {
  var arcs = List<Ring>()
  for host in marsh.warblers {
    level = F32(host.mind.suspicion) / 100
    color = uneasy.mix(alarmed, smoothstep(0.15, 0.85, level))
    arcs.push(Ring {
      at: land.nest_at(host.nest),
      radius: gauge_radius,
      width: 0.24,
      color,
      opacity: saturate(level * 12),
      sweep: level,
      angle: tau / 4,
    })
  }

  arcs
}

pub fn ripples(marsh: Marsh) -> List<Ring> {
  var waves = List<Ring>()
  for item in marsh.commons.news {
    :fell(_, _, to) = item.event else continue
    for k in 0..3 {
      spread = (item.age(marsh.now) - clutches.fall_seconds - F32(k) * 0.4) / 2.6
      if 0 < spread < 1 {
        waves.push(Ring {
          at: to,
          radius: mix(1.5, 8, spread.sqrt()),
          width: 0.13,
          color: spray,
          opacity: (1 - spread).powi(2) * 0.8,
        })
      }
    }
  }

  waves
}

// A host who sees a cuckoo scolds it.
pub fn calls(marsh: Marsh) -> List<Ring> {
  var arcs = List<Ring>()
  for item in marsh.commons.news {
    if item.event != :alarmed { continue }
    posture = marsh.warblers[item.nest].flight.posture(marsh.now)
    for k in 0..3 {
      spread = (item.age(marsh.now) - F32(k) * 0.18) / 0.8
      if 0 < spread < 1 {
        arcs.push(Ring {
          at: posture.ahead(2),
          radius: mix(1.5, 7, spread),
          width: 0.16,
          color: alarmed,
          opacity: 1 - spread * spread,
          sweep: 0.3,
          angle: posture.angle,
        })
      }
    }
  }

  arcs
}

// The bubble behind the egg that each cuckoo has in mind.
pub fn bubbles(marsh: Marsh) -> List<Ring> {
  var circles = List<Ring>()
  for egg in clutches.in_mind(marsh) {
    radius = egg.pose.size * 1.3
    circles.push(Ring.disc(egg.pose.at, radius, bubble, 0.85))
    circles.push(Ring { at: egg.pose.at, radius, width: 0.09, color: bubble_rim })
  }

  circles
}

pub fn seat_ring(seat: Seat) -> Ring { egg_ring(land.seat_at(seat)) }

pub fn nest_ring(nest: NestId) -> Ring {
  Ring { ..egg_ring(land.nest_at(nest)), radius: gauge_radius + 0.7 }
}

fn egg_ring(at: Vec2) -> Ring { Ring { at, radius: 3.1, width: 0.13, color: white } }

pub fn bird_ring(bird: Figure) -> Ring {
  Ring { ..egg_ring(bird.posture.at), radius: bird.reach() }
}

// Marks a family's birds, and its eggs in the nests.
pub fn family_rings(marsh: Marsh, family: Family) -> List<Ring> {
  var marks = List<Ring>()
  for seat, held in marsh.commons.ledger.seats {
    if held is some(egg) and kin.family_of(marsh, egg) == family { marks.push(seat_ring(seat)) }
  }

  for id, bird in flock.in_sight(marsh) {
    if marsh.birds[id].family == family { marks.push(bird_ring(bird)) }
  }

  // They fit inside the white ring of whatever has been chosen.
  marks.map(ring => Ring { ..ring, radius: ring.radius - 0.35, width: 0.19, color: kindred })
}

// Rings an egg, and if that's on the shore, the nest that it came from too.
pub fn highlight(marsh: Marsh, id: Size) -> List<Ring> {
  at = marsh.place_of(id) else return []
  egg = marsh.commons.ledger.eggs[id]
  if egg.fate is none {
    [egg_ring(at)]
  } else {
    [egg_ring(at), nest_ring(ledger.nest_of(egg.seat))]
  }
}
