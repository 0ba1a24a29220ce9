// Which birds are drawn, and where.
import shading { Vec2 }
import ../marsh/land
import ../marsh/marsh { Marsh }
import ./birds { Figure }
import ./chicks
import ./stroke { Stroke }

// The grown birds that can be seen, by their ids.
pub fn in_sight(marsh: Marsh, time: F32 = 0) -> Map<Int, Figure> {
  var flock = Map<Int, Figure>()
  for warbler in marsh.warblers {
    flock[warbler.id] = Figure {
      plumage: birds.warbler,
      posture: warbler.flight.posture(marsh.now),
      time: time + F32(warbler.nest) * 1.7,
      alarm: F32(warbler.mind.suspicion) / 100,
    }
  }

  for id, flight in marsh.departures {
    if marsh.now < flight.ends {
      flock[id] = Figure { plumage: birds.warbler, posture: flight.posture(marsh.now), time }
    }
  }

  for cuckoo in marsh.cuckoos {
    posture = cuckoo.flight.posture(marsh.now)
    if posture.at.y > land.out_of_sight {
      flock[cuckoo.id] = Figure { plumage: birds.cuckoo, posture, time: time + F32(cuckoo.id % 7) }
    }
  }

  flock
}

// Flying birds come last, so that they pass over perched ones.
pub fn strokes(marsh: Marsh, time: F32) -> List<Stroke> {
  var flock = chicks.fledglings(marsh.chicks, marsh.now, time) + in_sight(marsh, time).values()
  flock.sort_by(bird => bird.height())
  var all = chicks.nestlings(marsh.chicks, marsh.now, time)
  for bird in flock { bird.add_to(edit all) }
  all
}

// The id of the topmost bird at a place.
pub fn bird_under(marsh: Marsh, at: Vec2) -> Int? {
  flock = in_sight(marsh)
  flock.keys().filter(id => flock[id].covers(at)).max_by(id => flock[id].height())
}
