// Which birds are drawn, and where.
import ../marsh/land
import ../marsh/marsh { Marsh }
import ./birds { Bird }
import ./chicks
import ./stroke { Stroke }

// Flying birds come last, so that they pass over perched ones.
pub fn strokes(marsh: Marsh, time: F32) -> List<Stroke> {
  var flock = chicks.fledglings(marsh.chicks, marsh.now, time)
  for warbler in marsh.warblers {
    flock.push(Bird {
      plumage: birds.warbler,
      posture: warbler.flight.posture(marsh.now),
      time: time + F32(warbler.nest) * 1.7,
      alarm: F32(warbler.mind.suspicion) / 100,
    })
  }

  for flight in marsh.departures {
    if marsh.now < flight.ends {
      flock.push(Bird { plumage: birds.warbler, posture: flight.posture(marsh.now), time })
    }
  }

  for cuckoo in marsh.cuckoos {
    posture = cuckoo.flight.posture(marsh.now)
    if posture.at.y > land.out_of_sight {
      flock.push(Bird { plumage: birds.cuckoo, posture, time: time + F32(cuckoo.id % 7) })
    }
  }

  flock.sort_by(bird => bird.posture.lift * bird.plumage.size)
  var all = chicks.nestlings(marsh.chicks, marsh.now, time)
  for bird in flock { bird.add_to(edit all) }
  all
}
