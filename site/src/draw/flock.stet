// Which birds are drawn, and where.
import ../marsh/marsh { Marsh }
import ./birds { Bird }
import ./stroke { Stroke }

// Flying birds come last, so that they pass over perched ones.
pub fn strokes(marsh: Marsh, time: F32) -> List<Stroke> {
  var flock = List<Bird>()
  for warbler in marsh.warblers {
    flock.push(Bird {
      plumage: birds.warbler,
      posture: warbler.flight.posture(marsh.now),
      time: time + F32(warbler.nest) * 1.7,
      alarm: F32(warbler.mind.suspicion) / 100,
    })
  }

  for cuckoo in marsh.cuckoos {
    posture = cuckoo.flight.posture(marsh.now)
    if posture.at.y > -44 {
      flock.push(Bird { plumage: birds.cuckoo, posture, time: time + F32(cuckoo.id % 7) })
    }
  }

  flock.sort_by(bird => bird.posture.lift * bird.plumage.size)
  var all = List<Stroke>()
  for bird in flock { bird.add_to(edit all) }
  all
}
