// The threads that join a family's eggs on the shore, each to an earlier one.
import shading { Vec2 }
import ../rules/lineage { Family }
import ./kin
import ./marsh { Marsh }
import ./shore
import ./warbler

pub data Thread { from: Vec2, to: Vec2 }

// An heir's egg may be from her forerunner's first year, and her signature from her own last.
const longest = F32(warbler.most_years * 2) * shore.row_spacing

// The threads that could show between two values of y. They run down from the newer egg.
pub fn between(marsh: Marsh, family: Family, top: F32, bottom: F32) -> List<Thread> {
  var threads = List<Thread>()
  for row in shore.between(marsh.shore, top - longest, bottom, marsh.now) {
    for exhibit in row.exhibits {
      if kin.family_of(marsh, exhibit.egg) != family { continue }
      earlier = forerunner(marsh, exhibit.egg) else continue
      threads.push(Thread {
        from: exhibit.at(shore.row_y(row.year, marsh.now)),
        to: marsh.place_of(earlier) else panic("the shore has every signature and forgery"),
      })
    }
  }

  threads
}

// The egg that one on the shore is joined to. A warbler's signatures make a chain, and a cuckoo's
// eggs all lead to the same one.
pub fn forerunner(marsh: Marsh, id: Size) -> Size? {
  egg = marsh.commons.ledger.eggs[id]
  bird = try egg.mother.bird()
  earlier = kin.eggs_of(marsh, bird).filter(other => other < id)
  if egg.mother is :cuckoo(_) { return marsh.birds[bird].egg else try earlier.first() }
  shown_for(marsh, earlier.last() else try marsh.birds[bird].egg)
}

// Every forgery is on the shore, but a warbler's signature stands for all her eggs of that year.
fn shown_for(marsh: Marsh, id: Size) -> Size? {
  egg = marsh.commons.ledger.eggs[id]
  :warbler(mother) = egg.mother else return id
  marsh.commons.ledger.signature_of(mother, egg.year)
}
