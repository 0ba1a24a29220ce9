// What the generations add up to, over many marshes.
import ../rules/ledger { Fate }
import ./marsh { Marsh }
import ./season

const marsh_count = 15
const year_count = 20

// Calls `note` with a marsh just before each year turns, and just after.
fn at_each_spring(note: fn(Marsh, Marsh)) {
  for seed in 1..=marsh_count {
    var marsh = Marsh(seed)
    marsh.run_for(0.5)
    for _ in 0..year_count {
      marsh.run_for(season.year_seconds - 1)
      autumn = copy marsh
      marsh.run_for(1)
      note(autumn, marsh)
    }
  }
}

fn mean(samples: [Int]) -> Int {
  expect samples.size >= 400
  samples.sum() / samples.size
}

test "forgeries suit the nests that they're laid in, and few are hopeless" {
  set_time_limit(2m)
  var by_span = List.filled(year_count / 5, List<Int>()), to_any_host = List<Int>()
  at_each_spring((autumn, _) => {
    for id in autumn.commons.latest_eggs() {
      egg = autumn.commons.ledger.eggs[id]
      if egg.mother is not :cuckoo(_) { continue }
      oddness = autumn.warblers.map(host => host.mind.oddness(egg.pattern.look))
      by_span[(egg.year - 1) / 5].push(oddness[ledger.nest_of(egg.seat)])
      to_any_host.extend(oddness)
    }
  })

  for span in by_span { expect 105 <= mean(span) <= 125 }
  expect by_span.sum(span => span.count(oddness => oddness > 190)) * 10
    <= by_span.sum(span => span.size)
  expect mean(to_any_host) > 300
}

test "a cuckoo's daughter is a little more like her foster mother than her own egg was" {
  set_time_limit(2m)
  var gains = List<Int>()
  at_each_spring((autumn, spring) => {
    eggs = autumn.commons.ledger.eggs
    for k, mother in autumn.cuckoos {
      [heir] =
        autumn.chicks.filter(chick => eggs[chick.egg].mother == :cuckoo(mother.id)) else continue
      foster = autumn.warblers[heir.nest()].mind
      gains.push(
        foster.oddness(eggs[heir.egg].pattern.look) - foster.oddness(spring.cuckoos[k].genes)
      )
    }
  })

  expect 4 <= mean(gains) <= 12
}

test "a host's daughter moves further from the forgery that was in her nest" {
  set_time_limit(2m)
  var gains = List<Int>()
  at_each_spring((autumn, spring) => {
    for nest, heir in spring.warblers {
      retired = autumn.warblers[nest]
      if heir.id == retired.id or heir.mother is none { continue }
      id = autumn.commons.forgeries_in(nest).last() else continue
      forgery = autumn.commons.ledger.eggs[id].pattern.look
      gains.push(heir.genes.difference(forgery) - retired.genes.difference(forgery))
    }
  })

  expect 30 <= mean(gains) <= 45
}
