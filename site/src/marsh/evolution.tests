// What the generations add up to, over many marshes.
import ../rules/ledger { Fate, Mother }
import ./marsh { Marsh }
import ./season

const marsh_count = 15
const year_count = 20

// Calls `note` with a marsh just before each year turns, and just after.
fn at_each_spring(note: fn(Marsh, Marsh)) {
  for seed in 1..=marsh_count {
    var marsh = Marsh(seed)
    marsh.run_for(0.5)
    for _ in 0..year_count {
      marsh.run_for(season.year_seconds - 1)
      autumn = copy marsh
      marsh.run_for(1)
      note(autumn, marsh)
    }
  }
}

fn mean(samples: [Int]) -> Int {
  expect samples.size >= 400
  samples.sum() / samples.size
}

test "forgeries suit the nests that they're laid in, and few are hopeless" {
  set_time_limit(2m)
  var by_span = List.filled(year_count / 5, List<Int>()), to_any_host = List<Int>()
  at_each_spring((autumn, _) => {
    year = autumn.commons.year()
    for id in autumn.commons.ledger.laid_in(year, year) {
      egg = autumn.commons.ledger.eggs[id]
      if egg.mother is not :cuckoo(_) { continue }
      oddness = autumn.warblers.map(host => host.mind.oddness(egg.pattern.look))
      by_span[(egg.year - 1) / 5].push(oddness[ledger.nest_of(egg.seat)])
      to_any_host.extend(oddness)
    }
  })

  for span in by_span { expect 105 <= mean(span) <= 125 }
  expect by_span.sum(span => span.count(oddness => oddness > 190)) * 10
    <= by_span.sum(span => span.size)
  expect mean(to_any_host) > 300
}

// `generation` is 0 for a stranger's egg, 1 for her daughter's, and so on.
data Forgery { generation: Int, oddness: Int, has_hatched: Bool }

fn all_forgeries() -> List<Forgery> {
  var forgeries = List<Forgery>(), generations = List<Int>()
  at_each_spring((autumn, _) => {
    if autumn.shore.is_empty() { generations = List.filled(autumn.cuckoos.size, 0) }
    for k, cuckoo in autumn.cuckoos {
      hers = autumn.commons.ledger.eggs
        .filter(egg => egg.mother == Mother.cuckoo(cuckoo.id))
        .map(egg => Forgery {
          generation: generations[k],
          oddness: autumn.warblers[ledger.nest_of(egg.seat)].mind.oddness(egg.pattern.look),
          has_hatched: egg.fate == Fate.hatched,
        })

      forgeries.extend(hers)
      generations[k] = if hers.any(egg => egg.has_hatched) { generations[k] + 1 } else { 0 }
    }
  })

  forgeries
}

fn percent_hatched(forgeries: [Forgery]) -> Int {
  expect forgeries.size >= 100
  forgeries.count(egg => egg.has_hatched) * 100 / forgeries.size
}

test "cuckoos who hatched in the marsh lay closer forgeries than strangers, and hatch more" {
  set_time_limit(2m)
  forgeries = all_forgeries()
  (strangers, natives) =
    (forgeries.filter(egg => egg.generation == 0), forgeries.filter(egg => egg.generation > 0))
  expect mean(natives.map(egg => egg.oddness)) + 10 < mean(strangers.map(egg => egg.oddness))

  groups = List.filled_by(4, group => forgeries.filter(egg => min(egg.generation, 3) == group))
  for later in groups[1..] { expect percent_hatched(later) > percent_hatched(strangers) }

  // These are the figures in README.md.
  expect groups.map(group => group.sum(egg => egg.oddness) / group.size) == [120, 102, 106, 121]
  expect groups.map(percent_hatched) == [29, 50, 47, 40]
}

test "every marsh has five forgeries a year, of which some but not most hatch, and stays colorful" {
  set_time_limit(2m)
  var marsh = Marsh(each(1..=marsh_count))
  marsh.run_for(season.year_seconds * F64(year_count) + 0.5)
  forgeries = marsh.commons.ledger.eggs.filter(egg => egg.mother is :cuckoo(_))
  fooled = forgeries.count(egg => egg.fate == Fate.hatched)
  expect forgeries.size >= 5 * year_count and fooled * 2 < forgeries.size < fooled * 8
  expect Set.of(marsh.warblers.map(host => host.genes.hue / 20)).size >= 4
}

test "over twenty years, hosts throw out a few of the warblers' eggs, but only a few" {
  set_time_limit(2m)
  var marsh = Marsh(each(1..6))
  marsh.run_for(season.year_seconds * F64(year_count))
  eggs = marsh.commons.ledger.eggs
  expect 2 <= eggs.count(egg => egg.mother is :warbler(_) and egg.fate == Fate.thrown_out) < 40
}

test "a cuckoo's daughter is more like her foster mother than her own egg was" {
  set_time_limit(2m)
  var gains = List<Int>()
  at_each_spring((autumn, spring) => {
    eggs = autumn.commons.ledger.eggs
    for k, mother in autumn.cuckoos {
      [heir] =
        autumn.chicks.filter(chick => eggs[chick.egg].mother == :cuckoo(mother.id)) else continue
      foster = autumn.warblers[heir.nest()].mind
      gains.push(
        foster.oddness(eggs[heir.egg].pattern.look) - foster.oddness(spring.cuckoos[k].genes)
      )
    }
  })

  expect 15 <= mean(gains) <= 23
}

test "a host's daughter moves further from the forgery that was in her nest" {
  set_time_limit(2m)
  var gains = List<Int>()
  at_each_spring((autumn, spring) => {
    for nest, heir in spring.warblers {
      retired = autumn.warblers[nest]
      if heir.id == retired.id or spring.birds[heir.id].egg is none { continue }
      id = autumn.commons.ledger.forgeries_in(nest, autumn.commons.year()).last() else continue
      forgery = autumn.commons.ledger.eggs[id].pattern.look
      gains.push(heir.genes.difference(forgery) - retired.genes.difference(forgery))
    }
  })

  expect 30 <= mean(gains) <= 45
}
