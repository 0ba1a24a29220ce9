// How time passes in the marsh: each tick, the hatching, and the turn of the year.
part of marsh

pub fn Marsh.run_for(edit self, seconds: F64) {
  @now += seconds
  while @commons.now() + tick_seconds <= @now { @tick() }
}

// No time passes for the birds, but an egg that has just been put down still reaches its seat.
pub fn Marsh.stand_still(edit self, seconds: F64) {
  claim identical(self, Marsh {
    ..old self,
    commons: Commons { ..old @commons, news: @commons.news },
  })

  for edit item in @commons.news {
    if item.event is :laid(_) | :moved(_, _) { item.time -= seconds }
  }
}

fn Marsh.tick(edit self) {
  @follow_calendar()
  @move_cuckoos()
  @tend_nests()
}

fn Marsh.move_cuckoos(edit self) {
  for edit cuckoo in @cuckoos { cuckoo.step(edit @commons, @warblers) }
}

fn Marsh.tend_nests(edit self) {
  // With no cuckoo or decoy about, nobody grows more suspicious, whatever is in her nest.
  claim if @decoy is none and every cuckoo in @cuckoos { cuckoo.threat(@commons.now()) is none } {
    every nest, host in old @warblers { @warblers[nest].mind.suspicion <= host.mind.suspicion }
  }

  var threats = @cuckoos.filter_map(cuckoo => cuckoo.threat(@commons.now()))
  if @decoy is some(flying) { threats.push(flying.posture.at) }
  for edit warbler in @warblers { nesting.tend(edit warbler, edit @commons, threats) }
}

fn Marsh.follow_calendar(edit self) {
  // Every egg gets its last look on the same tick, from the host of the nest that it's in.
  claim every id, egg in old @commons.ledger.eggs {
    is_last_look = @commons.ledger.is_hatching and not old @commons.ledger.is_hatching
    host = (old @warblers)[ledger.nest_of(egg.seat)]
    is_rejected = is_last_look and not host.mind.accepts(egg.pattern.look)
    if egg.fate is none {
      (@commons.ledger.eggs[id].fate == Fate.thrown_out) == is_rejected
    }
  }

  @commons.tick()
  if @commons.year() > @commons.ledger.year {
    @shore.push(Row.of(@commons.ledger, @warblers))
    @commons.ledger.turn_year()
    @start_year()
  } else if @commons.season() is :hatching | :fledging {
    if not @commons.ledger.is_hatching {
      brood.start_hatching(edit @commons, @warblers.map(host => host.mind))
    }

    brood.take_turns(edit @chicks, edit @commons)
  }
}

// The viewer can only meddle with the eggs until they start to hatch.
pub fn Marsh.are_nests_open(self) -> Bool {
  claim result == not @commons.ledger.is_hatching

  @commons.season() is :laying | :prowling | :sitting
}

pub proof fn every_egg_has_a_fate_when_the_young_fly(marsh: Marsh) {
  require marsh.commons.season() == :fledging
  claim every egg in marsh.commons.ledger.eggs { egg.fate is not none }
}
