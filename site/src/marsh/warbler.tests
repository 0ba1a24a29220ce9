import ../rules/ledger { Fate }
import ./nesting

const home = 7

const genes = Look {
  hue: 80,
  depth: 60,
  ink: 50,
  speckles: 50,
  blotches: 30,
  scrawls: 0,
  crown: 60,
}

data Colony { commons: Commons, warbler: Warbler }

fn Colony.new() -> Colony {
  var commons = Commons(1)
  warbler = Warbler(home, genes, edit commons)
  Colony { commons, warbler }
}

fn Colony.run_for(edit self, seconds: u8, threats: [Vec2] = []) {
  for _ in 0..Int(seconds) * 20 {
    @commons.tick()
    nesting.tend(edit @warbler, edit @commons, threats)
  }
}

fn Colony.thrown_out(self) -> List<Look> {
  @commons.ledger.eggs.filter(egg => egg.fate == Fate.thrown_out).map(egg => egg.pattern.look)
}

test "she throws out an odd egg, from any seat, and keeps the rest" {
  place = each(0..4)
  var colony = Colony()
  colony.run_for(10)
  (seat, odd) = (ledger.seats_in(home)[place], Pattern.painted(10, 60, []))
  colony.commons.lay(seat, :cuckoo(99), odd)
  colony.run_for(25)
  expect colony.thrown_out() == [odd.look]
}

test "she learns a stranger's eggs, if they fill her first nest" {
  var colony = Colony()
  odd = Pattern.painted(10, 60, [])
  for seat in ledger.seats_in(home) { colony.commons.lay(seat, :viewer, odd) }
  colony.run_for(30)
  expect colony.warbler.mind.memory == odd.look and colony.thrown_out().is_empty()
}

test "a cuckoo that hangs about makes her throw out her own eggs, and one far off doesn't" {
  var harried = Colony(), peaceful = Colony()
  harried.run_for(35, threats: [land.nest_at(home)])
  peaceful.run_for(35, threats: [land.nest_at(home + 3)])
  expect harried.warbler.mind.suspicion > 90 and not harried.thrown_out().is_empty()
  expect peaceful.warbler.mind.suspicion == 0 and peaceful.thrown_out().is_empty()
}

test "she sees a cuckoo that hovers straight across the nest from her" {
  var colony = Colony()
  colony.run_for(9)
  colony.run_for(1, threats: [land.nest_at(home) + vec2(12, 0)])
  expect colony.warbler.mind.suspicion > 0
}
