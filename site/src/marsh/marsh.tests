import ../rules/look

test "by the end of laying, each warbler has four eggs of her own, and has learned them" (
  seed: u8,
) {
  var marsh = Marsh(seed)
  marsh.run_for(Season.laying.ends)
  for nest, warbler in marsh.warblers {
    for seat in ledger.seats_in(nest) {
      expect marsh.commons.ledger.egg_at(seat)?.mother == ledger.Mother.warbler(warbler.id)
    }

    expect warbler.mind.memory == look.average(marsh.commons.looks_in(nest))
    expect warbler.mind.oddness(warbler.genes) < 60
  }
}

test "the screen's rate makes no difference to what happens" {
  var smooth = Marsh(5), jerky = Marsh(5)
  for _ in 0..1920 { smooth.run_for(1.0 / 64.0) }
  for _ in 0..120 { jerky.run_for(0.25) }
  expect smooth.commons.ledger.eggs == jerky.commons.ledger.eggs
}

test "every warbler goes to feed unless cuckoos keep her in, and is home for the hatching" {
  var marsh = Marsh(1), has_left = Set<Int>(), was_alarmed = Set<Int>()
  while marsh.now < Season.sitting.ends {
    marsh.run_for(0.25)
    for nest in 0..ledger.nest_count {
      if distance_from_home(marsh, nest) > 12 { has_left.add(nest) }
      if marsh.warblers[nest].mind.suspicion > 0 { was_alarmed.add(nest) }
    }
  }

  expect has_left.size >= 15
  for nest in 0..ledger.nest_count {
    expect has_left.has(nest) or was_alarmed.has(nest)
    expect distance_from_home(marsh, nest) < 9
  }
}

fn distance_from_home(marsh: Marsh, nest: ledger.NestId) -> F32 {
  (marsh.warblers[nest].flight.posture(marsh.now).at - land.nest_at(nest)).length()
}

test "by the end of hatching, every egg has met its fate" (seed: u8) {
  var marsh = Marsh(seed)
  marsh.run_for(Season.hatching.ends)
  expect marsh.commons.ledger.eggs.all(egg => egg.fate is not none)
}

test "a host keeps the memory of her first clutch for life" {
  var marsh = Marsh(1)
  marsh.run_for(Season.laying.ends)
  first = marsh.warblers
  marsh.run_for(season.year_seconds)
  expect marsh.warblers.map(host => (host.id, host.mind.memory))
    == first.map(host => (host.id, host.mind.memory))
}

test "the decoy frightens the host that it hangs over, and she calms down once it's put away" {
  var marsh = without_cuckoos(1)
  marsh.fly_decoy(land.nest_at(4), 0)
  marsh.run_for(12)
  expect marsh.warblers[4].mind.suspicion >= 75
  expect marsh.warblers[..4].all(host => host.mind.suspicion == 0)

  marsh.fly_decoy(none, 0)
  marsh.run_for(61)
  expect marsh.warblers[4].mind.suspicion == 0
}

fn is_on_her_perch(marsh: Marsh, nest: NestId) -> Bool {
  (marsh.warblers[nest].flight.posture(marsh.now).at - warbler.perch(nest).at).length() < 0.01
}

test "a host who's at home takes fright at a decoy anywhere near her nest, and at no other" (
  nest: NestId,
  turn: u8,
) {
  distance: F32 = each(0, 6, 12.4, 12.6, 20)
  var marsh = Marsh(1)
  marsh.run_for(5)
  expect is_on_her_perch(marsh, nest)

  marsh.fly_decoy(land.nest_at(nest) + shading.direction(F32(turn) / 40) * distance, 0)
  marsh.run_for(0.1)
  expect (marsh.warblers[nest].mind.suspicion > 0) == (distance < warbler.alarm_radius)
}

test "no cuckoo comes to a nest unnoticed while its host is at home" {
  var marsh = Marsh(each(1..6)), meetings = 0
  while marsh.now < season.year_seconds * 3 {
    marsh.run_for(tick_seconds)
    for cuckoo in marsh.cuckoos {
      :surveying(nest) | :sneaking(nest) | :laying(nest) = cuckoo.errand else continue
      if marsh.commons.now() < cuckoo.flight.ends or not is_on_her_perch(marsh, nest) { continue }
      meetings += 1
      expect marsh.commons.news.any(
        item => item.nest == nest and item.event == :alarmed and item.age(marsh.now) < 3
      )
    }
  }

  expect meetings > 500
}

test "two hosts with unlike eggs each throw out the one that's swapped into her nest" {
  var marsh = without_cuckoos(1)
  marsh.run_for(Season.laying.ends)
  by_hue = marsh.warblers.sorted_by(host => host.genes.hue)
  (red, blue) = (ledger.seats_in(by_hue[0].nest)[1], ledger.seats_in(by_hue[17].nest)[3])
  swapped =
    [marsh.egg_under(land.seat_at(red)), marsh.egg_under(land.seat_at(blue))].filter_map(id => id)
  marsh.swap(red, blue, land.seat_at(blue))
  expect marsh.place_of(swapped[0]) == land.seat_at(blue)

  marsh.run_for(15)
  expect marsh.commons.ledger.laid_in(1, 1)
      .filter(id => marsh.commons.ledger.eggs[id].fate is not none)
    == swapped.sorted()
}

test "a host whose nest is robbed all year stops laying in time for the year to end" {
  var marsh = Marsh(1)
  while marsh.now < season.year_seconds + 1 {
    marsh.run_for(0.5)
    if marsh.are_nests_open() { ledger.rob(edit marsh.commons.ledger, 0) }
  }

  expect marsh.commons.ledger.year == 2
}

test "a good painting hatches and takes over the nest, and a bad one is thrown out" {
  var marsh = without_cuckoos(1)
  marsh.run_for(Season.laying.ends)
  model = marsh.warblers[3].genes
  copied = Pattern.painted(model.hue, model.depth, Pattern.laid(model, 7).marks())
  clashing = Pattern.painted((marsh.warblers[9].genes.hue + 50) % 100, 50, [])
  painted = [marsh.slip_in(3, copied), marsh.slip_in(9, clashing)].filter_map(id => id)

  marsh.run_for(season.year_seconds)
  expect painted.map(id => marsh.commons.ledger.eggs[id].fate)
    == [some(ledger.Fate.hatched), some(ledger.Fate.thrown_out)]
  expect marsh.commons.ledger.eggs.count(egg => egg.fate == ledger.Fate.taken) == 2
  expect marsh.warblers[3].genes == copied.look and marsh.warblers[9].id == 9
  expect marsh.shore[0].exhibits.filter(shown => shown.is_forgery).map(shown => shown.egg)
    == painted
}

// An egg that's exactly this odd to a host.
fn egg_of_oddness(host: Warbler, oddness: Int) -> Pattern {
  marks = Pattern.laid(host.genes, 1).marks()
  for hue in 0..=100 {
    for depth in 48..52 {
      egg = Pattern.painted(hue, depth, marks)
      if host.mind.oddness(egg.look) == oddness { return egg }
    }
  }

  panic("no color is that odd")
}

// The decoy hangs over nest 3 for six seconds from `decoy_at`, and the egg in that nest's last seat
// is replaced just before the hatching.
fn fate_of_late_egg(mother: Mother, oddness: Int, decoy_at: F64) -> ledger.Fate? {
  var marsh = without_cuckoos(1), id = 0
  for tenth in 0..550 {
    is_flying = decoy_at <= marsh.now < decoy_at + 6
    marsh.fly_decoy(if is_flying { land.nest_at(3) } else { none }, 0)
    if tenth == 469 {
      id = marsh.commons.ledger.eggs.size
      ledger.rob(edit marsh.commons.ledger, 15)
      marsh.commons.lay(15, mother, egg_of_oddness(marsh.warblers[3], oddness))
    }

    marsh.run_for(0.1)
  }

  marsh.commons.ledger.eggs[id].fate
}

test "a host who is calming down is as strict with any late egg as with a cuckoo's" {
  mother = each(Mother.cuckoo(99), Mother.warbler(3), Mother.viewer)
  expect fate_of_late_egg(mother, 122, 30) == ledger.Fate.thrown_out
  expect fate_of_late_egg(mother, 126, 30) == ledger.Fate.thrown_out
  expect fate_of_late_egg(mother, 110, 30) == ledger.Fate.hatched
}

test "a fright during the hatching doesn't fall on the eggs that are slower than a cuckoo's" {
  mother = each(Mother.cuckoo(99), Mother.warbler(3), Mother.viewer)
  expect fate_of_late_egg(mother, 140, 47.1) == ledger.Fate.hatched
}

pub fn misattribute(edit marsh: Marsh, mother_for: fn(Warbler) -> Mother) {
  ledger.misattribute(edit marsh.commons.ledger, nest => mother_for(marsh.warblers[nest]))
}

// A marsh where only a test lays forgeries.
pub fn without_cuckoos(seed: Int) -> Marsh {
  var marsh = Marsh(seed)
  marsh.cuckoos.clear()
  marsh
}

pub fn rob_nest(edit marsh: Marsh, nest: NestId) {
  for seat in ledger.seats_in(nest) { ledger.rob(edit marsh.commons.ledger, seat) }
}

// Has the first of the marsh's cuckoos lay a fine forgery in a full nest.
pub fn forge(edit marsh: Marsh, nest: NestId) {
  forgery = Pattern.laid(marsh.warblers[nest].genes, 1)
  marsh.commons.lay(ledger.seats_in(nest)[0], :cuckoo(ledger.nest_count), forgery)
}
