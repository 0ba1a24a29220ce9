import ../rules/ledger { Fate, NestId }
import ../rules/pattern { Pattern }
import ./land
import ./marsh { forge, rob_nest, without_cuckoos }
import ./season { Season }
import ./seventh { bird_called, dills_nest, name_of, seventh_marsh }

test "a host who has left is remembered, with her years, her eggs and her daughter" {
  marsh = seventh_marsh(4)
  (dill, yarrow) = (marsh.warblers[dills_nest].id, bird_called(marsh, "Yarrow"))
  shell = marsh.birds[dill].egg else panic("she hatched here")
  expect name_of(marsh, dill) == "Dill" and mother_of(marsh, dill) == Mother.warbler(yarrow)
  expect marsh.commons.ledger.eggs[shell].year == 3 and host_of(marsh, shell) == yarrow
  expect is_here(marsh, dill) and not is_here(marsh, yarrow)

  fates = eggs_of(marsh, yarrow).filter_map(id => marsh.commons.ledger.eggs[id].fate)
  expect marsh.birds[yarrow].egg is none and latest_year(marsh, yarrow) == 3
  expect fates.size == 12 and fates.count(fate => fate == Fate.hatched) == 11
  expect daughters_of(marsh, yarrow) == [dill]
}

test "of a cuckoo's two chicks, just one is her daughter's egg" {
  marsh = seventh_marsh(9)
  (agrippina, salome) = (bird_called(marsh, "Agrippina IV"), bird_called(marsh, "Salome V"))
  hatched = eggs_of(marsh, agrippina)
    .filter(id => marsh.commons.ledger.eggs[id].fate == Fate.hatched)
    .map(
      id => (
        name_of(marsh, host_of(marsh, id)),
        oddness_of(marsh, id),
        marsh.birds[salome].egg == id,
      )
    )
  expect hatched == [("Laurel II", some(90), false), ("Clover II", some(180), true)]
}

fn family_called(marsh: Marsh, founder: Str) -> Family { :stranger(bird_called(marsh, founder)) }

test "a line of hosts and a line of cuckoos each die out, oldest first" {
  marsh = seventh_marsh(9)
  (tansy, carmen) = (family_called(marsh, "Tansy"), family_called(marsh, "Carmen II"))
  expect members(marsh, tansy).map(id => name_of(marsh, id))
    == ["Tansy", "Laurel", "Thistle", "Bramble II"]
  expect members(marsh, carmen).map(id => name_of(marsh, id))
    == ["Carmen II", "Lucrezia III", "Zenobia III"]
  expect has_died_out(marsh, tansy) and not has_died_out(seventh_marsh(8), tansy)
  expect has_died_out(seventh_marsh(7), carmen) and not has_died_out(seventh_marsh(6), carmen)
}

fn run_to(edit marsh: Marsh, year: Int, seconds: F64) {
  marsh.run_for(season.year_seconds * F64(year - 1) + seconds - marsh.now)
}

const before_hatching = Season.sitting.ends - 0.2

// An egg of `mother`'s, who had nest 0, has been swapped into `neighbor`'s, which is `nest`.
pub data Fostering { marsh: Marsh, mother: Int, neighbor: Int, nest: NestId, egg: Size }

// Swaps it in for the only chick of a neighbor who leaves after that year, if one would keep it.
fn foster(take marsh: Marsh, neighbor_leaves: Int) -> Fostering? {
  if marsh.warblers[0].leaves_after != marsh.commons.year() { return none }
  egg = try marsh.commons.ledger.seats[0]
  look = marsh.commons.ledger.eggs[egg].pattern.look
  neighbor = copy try marsh.warblers[1..].first_where(
    host => host.leaves_after == neighbor_leaves and host.mind.accepts(look)
  )
  rob_nest(edit marsh, neighbor.nest)
  marsh.swap(0, ledger.seats_in(neighbor.nest)[0], land.seat_at(0))
  mother = marsh.warblers[0].id
  Fostering { marsh, mother, neighbor: neighbor.id, nest: neighbor.nest, egg }
}

// Year 4 of a marsh where one daughter has her mother's nest, and another has a neighbor's.
pub fn two_daughters() -> Fostering {
  for seed in 1..200 {
    var marsh = without_cuckoos(seed)
    run_to(edit marsh, 2, before_hatching)
    var story = foster(marsh, 2) else continue
    run_to(edit story.marsh, 4, 20)
    return story
  }

  panic("no neighbor would keep her egg")
}

test "a chick that a neighbor raises is still of her mother's family" {
  Fostering { marsh, mother, neighbor, nest, egg } = two_daughters()
  (at_home, fostered) = (marsh.warblers[0].id, marsh.warblers[nest].id)
  expect daughters_of(marsh, mother) == [at_home, fostered]
  expect marsh.birds[fostered].egg == egg and host_of(marsh, egg) == neighbor
  expect nests_held(marsh, :stranger(mother)) == 2
  expect members(marsh, :stranger(neighbor)) == [neighbor]
  expect has_died_out(marsh, :stranger(neighbor))
}

// Late in year 6. The mother left after year 5, and only her fostered egg ever hatched.
fn last_hope(neighbor_leaves: Int) -> Fostering {
  for seed in 1..200 {
    var marsh = without_cuckoos(seed)
    for year in 1..5 {
      run_to(edit marsh, year, before_hatching)
      rob_nest(edit marsh, 0)
    }

    run_to(edit marsh, 5, before_hatching)
    var story = foster(marsh, neighbor_leaves) else continue
    rob_nest(edit story.marsh, 0)
    run_to(edit story.marsh, 6, before_hatching)
    return story
  }

  panic("no neighbor would keep her egg")
}

test "a family with no bird lives on in a chick, who comes back if the neighbor raises no other" {
  set_time_limit(2m)
  var story = last_hope(6)
  family = Family.stranger(story.mother)
  expect nests_held(story.marsh, family) == 0 and not has_died_out(story.marsh, family)

  forge(edit story.marsh, story.nest)
  run_to(edit story.marsh, 6, season.year_seconds - 1)
  expect not has_died_out(story.marsh, family)

  run_to(edit story.marsh, 7, 1)
  heir = story.marsh.warblers[story.nest].id
  expect members(story.marsh, family) == [story.mother, heir]
  expect story.marsh.birds[heir].egg == story.egg and not has_died_out(story.marsh, family)
}

test "that family dies out once the neighbor hatches her own, whether she then leaves or stays" {
  set_time_limit(2m)
  var story = last_hope(each(6, 7))
  expect not has_died_out(story.marsh, :stranger(story.mother))
  run_to(edit story.marsh, 7, 1)
  expect has_died_out(story.marsh, :stranger(story.mother))
}

test "of two paintings that hatch in one nest, only the second's family goes on" {
  var marsh = without_cuckoos(1)
  run_to(edit marsh, 1, 20)
  model = marsh.warblers[3].genes
  copied = Pattern.painted(model.hue, model.depth, Pattern.laid(model, 7).marks())
  clashing = Pattern.painted((marsh.warblers[9].genes.hue + 50) % 100, 50, [])
  families = [
    marsh.slip_in(3, copied),
    marsh.slip_in(3, copied),
    marsh.slip_in(9, clashing),
  ].filter_map(id => id.map(egg => Family.painting(egg)))
  expect families.map(family => has_died_out(marsh, family)) == [false, false, false]

  run_to(edit marsh, 2, 1)
  expect families.map(family => nests_held(marsh, family)) == [0, 1, 0]
  expect families.map(family => has_died_out(marsh, family)) == [true, false, true]
}
