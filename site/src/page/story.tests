import ./names

test "a forgery in a nest names its real mother, and its host" {
  var marsh = Marsh(1)
  while not marsh.commons.ledger.eggs.any(egg => egg.mother is :cuckoo(_)) { marsh.run_for(0.05) }
  id = marsh.commons.ledger.eggs.size - 1
  egg = marsh.commons.ledger.eggs[id]
  :cuckoo(mother) = egg.mother else panic("it was the last to be laid")
  story = Story.of(marsh, id)
  expect words.plain(story.mother) == "{names.cuckoo(mother)} the cuckoo’s"
  expect words.plain(story.fate) == "It lies in {names.warbler(ledger.nest_of(egg.seat))}’s nest."
}

test "a forgery on the shore is shown with the signature that lies beside it" {
  marsh = Marsh.under_way(1)
  exhibits = marsh.shore[1].exhibits
  at = exhibits.find_where(exhibit => exhibit.is_forgery) else panic("there's one every year")
  story = Story.of(marsh, exhibits[at].egg)
  expect words.plain(story.fate).starts_with("Laid in year 2. ") and story.host is none
  expect story.model?.pattern == marsh.commons.ledger.eggs[exhibits[at - 1].egg].pattern
}

expect words.plain(background(Marsh(1).warblers[1], none, 2))
  == "Tansy, a stranger to the marsh, in her second year"

test "the cuckoos of the first four years don't share a name" {
  var marsh = Marsh.under_way(each(1..6))
  marsh.run_for(30)
  eggs = marsh.commons.ledger.eggs
  forgeries = List.filled_by(eggs.size, id => id).filter(id => eggs[id].mother is :cuckoo(_))
  expect Set.of(forgeries.map(id => words.plain(Story.of(marsh, id).mother))).size
    == Set.of(forgeries.map(id => eggs[id].mother)).size
}

test "an egg that ends before its host has learned a clutch gets its oddness once she has" {
  var marsh = Marsh(1)
  for hue in [0, 10, 20, 30, 40] { _ = marsh.slip_in(1, Pattern.painted(hue, 50, [])) }
  expect Story.of(marsh, 0).care.map(care => words.plain(care)) == "Its host was Tansy."
  expect Story.of(marsh, 1).care is none

  // The four that are left have an average hue of 25.
  marsh.run_for(5)
  expect Story.of(marsh, 0).care.map(care => words.plain(care))
    == "Its host was Tansy, and its oddness to her was 100."
}
