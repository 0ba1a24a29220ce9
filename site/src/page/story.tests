test "a forgery in a nest names its real mother, and its host" {
  var marsh = Marsh(1)
  while not marsh.commons.ledger.eggs.any(egg => egg.mother is :cuckoo(_)) { marsh.run_for(0.05) }
  id = marsh.commons.ledger.eggs.size - 1
  egg = marsh.commons.ledger.eggs[id]
  :cuckoo(mother) = egg.mother else panic("it was the last to be laid")
  story = Story.of(marsh, id)
  expect story.mother == "{names.cuckoo(mother)} the cuckoo’s"
  expect story.fate == "It lies in {names.warbler(ledger.nest_of(egg.seat))}’s nest."
}

test "a forgery on the shore is shown with the signature that lies beside it" {
  marsh = Marsh.under_way(1)
  exhibits = marsh.shore[1].exhibits
  at = exhibits.find_where(exhibit => exhibit.is_forgery) else panic("there's one every year")
  story = Story.of(marsh, exhibits[at].egg)
  expect story.fate.starts_with("Laid in year 2. ") and story.host is none
  expect story.model?.pattern == marsh.commons.ledger.eggs[exhibits[at - 1].egg].pattern
}

expect background(Marsh(1).warblers[1], none, 2)
  == "Tansy, a stranger to the marsh, in her second year"

test "the cuckoos of the first four years don't share a name" {
  var marsh = Marsh.under_way(each(1..6))
  marsh.run_for(30)
  eggs = marsh.commons.ledger.eggs
  forgeries = List.filled_by(eggs.size, id => id).filter(id => eggs[id].mother is :cuckoo(_))
  expect Set.of(forgeries.map(id => Story.of(marsh, id).mother)).size
    == Set.of(forgeries.map(id => eggs[id].mother)).size
}
