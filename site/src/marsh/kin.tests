import ../page/names
import ../rules/ledger { Fate }
import ./season

// The marsh of /?seed=7, a little way into a year.
pub fn seventh_marsh(year: Int) -> Marsh {
  var marsh = Marsh.under_way(7)
  marsh.run_for(season.year_seconds * F64(year - 4))
  marsh
}

fn name(marsh: Marsh, id: Int) -> Text {
  if marsh.birds[id].nest is none { names.cuckoo(id) } else { names.warbler(id) }
}

pub fn bird_called(marsh: Marsh, wanted: Str) -> Int {
  List.filled_by(marsh.birds.size, id => id).first_where(id => name(marsh, id) == wanted)
    else panic("there's no {wanted}")
}

test "a host who has left is remembered, with her years, her eggs and her daughter" {
  marsh = seventh_marsh(4)
  (dill, yarrow) = (marsh.warblers[7].id, bird_called(marsh, "Yarrow"))
  shell = marsh.birds[dill].egg else panic("she hatched here")
  expect name(marsh, dill) == "Dill" and mother_of(marsh, dill) == Mother.warbler(yarrow)
  expect marsh.commons.ledger.eggs[shell].year == 3 and host_of(marsh, shell) == yarrow
  expect is_here(marsh, dill) and not is_here(marsh, yarrow)

  fates = eggs_of(marsh, yarrow).filter_map(id => marsh.commons.ledger.eggs[id].fate)
  expect marsh.birds[yarrow].egg is none and last_year(marsh, yarrow) == 3
  expect fates.size == 12 and fates.count(fate => fate == Fate.hatched) == 11
  expect daughters_of(marsh, yarrow) == [dill]
}

test "of a cuckoo's two chicks, just one is her daughter's egg" {
  marsh = seventh_marsh(9)
  (agrippina, salome) = (bird_called(marsh, "Agrippina IV"), bird_called(marsh, "Salome V"))
  hatched = eggs_of(marsh, agrippina)
    .filter(id => marsh.commons.ledger.eggs[id].fate == Fate.hatched)
    .map(
      id => (name(marsh, host_of(marsh, id)), oddness_of(marsh, id), marsh.birds[salome].egg == id)
    )
  expect hatched == [("Laurel II", some(90), false), ("Clover II", some(180), true)]
}
