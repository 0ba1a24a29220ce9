import ../marsh/kin { two_daughters }
import ../marsh/seventh { bird_called, seventh_marsh }
import ../rules/pattern { Pattern }
import ./names

fn told(marsh: Marsh, id: Int) -> List<Text> {
  life = Life.of(marsh, id)
  [life.title, life.years, words.plain(life.origin), life.eggs, words.plain(life.daughters)]
}

test "a cuckoo's card tells of the egg that she came from, and who hatched it" {
  marsh = seventh_marsh(9)
  expect told(marsh, bird_called(marsh, "Salome V")) == [
    "Salome V the cuckoo",
    "Year 9, and still here",
    "She hatched from this egg, which Agrippina IV laid in year 8. Clover II raised her.",
    "She has laid no eggs.",
    "No daughter of hers has come back.",
  ]
}

test "a host can come from a brood that's older than her mother's last year" {
  marsh = seventh_marsh(9)
  expect told(marsh, bird_called(marsh, "Thistle"))[1..3] == [
    "Years 5 to 6",
    "She hatched from this egg, which Laurel laid in year 3. Laurel raised her.",
  ]
}

test "a daughter who was fostered is named on her mother's card, and names both on her own" {
  story = two_daughters()
  (marsh, fostered) = (story.marsh, story.marsh.warblers[story.nest].id)
  expect told(marsh, story.mother)[4]
    == "Her daughters are {names.warbler(marsh.warblers[0].id)} and {names.warbler(fostered)}."
  expect told(marsh, fostered)[2]
    == "She hatched from this egg, which Sorrel laid in year 2. {names.warbler(story.neighbor)} raised her."
  expect told(marsh, story.neighbor)[4] == "No daughter of hers has come back."
}

expect tally([none, some(:pushed_out), some(:taken), some(:pushed_out), some(:hatched)])
  == "Of her 5 eggs, 1 hatched, 2 were pushed out, 1 was taken and 1 is still unhatched."

test "a painting's family has no bird while it lies in the nest, and has died out if it's refused" {
  var marsh = seventh_marsh(4)
  clashing = Pattern.painted((marsh.warblers[9].genes.hue + 50) % 100, 50, [])
  family = Family.painting(marsh.slip_in(9, clashing) else panic("the nests are open"))
  expect prospects(marsh, family).starts_with("It has no bird in the marsh, but")
  marsh.run_for(40)
  expect prospects(marsh, family) == "This family has died out."
}
