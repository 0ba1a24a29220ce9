import ../rules/pattern { Pattern }
import ./kin { two_daughters }
import ./marsh { without_cuckoos }
import ./season
import ./seventh { bird_called, seventh_marsh }

// The year and the column, counting from 1, of the place at one end of a thread.
fn cell(marsh: Marsh, at: Vec2) -> (Int, Int) {
  exhibit = shore.exhibit_under(marsh.shore, at, marsh.now) else panic("a thread ends at an egg")
  (marsh.commons.ledger.eggs[exhibit.egg].year, exhibit.nest + 1)
}

fn joins(marsh: Marsh, family: Family) -> List<((Int, Int), (Int, Int))> {
  between(marsh, family, 0, 1000).map(thread => (cell(marsh, thread.from), cell(marsh, thread.to)))
}

test "a warbler's thread goes back to her mother's signature of the year that she hatched" {
  marsh = seventh_marsh(9)
  threads = joins(marsh, :stranger(bird_called(marsh, "Tansy")))
  expect threads.map(((from, to)) => (from.0, to.0))
    == [(2, 1), (3, 2), (4, 3), (5, 3), (6, 5), (7, 6), (8, 7)]
  expect threads.all(((from, to)) => from.1 == 2 and to.1 == 2)
}

test "a cuckoo's eggs are joined to the one that she came from, across columns" {
  marsh = seventh_marsh(7)
  carmen = bird_called(marsh, "Carmen II")
  eggs = kin.members(marsh, :stranger(carmen)).flat_map(id => kin.eggs_of(marsh, id))
  expect eggs.map(id => forerunner(marsh, id))
    == [none, some(eggs[0]), some(eggs[0]), some(eggs[0]), some(eggs[2])]
  expect joins(marsh, :stranger(carmen)).count(((from, to)) => from.1 != to.1) >= 2
}

test "a thread forks where a neighbor has raised a daughter" {
  story = two_daughters()
  expect joins(story.marsh, :stranger(story.mother))
    == [((2, 1), (1, 1)), ((3, 1), (2, 1)), ((3, story.nest + 1), (2, 1))]
}

test "a painted egg's daughter is joined to the painting" {
  var marsh = without_cuckoos(1)
  marsh.run_for(20)
  model = marsh.warblers[3].genes
  painting = marsh.slip_in(3, Pattern.laid(model, 7)) else panic("the nests are open")
  marsh.run_for(season.year_seconds * 2)
  expect between(marsh, :painting(painting), 0, 1000).map(thread => marsh.egg_under(thread.to))
    == [some(painting)]
}

test "a thread is found wherever it crosses the view, though its eggs are out of sight" {
  marsh = seventh_marsh(20)
  for family in Set.of(marsh.birds.map(bird => bird.family)) {
    for thread in between(marsh, family, 0, 1000) {
      y = thread.from.y * 0.1 + thread.to.y * 0.9
      expect between(marsh, family, y, y + 1).has(thread)
    }
  }
}
