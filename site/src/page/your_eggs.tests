import test_tabs { css }
import ../marsh/marsh { Marsh }
import ../marsh/season
import ../rules/ledger { Fate, NestId }
import ../rules/pattern { Pattern }
import ../visit { Visit }
import ./names

with test_tabs

// Three bare eggs, and their nests. The first two are near one host's color, but can be told
// apart, and the third is far from her neighbor's.
fn attempts(marsh: Marsh, nest: NestId) -> List<(NestId, Pattern)> {
  (genes, next) = (marsh.warblers[nest].genes, marsh.warblers[(nest + 1) % ledger.nest_count])
  [
    (nest, Pattern.painted(max(genes.hue - 7, 0), min(genes.depth + 45, 100), [])),
    (nest, Pattern.painted(min(genes.hue + 7, 100), genes.depth, [])),
    (next.nest, Pattern.painted((next.genes.hue + 50) % 100, 50, [])),
  ]
}

fn fools(marsh: Marsh, nest: NestId) -> Bool {
  var ahead = copy marsh
  eggs = attempts(marsh, nest).filter_map(((chosen, pattern)) => ahead.slip_in(chosen, pattern))
  ahead.run_for(season.year_seconds)
  eggs.filter_map(id => ahead.commons.ledger.eggs[id].fate) == [Fate.hatched, :hatched, :thrown_out]
}

test "Your eggs lists each painting, newest first, with the nests that its family holds" {
  set_time_limit(8m)
  var visit = Visit.paused(seed: 7)
  tab = visit.tab
  tab.click("Your eggs")
  expect tab.has_text(css(".how"), "Choose Paint") and tab.count(css(".painting")) == 0

  host = copy visit.marsh.warblers.first_where(host => fools(visit.marsh, host.nest))
    else panic("one has plain eggs")
  eggs = attempts(visit.marsh, host.nest)
  for (nest, pattern) in eggs {
    tab.click("Paint")
    while not tab.has_text(
      css(".choice .primary"),
      " {names.warbler(visit.marsh.warblers[nest].id)}’s",
    ) {
      tab.click("Next nest")
    }

    tab.type("Color", "{pattern.look.hue}")
    tab.type("Depth", "{pattern.look.depth}")
    tab.click(css(".choice .primary"))
    _ = visit.marsh.slip_in(nest, pattern)
  }

  tab.click("Your eggs")
  expect tab.texts(css(".outcome")).all(outcome => outcome.ends_with(", in the nest"))

  neighbor = copy visit.marsh.warblers[eggs[2].0]
  visit.hurry_to(5)
  visit.draw()
  expect tab.texts(css(".painting div > *")) == [
    "Your egg of year 4",
    "With {names.warbler(neighbor.id)}, oddness {neighbor.mind.oddness(eggs[2].1.look)}, thrown out",
    "Its family holds 0 nests",
    "Your egg of year 4",
    "With {names.warbler(host.id)}, oddness {host.mind.oddness(eggs[1].1.look)}, hatched",
    "Its family holds 1 nest",
    "Your egg of year 4",
    "With {names.warbler(host.id)}, oddness {host.mind.oddness(eggs[0].1.look)}, hatched",
    "Its family holds 0 nests",
  ]
  for k in 0..3 {
    expect visit.pictures(css(".painting:nth-child({k + 1} of .painting) canvas"), eggs[2 - k].1)
  }

  heir = visit.marsh.warblers[host.nest].id
  tab.click(css(".painting:nth-child(3 of .painting) div > button"))
  expect tab.texts(css(".mother")) == ["Yours"]
  tab.click("Follow")
  expect tab.texts(css(".prospects")) == ["This family has died out."]
  tab.click("Close")

  // The view has moved, to bring the easel's nests out from under the header.
  tab.click("Show all")
  visit.draw()
  expect not visit.is_bird_marked(heir)

  tab.click("Your eggs")
  tab.click(css(".painting:nth-child(2 of .painting) div > button"))
  tab.click("Follow")
  tab.click(names.warbler(heir))
  visit.draw()
  expect tab.has_text(css(".origin"), "which you painted in year 4")
  expect visit.pictures(css(".origin canvas"), eggs[1].1)
    and not visit.pictures(css(".origin canvas"), eggs[0].1)

  tab.click("Close")
  if tab.is_enabled("Show all") { tab.click("Show all") }
  visit.draw()
  expect visit.is_bird_marked(heir)
}

test "a fifth painting in one nest takes the place of the first" {
  set_time_limit(8m)
  tab = Visit.paused(seed: 7, width: 1280, height: 800).tab
  for hue in [10, 20, 30, 40, 50] {
    tab.click("Paint")
    tab.type("Color", "{hue}")
    tab.click("Slip it into Dill’s nest")
  }

  tab.click("Your eggs")
  expect tab.texts(css(".outcome")) == [
    "With Dill, oddness 289, in the nest",
    "With Dill, oddness 249, in the nest",
    "With Dill, oddness 209, in the nest",
    "With Dill, oddness 169, in the nest",
    "With Dill, oddness 129, taken",
  ]
}
