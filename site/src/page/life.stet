// A bird's life so far, and a family's, in words.
import ../marsh/kin
import ../marsh/marsh { Marsh }
import ../rules/ledger { Fate }
import ../rules/lineage { Family }
import ./words { Phrase, say }

// `shell` is the id of the egg that she hatched from.
pub data Life {
  title: Text,
  years: Text,
  shell: Size?,
  origin: Phrase,
  eggs: Text,
  daughters: Phrase,
}

pub fn Life.of(marsh: Marsh, id: Int) -> Life {
  bird = marsh.birds[id]
  kind = if bird.is_cuckoo() { "cuckoo" } else { "warbler" }
  Life {
    title: "{words.plain(words.bird(marsh, id))} the {kind}",
    years: years(marsh, id),
    shell: bird.egg,
    origin: bird.egg.map(egg => birth(marsh, egg)) else say("She came as a stranger."),
    eggs: tally(kin.eggs_of(marsh, id).map(egg => marsh.commons.ledger.eggs[egg].fate)),
    daughters: daughters(kin.daughters_of(marsh, id).map(other => words.bird(marsh, other))),
  }
}

pub fn years(marsh: Marsh, id: Int) -> Text {
  (first, last) = (marsh.birds[id].first_year, kin.latest_year(marsh, id))
  span = if first == last { "Year {first}" } else { "Years {first} to {last}" }
  if kin.is_here(marsh, id) { "{span}, and still here" } else { span }
}

fn birth(marsh: Marsh, id: Size) -> Phrase {
  egg = marsh.commons.ledger.eggs[id]
  maker = egg.mother.bird().map(mother => words.bird(marsh, mother) + say(" laid"))
    else say("you painted")
  say("She hatched from this egg, which ")
    + maker
    + say(" in year {egg.year}. ")
    + words.warbler(kin.host_of(marsh, id))
    + say(" raised her.")
}

fn tally(fates: [Fate?]) -> Text {
  if fates.is_empty() { return "She has laid no eggs." }
  var counts = List<Phrase>()
  for outcome in Fate.all.map(fate => some(fate)) + [none] {
    count = fates.count(fate => fate == outcome)
    if count > 0 { counts.push(say("{count} {became(outcome, count == 1)}")) }
  }

  "Of her {fates.size.with_noun("egg", "eggs")}, {words.plain(words.series(counts))}."
}

fn became(fate: Fate?, is_one: Bool) -> Text {
  match fate {
    none => if is_one { "is still unhatched" } else { "are still unhatched" }
    some(:hatched) => "hatched"
    some(ending) => "{if is_one { "was" } else { "were" }} {label(ending)}"
  }
}

pub table label(fate: Fate) -> Str {
  :hatched    => "hatched"
  :thrown_out => "thrown out"
  :eaten      => "eaten"
  :pushed_out => "pushed out"
  :taken      => "taken"
}

fn daughters(names: [Phrase]) -> Phrase {
  if names.is_empty() { return say("No daughter of hers has come back.") }
  say(if names.size == 1 { "Her one daughter is " } else { "Her daughters are " })
    + words.series(names)
    + say(".")
}

pub fn prospects(marsh: Marsh, family: Family) -> Text {
  if kin.has_died_out(marsh, family) { return "This family has died out." }
  if kin.members(marsh, family).any(id => kin.is_here(marsh, id)) { return "This family lives on." }
  "It has no bird in the marsh, but an egg or a chick may yet become one."
}
