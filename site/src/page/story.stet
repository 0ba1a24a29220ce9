// The answer to "Whose egg is this?", in words.
import ../marsh/marsh { Marsh }
import ../marsh/warbler { Warbler }
import ../rules/ledger { Egg, Fate, Mother }
import ../rules/pattern { Pattern }
import ./names

// `host` is the warbler whose care the egg is in, if it's still in a nest.
pub data Story { pattern: Pattern, mother: Text, fate: Text, host: Warbler?, model: Model? }

// An egg to compare it with.
pub data Model { pattern: Pattern, label: Text }

pub fn Story.of(marsh: Marsh, id: Size) -> Story {
  egg = marsh.commons.ledger.eggs[id]
  (pattern, mother) = (egg.pattern, mother_of(egg))
  if egg.fate is some(fate) {
    return Story {
      pattern,
      mother,
      fate: "Laid in year {egg.year}. {ending(fate)}",
      host: none,
      model: signature_beside(marsh, id),
    }
  }

  host = marsh.warblers[ledger.nest_of(egg.seat)]
  place = if egg.mother == :warbler(host.id) { "her own" } else { "{names.warbler(host.id)}’s" }
  Story { pattern, mother, fate: "It lies in {place} nest.", host, model: memory_of(host) }
}

fn mother_of(egg: Egg) -> Text {
  match egg.mother {
    :warbler(id) => "{names.warbler(id)} the warbler’s"
    :cuckoo(id) => "{names.cuckoo(id)} the cuckoo’s"
    :viewer => "Yours"
  }
}

table ending(fate: Fate) -> Str {
  :hatched    => "It hatched."
  :thrown_out => "Its host threw it out."
  :eaten      => "A cuckoo ate it, to make room for her own."
  :pushed_out => "A cuckoo’s chick pushed it out."
  :taken      => "You took it, to make room for a painted egg."
}

// A memory has no marks of its own, so this is an egg that looks as she remembers.
pub fn memory_of(host: Warbler) -> Model? {
  Model {
    pattern: Pattern.laid(try host.mind.memory, host.id),
    label: "What {names.warbler(host.id)} remembers",
  }
}

// The signature of the nest where an egg ended up, once that year's row is on the shore.
fn signature_beside(marsh: Marsh, id: Size) -> Model? {
  egg = marsh.commons.ledger.eggs[id]
  row = try marsh.shore.get(egg.year - 1)
  signature = try row.exhibits.first_where(
    shown => not shown.is_forgery and shown.nest == ledger.nest_of(egg.seat)
  )
  if signature.egg == id { return none }
  Model { pattern: marsh.commons.ledger.eggs[signature.egg].pattern, label: "Its host’s signature" }
}

// `mother` laid the egg that she came from.
pub fn background(host: Warbler, mother: Mother?, year: Int) -> Text {
  birth = match mother {
    none => "a stranger to the marsh"
    some(:warbler(id)) => "daughter of {names.warbler(id)}"
    some(:cuckoo(id)) => "daughter of {names.cuckoo(id)}"
    some(:viewer) => "hatched from your painted egg"
  }

  ordinal = ["first", "second", "third"][year - host.first_year]
  "{names.warbler(host.id)}, {birth}, in her {ordinal} year"
}
