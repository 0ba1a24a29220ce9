// The answer to "Whose egg is this?", in words.
import ../marsh/kin
import ../marsh/marsh { Marsh }
import ../marsh/warbler { Warbler }
import ../rules/ledger { Egg, Fate, Mother }
import ../rules/pattern { Pattern }
import ./words { Phrase, say }

// `host` is the warbler whose care the egg is in, if it's still in a nest. After that, `care` tells
// whose it was in.
pub data Story {
  pattern: Pattern,
  mother: Phrase,
  fate: Phrase,
  care: Phrase?,
  host: Warbler?,
  model: Model?,
}

// An egg to compare it with.
pub data Model { pattern: Pattern, label: Phrase }

pub fn Story.of(marsh: Marsh, id: Size) -> Story {
  egg = marsh.commons.ledger.eggs[id]
  (pattern, mother) = (egg.pattern, mother_of(egg))
  if egg.fate is some(fate) {
    return Story {
      pattern,
      mother,
      fate: say("Laid in year {egg.year}. {ending(fate)}"),
      care: care_of(marsh, id),
      host: none,
      model: signature_beside(marsh, id),
    }
  }

  host = marsh.warblers[ledger.nest_of(egg.seat)]
  is_own = egg.mother == :warbler(host.id)
  place = if is_own { say("her own") } else { words.warbler(host.id) + say("’s") }
  fate = say("It lies in ") + place + say(" nest.")
  Story { pattern, mother, fate, care: none, host, model: memory_of(host) }
}

fn mother_of(egg: Egg) -> Phrase {
  match egg.mother {
    :warbler(id) => words.warbler(id) + say(" the warbler’s")
    :cuckoo(id) => words.cuckoo(id) + say(" the cuckoo’s")
    :viewer => say("Yours")
  }
}

fn care_of(marsh: Marsh, id: Size) -> Phrase {
  rest = kin.oddness_of(marsh, id).map(oddness => ", and its oddness to her was {oddness}.")
  say("Its host was ") + words.warbler(kin.host_of(marsh, id)) + say(rest else ".")
}

table ending(fate: Fate) -> Str {
  :hatched    => "It hatched."
  :thrown_out => "Its host threw it out."
  :eaten      => "A cuckoo ate it, to make room for her own."
  :pushed_out => "A cuckoo’s chick pushed it out."
  :taken      => "You took it, to make room for a painted egg."
}

// A memory has no marks of its own, so this is an egg that looks as she remembers.
pub fn memory_of(host: Warbler) -> Model? {
  Model {
    pattern: Pattern.laid(try host.mind.memory, host.id),
    label: say("What ") + words.warbler(host.id) + say(" remembers"),
  }
}

// The signature of the nest where an egg ended up, once that year's row is on the shore.
fn signature_beside(marsh: Marsh, id: Size) -> Model? {
  egg = marsh.commons.ledger.eggs[id]
  row = try marsh.shore.get(egg.year - 1)
  signature = try row.exhibits.first_where(
    shown => not shown.is_forgery and shown.nest == ledger.nest_of(egg.seat)
  )
  if signature.egg == id { return none }
  Model {
    pattern: marsh.commons.ledger.eggs[signature.egg].pattern,
    label: say("Its host’s signature"),
  }
}

// `mother` laid the egg that she came from.
pub fn background(host: Warbler, mother: Mother?, year: Int) -> Phrase {
  birth = match mother {
    none => say("a stranger to the marsh")
    some(:warbler(id)) => say("daughter of ") + words.warbler(id)
    some(:cuckoo(id)) => say("daughter of ") + words.cuckoo(id)
    some(:viewer) => say("hatched from your painted egg")
  }

  ordinal = ["first", "second", "third"][year - host.first_year]
  words.warbler(host.id) + say(", ") + birth + say(", in her {ordinal} year")
}
