// Sentences that know which of their words are birds' names, so that a card can link to them.
import ../marsh/marsh { Marsh }
import ./names

pub data Word { text: Text, bird: Int? = none }
pub type Phrase = List<Word>

pub fn say(text: Str) -> Phrase { [Word { text }] }

pub fn warbler(id: Int) -> Phrase { [Word { text: names.warbler(id), bird: id }] }

pub fn cuckoo(id: Int) -> Phrase { [Word { text: names.cuckoo(id), bird: id }] }

pub fn bird(marsh: Marsh, id: Int) -> Phrase {
  if marsh.birds[id].is_cuckoo() { cuckoo(id) } else { warbler(id) }
}

pub fn plain(phrase: [Word]) -> Text { phrase.map(word => word.text).join("") }

// "A", "A and B", or "A, B and C".
pub fn series(items: [Phrase]) -> Phrase {
  var all = List<Word>()
  for k, item in items {
    if k > 0 {
      all += say(if k == items.size - 1 { " and " } else { ", " })
    }

    all += item
  }

  all
}

expect plain(series([warbler(0), warbler(1), cuckoo(0)])) == "Sorrel, Tansy and Circe"
