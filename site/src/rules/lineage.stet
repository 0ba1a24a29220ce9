// Who came from which egg. Descent goes by who laid an egg, and never by the nest that it lay in.
import ./ledger { Egg, Fate, Ledger, NestId }

// A family is named by the id of its founder.
pub type Family = stranger(bird: Int) | painting(egg: Size)

// A bird's id is her position in the marsh's list of them. A cuckoo has no `nest`. `egg` is the id
// of the one that she hatched from, and is none for a stranger.
pub data Bird { nest: NestId?, first_year: Int, egg: Size?, family: Family }

pub fn Bird.is_cuckoo(self) -> Bool { @nest is none }

pub fn family_of(id: Size, eggs: [Egg], birds: [Bird]) -> Family {
  mother = eggs[id].mother.bird() else return :painting(id)
  birds[mother].family
}

// Every bird is a stranger, who founds a family, or came from an egg that hatched in an earlier
// year, and is of its family. No egg gave two birds.
pub spec fn is_sound(birds: [Bird], eggs: [Egg]) -> Bool {
  (every egg in eggs {
    if egg.mother.bird() is some(id) { 0 <= id < birds.size }
  })
    and every id, bird in birds {
      if bird.egg is some(egg) {
        egg < eggs.size
          and eggs[egg].fate == Fate.hatched
          and eggs[egg].year < bird.first_year
          and bird.family == family_of(egg, eggs, birds)
          and every earlier in 0..id { birds[earlier].egg != egg }
      } else {
        bird.family == :stranger(id)
      }
    }
}

// Adds a bird who has just come to the marsh.
pub fn enter(edit birds: List<Bird>, nest: NestId?, egg: Size?, book: Ledger) {
  family = egg.map(id => family_of(id, book.eggs, birds)) else Family.stranger(birds.size)
  birds.push(Bird { nest, first_year: book.year, egg, family })
}
