// Who came from which egg. Descent goes by who laid an egg, and never by the nest that it lay in.
import ./ledger { Egg, Ledger, NestId }

// A family is named by the id of its founder.
pub type Family = stranger(bird: Int) | painting(egg: Size)

// A bird's id is her position in the marsh's list of them. A cuckoo has no `nest`. `egg` is the id
// of the one that she hatched from, and is none for a stranger.
pub data Bird { nest: NestId?, first_year: Int, egg: Size?, family: Family }

pub fn family_of(id: Size, eggs: [Egg], birds: [Bird]) -> Family {
  mother = eggs[id].mother.bird() else return :painting(id)
  birds[mother].family
}

// Adds a bird who has just come to the marsh.
pub fn enter(edit birds: List<Bird>, nest: NestId?, egg: Size?, book: Ledger) {
  family = egg.map(id => family_of(id, book.eggs, birds)) else Family.stranger(birds.size)
  birds.push(Bird { nest, first_year: book.year, egg, family })
}
