// An egg's whole appearance. A Pattern has no method that changes it.
import ./look { Level, Look }
import ./marks { Mark }
import ./pigment

// The shore keeps eggs for ever, so a laid one stores only what it takes to make its marks again.
type Markings = laid(genes: Look, seed: Int) | painted(List<Mark>)

// `look` is measured from the same marks that are drawn.
pub type Pattern { pub readonly look: Look, markings: Markings }

pub fn Pattern.laid(genes: Look, seed: Int) -> Pattern {
  claim result.look == marks.measure(genes.hue, genes.depth, result.marks())

  look = marks.measure(genes.hue, genes.depth, pigment.lay_down(genes, seed))
  Pattern { look, markings: :laid(genes, seed) }
}

pub fn Pattern.painted(hue: Level, depth: Level, strokes: [Mark]) -> Pattern {
  claim result.look == marks.measure(hue, depth, result.marks())

  Pattern { look: marks.measure(hue, depth, strokes), markings: :painted(strokes) }
}

pub fn Pattern.marks(self) -> List<Mark> {
  match @markings {
    :laid(genes, seed) => pigment.lay_down(genes, seed)
    :painted(strokes) => strokes
  }
}
