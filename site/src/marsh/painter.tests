// The strokes that the tests of painting are made of.
import shading { Vec2, random, vec2 }
import ../rules/look { Look }
import ../rules/marks { Brush }
import ./painting { Painting, Touch }

pub fn stroke(edit work: Painting, brush: Brush, from: Vec2, to: Vec2) {
  var touch = Touch { brush, at: from }
  work.touch(touch)
  work.drag(edit touch, to)
}

// Level strokes, evenly spaced down a square in the middle of the shell.
pub fn hatch(edit work: Painting, brush: Brush, strokes: Int, side: F32) {
  for k in 0..strokes {
    y = (F32(k) / F32(strokes - 1) - 0.5) * side
    stroke(edit work, brush, vec2(-side / 2, y), vec2(side / 2, y))
  }
}

// A random place in a patch of the shell that's this many hundredths across.
pub fn place_in(patch: u8, seed: Int) -> Vec2 {
  (vec2(random(seed), random(seed + 1)) - 0.5) * (F32(patch) / 100)
}

pub fn scribble(edit work: Painting, brush: Brush, patch: u8, strokes: Int, seed: Int) {
  for k in 0..strokes {
    stroke(edit work, brush, place_in(patch, seed + k * 4), place_in(patch, seed + k * 4 + 2))
  }
}

pub fn scribbled(brush: Brush, patch: u8, strokes: Int, seed: Int) -> Painting {
  var work = Painting {}
  scribble(edit work, brush, patch, strokes, seed)
  work
}

pub type Strokes = Int where 1 <= it <= 80
pub data Coat { brush: Brush, patch: u8, strokes: Strokes, seed: u16 }
pub type Coats = List<Coat> where it.size <= 4

pub fn painted_with(coats: [Coat]) -> Painting {
  var work = Painting {}
  for coat in coats {
    scribble(edit work, coat.brush, coat.patch, coat.strokes, coat.seed)
  }

  work
}

pub fn oddness(work: Painting, model: Look) -> Int { work.pattern().look.difference(model) }
