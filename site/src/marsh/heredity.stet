// How the look of an egg passes from a mother to her eggs.
import random { Rng }
import ../rules/look { Look }
import ../rules/pattern { Pattern }

// The genes of a bird from outside the marsh. She leaves out a kind of mark now and then, so that
// some clutches are nearly plain, and some are all scrawls.
pub fn stranger(edit rng: Rng) -> Look {
  Look.of(feature => match feature {
    :hue | :ink => rng.between(0, 100)
    :depth => rng.between(15, 100)
    :crown => rng.between(25, 95)
    :speckles | :blotches | :scrawls => rng.between(-45, 100)
  })
}

// A mother's eggs are never quite alike, and one in ten stands out from the rest. That's the one
// that she may throw away when she's frightened.
pub fn egg(genes: Look, edit rng: Rng) -> Pattern {
  reach = if rng.chance(0.1) { 16 } else { 8 }
  Pattern.laid(vary(genes, reach, edit rng), rng.below(1_000_000_000))
}

// The genes of a cuckoo from outside the marsh. She has come because some of its eggs are a little
// like hers.
pub fn rough_copy(model: Look, edit rng: Rng) -> Look { vary(model, 28, edit rng) }

fn vary(genes: Look, reach: Int, edit rng: Rng) -> Look {
  Look.of(feature => {
    most = if feature == :hue { reach / 2 } else { reach }
    genes.level(feature) + rng.between(-most, most)
  })
}
