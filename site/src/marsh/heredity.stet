// How the look of an egg passes from a mother to her eggs, and from them to her daughters.
import random { Rng }
import ../rules/look { Look }
import ../rules/pattern { Pattern }

// The genes of a warbler from outside the marsh. Cuckoos soon learn a common pattern, so the one
// who settles is the most unusual of a few, and that keeps the marsh colorful.
pub fn stranger(residents: [Look], edit rng: Rng) -> Look {
  hopefuls = List.filled_by(3, _ => any_genes(edit rng))
  hopefuls.max_by(genes => residents.map(other => other.difference(genes)).min() else 0)
    else panic("there are three")
}

// A kind of mark is left out now and then, so that some clutches are nearly plain, and some are all
// scrawls.
fn any_genes(edit rng: Rng) -> Look {
  Look.of(feature => match feature {
    :hue | :ink => rng.between(0, 100)
    :depth => rng.between(15, 100)
    :crown => rng.between(25, 95)
    :speckles | :blotches | :scrawls => rng.between(-45, 100)
  })
}

// A mother's eggs are never quite alike, and one in ten stands out from the rest. That's the one
// that she may throw away when she's frightened.
pub fn egg(genes: Look, edit rng: Rng) -> Pattern {
  reach = if rng.chance(0.1) { 16 } else { 8 }
  Pattern.laid(vary(genes, reach, edit rng), rng.below(1_000_000_000))
}

// The genes of a cuckoo from outside the marsh. She has come because some of its eggs are a little
// like hers.
pub fn rough_copy(model: Look, edit rng: Rng) -> Look { vary(model, 24, edit rng) }

// A year here stands for many real ones, so the daughter who comes back is the fittest of several.
const rivals = 5

fn daughters(shell: Look, edit rng: Rng) -> List<Look> {
  List.filled_by(rivals, _ => vary(shell, 16, edit rng))
}

// If her mother's nest had a forgery in it, the daughter whose eggs are least like that does best.
pub fn host_daughter(shell: Look, forgery: Look?, edit rng: Rng) -> Look {
  daughters(shell, edit rng).max_by(genes => forgery?.difference(genes) else 0)
    else panic("she has daughters")
}

// A cuckoo's daughters start halfway from the egg that they came from to their foster mother's, and
// the one whose eggs are most like hers does best.
pub fn cuckoo_daughter(shell: Look, foster: Look, edit rng: Rng) -> Look {
  halfway =
    Look.of(feature => shell.level(feature) + (foster.level(feature) - shell.level(feature)) / 2)
  daughters(halfway, edit rng).min_by(genes => foster.difference(genes))
    else panic("she has daughters")
}

fn vary(genes: Look, reach: Int, edit rng: Rng) -> Look {
  Look.of(feature => {
    most = if feature == :hue { reach / 2 } else { reach }
    genes.level(feature) + rng.between(-most, most)
  })
}
