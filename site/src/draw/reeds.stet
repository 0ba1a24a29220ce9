// The reeds, which hold up each nest and close in around the colony.
import shading { Rgb, Vec2, direction, noise, srgb, vec2 }
import ../marsh/land
import ../rules/ledger
import ./dice { Dice }
import ./stroke { Stroke }

const shaded = srgb(0x1c3a1e)
const green = srgb(0x6f9f3e)
const yellow = srgb(0xc9c566)

pub fn grow() -> List<Stroke> {
  var dice = Dice(1), leaves = List<Stroke>()
  for _ in 0..1300 {
    at = vec2(dice.between(-70, 230), dice.between(-45, 71))
    if is_reed_bed(at) { add_clump(edit leaves, edit dice, at, 0.2, 9) }
  }

  for nest in 0..ledger.nest_count {
    add_clump(edit leaves, edit dice, land.nest_at(nest), 4.5, 44)
  }

  leaves.sorted_by(leaf => leaf.height)
}

// The colony has open water, and beyond its ragged edge there are beds of reeds and pools.
fn is_reed_bed(at: Vec2) -> Bool {
  beyond = max((at.x - 81).abs() - 76, 7 - at.y)
  beyond > 0 and noise(at * 0.05) > 0.2
}

// The leaves start on a circle of this radius. Higher ones are shorter and get more of the sun.
fn add_clump(edit leaves: List<Stroke>, edit dice: Dice, at: Vec2, radius: F32, count: Int) {
  for _ in 0..count {
    (outward, level) = (dice.direction(), dice.between(0, 1))
    from = at + outward * radius
    length = dice.between(6, 12.5) - level * 2.5
    leaves.push(Stroke {
      from,
      to: from + outward.rotate(direction(dice.between(-0.5, 1.1))) * length,
      width: dice.between(0.42, 0.72),
      root: shaded,
      tip: green.mix(yellow, dice.between(0, 1).powi(3)) * (0.45 + level * 0.75),
      bend: dice.between(-1.4, 0.6),
      point: 1,
      rib: 1,
      sway: 0.3 + level * 0.35,
      height: 0.7 + level * 1.6,
    })
  }
}
