// What a bird can tell about an egg by looking at it. A Look says nothing about who laid the egg.

pub type Level = Int where 0 <= it <= 100

// `hue` runs from brick red through cream to blue, and `depth` from pale to rich. `ink` runs from
// rust to black, and `crown` is how far the marks crowd toward the blunt end.
pub data Look {
  hue: Level,
  depth: Level,
  ink: Level,
  speckles: Level,
  blotches: Level,
  scrawls: Level,
  crown: Level,
}

pub table Feature | label: Str {
  hue             | "Color"
  depth           | "Depth"
  ink             | "Ink"
  speckles        | "Speckles"
  blotches        | "Blotches"
  scrawls         | "Scrawls"
  crown           | "Crown"
}

// Builds a look one feature at a time. A value that's off the scale stops at its end.
pub fn Look.of(level: fn(Feature) -> Int) -> Look {
  Look {
    hue: level(:hue).clamp(0, 100),
    depth: level(:depth).clamp(0, 100),
    ink: level(:ink).clamp(0, 100),
    speckles: level(:speckles).clamp(0, 100),
    blotches: level(:blotches).clamp(0, 100),
    scrawls: level(:scrawls).clamp(0, 100),
    crown: level(:crown).clamp(0, 100),
  }
}

pub fn Look.level(self, feature: Feature) -> Level {
  match feature {
    :hue => @hue
    :depth => @depth
    :ink => @ink
    :speckles => @speckles
    :blotches => @blotches
    :scrawls => @scrawls
    :crown => @crown
  }
}

// How unlike two eggs are. Color counts for the most, since it shows from furthest away.
pub fn Look.difference(self, other: Look) -> Int {
  claim 0 <= result <= 1000
  claim (result == 0) == (self == other)

  4 * gap(@hue, other.hue)
    + gap(@depth, other.depth)
    + gap(@ink, other.ink)
    + gap(@speckles, other.speckles)
    + gap(@blotches, other.blotches)
    + gap(@scrawls, other.scrawls)
    + gap(@crown, other.crown)
}

fn gap(a: Level, b: Level) -> Level { max(a, b) - min(a, b) }

// The look of a clutch as a whole, or none if it has no eggs.
pub fn average(clutch: [Look]) -> Look? {
  claim (result is none) == clutch.is_empty()
  claim if result is some(whole) {
    every feature: Feature {
      whole.level(feature) == clutch.sum(look => Int(look.level(feature))) / clutch.size
    }
  }

  if clutch.is_empty() { return none }
  Look.of(feature => clutch.sum(look => Int(look.level(feature))) / clutch.size)
}
