// The colors that an egg's levels stand for.
import shading { Rgb, srgb }
import ../rules/look { Level }

const chalk = srgb(0xf4efe2)

const grounds: [Rgb; _] = [
  srgb(0xc9553a),
  srgb(0xe88a76),
  srgb(0xeab070),
  srgb(0xe6d284),
  srgb(0xaab65c),
  srgb(0x6cbc88),
  srgb(0x3fbfbc),
  srgb(0x4ba0de),
  srgb(0x8a96d6),
]

const inks: [Rgb; _] = [srgb(0xa8381a), srgb(0x5c2c1a), srgb(0x17122a)]

pub fn ground(hue: Level, depth: Level) -> Rgb {
  paleness = 1 - F32(depth) / 100
  along(grounds, hue).mix(chalk, paleness * (0.3 + paleness * 0.45))
}

pub fn ink(level: Level) -> Rgb { along(inks, level) }

fn along(stops: [Rgb], level: Level) -> Rgb {
  scaled = level * (stops.size - 1)
  below = min(scaled / 100, stops.size - 2)
  stops[below].mix(stops[below + 1], F32(scaled - below * 100) / 100)
}
