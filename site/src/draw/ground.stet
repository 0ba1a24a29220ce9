// The water and the shore, which lie under everything else.
import shading { Rgb, Vec2, abs, direction, exp, mix, noise, sin, smoothstep, srgb, vec2 }
import ../marsh/land
import ./shot { Shot }

const deep_water = srgb(0x0d3338)
const clear_water = srgb(0x1f6662)
const shallows = srgb(0x5f9478)
const sky = srgb(0x6fd0d6)
const foam = srgb(0xf0f2df)
const wet_sand = srgb(0x6b5b42)
const dry_sand = srgb(0xa8926c)

pub fn color_at(at: Vec2, shot: Shot) -> Rgb {
  inland = at.y - land.waterline(at.x)
  if inland > 2 { return sand(at, inland) }

  // Small waves run up the sand and draw back.
  wave = inland - sin(shot.time * 0.9 + at.x * 0.11) * 0.45
  froth = smoothstep(-0.55, 0, wave) * noise(at * 1.3 + vec2(shot.time * 0.2, 0))
  sea = water(at, -inland, shot.time).mix(foam, froth * 0.55)
  if inland < -3 { return sea }
  sand(at, inland).mix(sea, shot.coverage(wave) * mix(1, 0.55, smoothstep(-3, 0, inland)))
}

fn water(at: Vec2, offshore: F32, time: F32) -> Rgb {
  // Everything that's seen in the water or on it is bent by the same ripples.
  ripple = vec2(noise(at * 0.45 + time * 0.3), noise(at * 0.45 - time * 0.27 + 31)) - 0.5
  bent = at + ripple * 1.3

  banks = noise(bent * 0.045) * 0.65 + noise(bent * 0.17 + 9) * 0.35
  shallowness = exp(-max(offshore, 0) * 0.2)
  bed = deep_water.mix(clear_water, smoothstep(0.25, 0.8, banks)).mix(shallows, shallowness * 0.8)
  sunlit = bed * (1 + caustics(bent, time) * (0.2 + banks * banks * 0.8 + shallowness * 0.6))

  clouds = noise((at + ripple * 5) * vec2(0.022, 0.04) + vec2(time * 0.012, 7))
  sunlit.mix(sky, smoothstep(0.5, 0.95, clouds) * 0.09)
}

// The net of bright lines that ripples throw on the bottom.
fn caustics(at: Vec2, time: F32) -> F32 {
  turned = at.rotate(direction(0.9))
  (1 - abs(noise(at * 0.4 + time * 0.11) - noise(turned * 0.47 - time * 0.13))).powi(14)
}

fn sand(at: Vec2, inland: F32) -> Rgb {
  patches = noise(at * vec2(0.09, 0.2))
  dryness = smoothstep(0.4, 3.2, inland + patches - 0.5)
  ridges = sin(at.y * 4.2 + noise(at * 0.22) * 11) * 0.035
  grains = noise(at.rotate(direction(0.6)) * 7) * 0.16
  wet_sand.mix(dry_sand, dryness) * (0.8 + patches * 0.22 + ridges + grains)
}
