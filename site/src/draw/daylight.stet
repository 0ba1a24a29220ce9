// Each year is lit like one day. It dawns as the warblers lay, and the young fly off at dusk.
import gpu
import graphics { RenderPass }
import shading {
  Quad, Rgb, Vec2, direction, exp, random, rgb, saturate, sin, smoothstep, vec2, white,
}
import ../marsh/season { Season }

const moonlight = rgb(0.2, 0.28, 0.55)
const dawn = rgb(0.95, 0.7, 0.68)
const sunset = rgb(1, 0.72, 0.46)
const firefly_glow = rgb(0.9, 1, 0.25)

// How far the year is past one time and toward another, from 0 to 1.
fn past(now: F64, from: F64, to: F64) -> F32 {
  smoothstep(F32(from), F32(to), F32(season.clock(now)))
}

// From 0 by day to 1 at the turn of the year.
pub fn night(now: F64) -> F32 {
  max(past(now, Season.hatching.ends + 0.5, season.year_seconds - 1.5), 1 - past(now, 0.5, 4))
}

// The whole picture is multiplied by this.
pub fn tint(now: F64) -> Rgb {
  morning = dawn.mix(white, past(now, 3, Season.laying.ends - 1))
  morning
    .mix(sunset, past(now, Season.sitting.ends, Season.hatching.ends + 1))
    .mix(moonlight, night(now))
}

pub fn draw(edit pass: RenderPass, now: F64, time: F32) {
  (light, darkness) = (tint(now), night(now))
  pass.fill_with_alpha(:multiply, _ => light.opaque())
  pass.draw_quads(
    gpu.Buffer.of(if darkness > 0 { fireflies(time) } else { [] }),
    :add,
    fly => Quad.square(fly.at, 2.4),
    (pixel, fly) => {
      distance = (pixel.position_2d() - fly.at).length()
      halo = exp(-distance * distance * 14) * 2 + smoothstep(2.4, 0, distance).powi(3) * 0.25
      (firefly_glow * halo).with_alpha(fly.brightness * darkness)
    },
  )
}

pub data Firefly { at: Vec2, brightness: F32 }

pub fn fireflies(time: F32) -> List<Firefly> {
  List.filled_by(150, k => {
    (home, phase) = (vec2(random(k) * 220 - 30, random(k + 500) * 86 - 12), random(k + 900) * 60)
    wander = direction(time * 0.35 + phase) * 4 + direction(phase * 3 - time * 0.8) * 1.5
    Firefly { at: home + wander, brightness: saturate(sin(time * 1.7 + phase) * 1.2 + 0.4) }
  })
}
