// Where things are. The marsh is seen from above, with y running down toward the shore.
import shading { Vec2, noise, sin, vec2 }

// The part of the world that the first screen shows.
pub const size = vec2(160, 100)

// The y at which the water meets the shore.
pub fn waterline(x: F32) -> F32 {
  71.5 + sin(x * 0.055 + 1) * 0.9 + noise(vec2(x * 0.13, 3)) * 1.6
}
