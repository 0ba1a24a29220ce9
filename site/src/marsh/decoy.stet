// A paper cuckoo on a string. The warblers can't tell it from a real one.
import shading { Vec2, direction, saturate }
import ./flight { Posture }

const ribbon_length = 14
const ribbon_spacing: F32 = 0.9

// `ribbon` is the chain of places that its streamer passes through, from its tail back.
pub type Decoy { pub readonly posture: Posture, pub readonly ribbon: List<Vec2> }

pub fn Decoy.new(at: Vec2) -> Decoy {
  posture = Posture { at, angle: -1.2, lift: 1 }
  Decoy {
    posture,
    ribbon: List.filled_by(ribbon_length, k => posture.ahead(-5 - F32(k) * ribbon_spacing)),
  }
}

// It lags behind whoever is flying it, and turns the way that it's pulled.
pub fn Decoy.chase(edit self, goal: Vec2, seconds: F32) {
  pull = goal - @posture.at
  share = 1 - (-seconds * 7).exp()
  @posture.at += pull * share
  if pull.length() > 0.01 {
    @posture.angle =
      flight.turn(@posture.angle, flight.angle_of(pull), share * saturate(pull.length() / 3))
  }

  @ribbon[0] = @posture.ahead(-5)
  for k in 1..@ribbon.size {
    trailing = @ribbon[k] - @ribbon[k - 1] - direction(@posture.angle) * (seconds * 4)
    @ribbon[k] = @ribbon[k - 1] + trailing.normalize_or_zero() * ribbon_spacing
  }
}
