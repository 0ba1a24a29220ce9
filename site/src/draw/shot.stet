// What every shader needs to know about the frame that it's drawing.
import shading { saturate }

// `time` is in seconds, and runs on while the marsh is paused. `pixel` is the width of one of the
// screen's pixels, in the units that are being drawn.
pub data Shot { time: F32, pixel: F32 }

// How much of a pixel a shape covers, given the distance to its edge, which is negative inside.
pub fn Shot.coverage(self, distance: F32) -> F32 { saturate(0.5 - distance / @pixel) }
