// Random numbers for scenery, which is the same on every visit.
import math { tau }
import random { Rng }
import shading { Vec2, direction, mix }

pub type Dice { rng: Rng }

pub fn Dice.new(seed: Int) -> Dice { Dice { rng: random.new(seed) } }

pub fn Dice.between(edit self, low: F32, high: F32) -> F32 { mix(low, high, F32(@rng.float())) }

pub fn Dice.direction(edit self) -> Vec2 { direction(@between(0, tau)) }
