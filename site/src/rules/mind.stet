// All that a host has to go on when she judges an egg. This module never sees an egg's mother.
import ./look { Level, Look }

// How much one sight of a cuckoo adds to her suspicion.
pub const fright = 25

// The oddest egg that a host will keep, when she has no suspicion at all.
pub const calm_tolerance = 190

// `memory` is the look of her first clutch, and is none until she has had one.
pub type Mind { pub readonly memory: Look? = none, pub readonly suspicion: Level = 0 }
  claim every method { old @memory is none or @memory == old @memory }

pub fn Mind.new() -> Mind { Mind {} }

// She learns whatever is in her first nest, even if some of it isn't hers, and never learns again.
pub fn Mind.learn(edit self, clutch: [Look]) {
  claim if old @memory is none { @memory == look.average(clutch) } else { @memory == old @memory }
  claim @suspicion == old @suspicion

  if @memory is none { @memory = look.average(clutch) }
}

pub fn Mind.see_cuckoo(edit self) {
  claim @tolerance() < old @tolerance() or old @suspicion == @suspicion == 100
  claim @memory == old @memory

  @suspicion = min(@suspicion + fright, 100)
}

pub fn Mind.calm_down(edit self) {
  claim @suspicion == max(old @suspicion - 1, 0)
  claim @memory == old @memory

  if @suspicion > 0 { @suspicion -= 1 }
}

// The largest difference from her memory that she'll put up with. At its least, it's smaller than
// the differences within some of her own clutches.
pub fn Mind.tolerance(self) -> Int { calm_tolerance - @suspicion * 16 / 10 }

// How far an egg is from what she remembers. Nothing is odd to a host who has learned nothing.
pub fn Mind.oddness(self, egg: Look) -> Int {
  memory = @memory else return 0
  memory.difference(egg)
}

pub fn Mind.accepts(self, egg: Look) -> Bool {
  claim if @memory is some(memory) { result == (memory.difference(egg) <= @tolerance()) }

  // However frightened she is, she keeps an egg that's just as she remembers.
  claim if @memory is none or @memory == egg { result }

  // However calm she is, she won't keep one from the other half of the color scale.
  claim if @memory is some(memory) and (memory.hue - egg.hue).abs() >= 50 { not result }

  @oddness(egg) <= @tolerance()
}

pub proof fn suspicion_never_saves_an_egg(calm: Mind, wary: Mind, egg: Look) {
  require calm.memory == wary.memory and calm.suspicion <= wary.suspicion
  claim if wary.accepts(egg) { calm.accepts(egg) }
}

pub proof fn a_closer_match_is_never_worse(mind: Mind, close: Look, far: Look) {
  require mind.memory is some(memory) and memory.difference(close) <= memory.difference(far)
  claim if mind.accepts(far) { mind.accepts(close) }
}
