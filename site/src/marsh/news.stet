// Things that have just happened, which the picture shows for a few seconds.
import shading { Vec2 }
import ../rules/ledger { NestId }

// An `egg` is an id in the ledger. `fell` is for one that's dropped or pushed into the water.
pub type Event =
  | laid(egg: Size)
  | rejected(egg: Size)
  | moved(egg: Size, from: Vec2)
  | eaten(egg: Size, beak: Vec2)
  | fell(egg: Size, from: Vec2, to: Vec2)
  | alarmed

pub data News { event: Event, nest: NestId, time: F64 }

pub const lasts = 6.0

pub fn News.age(self, now: F64) -> F32 { F32(now - @time) }
