// The parts of a year, which lasts about a minute.

// `ends` is in seconds from the start of the year.
pub table Season | label: Str               | ends: F64 {
  laying         | "The warblers lay"       | 10
  prowling       | "The cuckoos search"     | 41
  sitting        | "The warblers sit tight" | 47
  hatching       | "The eggs hatch"         | 55
  fledging       | "The young fly"          | 62
}

pub const year_seconds = Season.fledging.ends

pub fn year(now: F64) -> Int { (now / year_seconds).floor().to_int_clamped() + 1 }

pub fn year_start(now: F64) -> F64 { F64(year(now) - 1) * year_seconds }

// Seconds since the start of the year.
pub fn clock(now: F64) -> F64 { now - year_start(now) }
