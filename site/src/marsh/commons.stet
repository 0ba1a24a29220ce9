// What all the birds share: the eggs, the time of year, the news, and chance.
import random { Rng }
import shading { Vec2 }
import ../rules/ledger { Ledger, Mother, NestId, Seat }
import ../rules/look { Look }
import ../rules/mind { Mind }
import ../rules/pattern { Pattern }
import ./news { Event, News }
import ./season { Season }

// The birds think twenty times a second, whatever the screen's rate, so a seed always gives the
// same history.
pub const tick_seconds = 0.05

// The birds' calendar is in whole ticks, which proofs can follow.
const season_ends: List<Int> = Season.all.map(part => ticks_in(part.ends))
const ticks_per_year = ticks_in(season.year_seconds)
const hatching_starts = ticks_in(Season.sitting.ends)

fn ticks_in(seconds: F64) -> Int { (seconds / tick_seconds).round().to_int_clamped() }

// `ticks` counts from the start of the first year. `carried` has the id of any egg that each nest's
// host has in her beak.
pub data Commons {
  ledger: Ledger,
  rng: Rng,
  ticks: Size = 0,
  bird_count: Int = 0,
  news: List<News> = [],
  carried: [Size?; ledger.nest_count] = [none; ledger.nest_count],
}

// All that a host is told: the time, and the look of whatever is in each of her nest's seats.
pub data Glimpse { now: F64, season: Season, is_hatching: Bool, clutch: List<Look?> }
  where clutch.size == ledger.clutch_size

pub fn Commons.new(seed: Int) -> Commons { Commons { ledger: Ledger(), rng: random.new(seed) } }

pub fn Commons.now(self) -> F64 { F64(@ticks) * tick_seconds }

pub fn Commons.year(self) -> Int { @ticks / ticks_per_year + 1 }

pub fn Commons.season(self) -> Season {
  claim (result is :hatching | :fledging) == (@ticks_of_hatching() >= 0)

  Season.all.first_where(part => @ticks % ticks_per_year < season_ends[Int(part)]) else :fledging
}

// How long ago this year's hatching started, which is negative until it has.
pub spec fn Commons.ticks_of_hatching(self) -> Int { @ticks % ticks_per_year - hatching_starts }

// The ledger agrees with the calendar.
pub spec fn Commons.is_in_step(self) -> Bool {
  @ledger.year == @year() and @ledger.is_hatching == (@ticks_of_hatching() >= 0)
}

pub fn random_between(edit rng: Rng, low: F64, high: F64) -> F64 {
  low + (high - low) * rng.float()
}

pub fn Commons.between(edit self, low: F64, high: F64) -> F64 {
  random_between(edit @rng, low, high)
}

// A moment that's between these numbers of seconds from now.
pub fn Commons.later(edit self, soonest: F64, latest: F64) -> F64 {
  @now() + @between(soonest, latest)
}

pub fn Commons.next_bird_id(edit self) -> Int {
  @bird_count += 1
  @bird_count - 1
}

pub fn Commons.empty_seat(self, nest: NestId) -> Seat? {
  ledger.seats_in(nest).first_where(seat => @ledger.seats[seat] is none)
}

// What a bird sees when she looks into a nest.
pub fn Commons.looks_in(self, nest: NestId) -> List<Look> {
  claim result.size == @ledger.count_in(nest)
  claim every egg in @ledger.eggs {
    if egg.fate is none and ledger.nest_of(egg.seat) == nest { result.has(egg.pattern.look) }
  }

  claim every seen in result {
    any egg in @ledger.eggs {
      egg.fate is none and ledger.nest_of(egg.seat) == nest and egg.pattern.look == seen
    }
  }

  ledger.seats_in(nest).filter_map(seat => @ledger.look_at(seat))
}

pub fn Commons.glimpse(self, nest: NestId) -> Glimpse {
  clutch = ledger.seats_in(nest).map(seat => @ledger.look_at(seat))
  Glimpse { now: @now(), season: @season(), is_hatching: @ledger.is_hatching, clutch }
}

pub fn Commons.tick(edit self) {
  @ticks += 1
  now = @now()
  @news.retain(item => now - item.time < news.lasts)
}

pub fn Commons.report(edit self, nest: NestId, event: Event) {
  @news.push(News { event, nest, time: @now() })
}

pub fn Commons.lay(edit self, seat: Seat, mother: Mother, pattern: Pattern) {
  proved require @ledger.may_lay(seat, mother)

  @report(ledger.nest_of(seat), :laid(@ledger.eggs.size))
  @ledger.lay(seat, mother, pattern)
}

// Has a host judge the egg in a seat. If she rejects it, she takes it in her beak.
pub fn Commons.judge(edit self, seat: Seat, mind: Mind) {
  egg = @ledger.seats[seat] else return
  @ledger.judge(seat, mind)
  if @ledger.seats[seat] is not none { return }
  @report(ledger.nest_of(seat), :rejected(egg))
  @carried[ledger.nest_of(seat)] = egg
}

pub fn Commons.drop_carried(edit self, nest: NestId, at: Vec2) {
  egg = @carried[nest].take() else return
  @report(nest, :fell(egg, at, at))
}
