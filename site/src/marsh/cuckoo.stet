// A cuckoo, who looks into a few nests, and then gambles an egg on the best of them. If none is
// good enough, she looks further.
import math { tau }
import shading { Vec2, direction, vec2 }
import ../rules/ledger { NestId }
import ../rules/look { Look }
import ../rules/mind
import ../rules/pattern { Pattern }
import ./commons { Commons }
import ./flight { Flight, Posture }
import ./heredity
import ./land
import ./warbler { Warbler }

const speed = 30.0
const looks_per_gamble = 3
pub const eggs_per_year = 3

pub type Errand = waiting | surveying(NestId) | sneaking(NestId) | laying(NestId) | gone

// What she last saw in a nest: the average of its eggs, which is none if it was empty, and how hard
// its host scolded her. She only uses a nest once.
data Visit { clutch: Look?, suspicion: Int, is_used: Bool = false }

// `next_egg` is the one that she's about to lay. `birthplace` is the nest that raised her, if she
// comes from this marsh.
pub type Cuckoo {
  pub readonly id: Int,
  pub readonly genes: Look,
  pub readonly next_egg: Pattern,
  pub readonly flight: Flight,
  pub readonly errand: Errand = :waiting,
  birthplace: NestId?,
  visits: Map<NestId, Visit> = Map(),
  looks_left: Int = looks_per_gamble + 1,
  eggs_left: Int = eggs_per_year,
  busy_until: F64,
}
  claim if @errand is :sneaking(nest) { @has_hope(@next_egg.look, nest) }

pub spec fn Cuckoo.last_saw(self, nest: NestId) -> Look? { @visits.get(nest)?.clutch }

// She has seen a clutch in this nest, and the egg is within a calm host's limit of it.
pub spec fn Cuckoo.has_hope(self, egg: Look, nest: NestId) -> Bool {
  @last_saw(nest) is some(clutch) and egg.difference(clutch) <= 190
}

pub fn Cuckoo.new(genes: Look, birthplace: NestId?, edit commons: Commons) -> Cuckoo {
  claim every nest: NestId { result.last_saw(nest) is none }

  Cuckoo {
    id: commons.next_bird_id(),
    genes,
    next_egg: heredity.egg(genes, edit commons.rng),
    flight: Flight.still(out_of_sight(F32(commons.between(0, 1)) * land.size.x)),
    birthplace,
    busy_until: commons.later(7, 12),
  }
}

fn out_of_sight(x: F32) -> Posture {
  Posture { at: vec2(x, land.out_of_sight), angle: tau / 4, lift: 1 }
}

// Where the warblers can see her. They take no notice of one that's only passing over.
pub fn Cuckoo.threat(self, now: F64) -> Vec2? {
  if @errand is :waiting | :gone or now < @flight.ends { return none }
  @flight.to.at
}

pub fn Cuckoo.step(edit self, edit commons: Commons, hosts: [Warbler]) {
  proved require commons.is_in_step()
  claim ledger.keeps_history(old commons.ledger.eggs, commons.ledger.eggs)
  claim ledger.ends_only_as(:eaten, old commons.ledger.eggs, commons.ledger.eggs)
  claim every id in old commons.ledger.eggs.size..commons.ledger.eggs.size {
    commons.ledger.eggs[id].mother == :cuckoo(@id)
  }

  // She makes no hopeless bet.
  claim every id in old commons.ledger.eggs.size..commons.ledger.eggs.size {
    egg = commons.ledger.eggs[id]
    (old self).has_hope(egg.pattern.look, ledger.nest_of(egg.seat))
  }

  // All that she knows of a clutch is how it looked as she finished looking into its nest.
  claim every nest: NestId {
    is_looking = old @errand == :surveying(nest) and not (commons.now() < old @busy_until)
    @last_saw(nest)
      == (if is_looking {
        look.average((old commons).looks_in(nest))
      } else {
        (old self).last_saw(nest)
      })
  }

  if commons.now() < @busy_until { return }
  match @errand {
    :waiting | :laying(_) => @move_on(edit commons)
    :surveying(nest) => {
      clutch = look.average(commons.looks_in(nest))
      @visits[nest] = Visit { clutch, suspicion: hosts[nest].mind.suspicion }
      @looks_left -= 1
      @move_on(edit commons)
    }
    :sneaking(nest) => @lay(edit commons, nest)
    :gone => {}
  }
}

// She wants a clutch that looks like her egg, with a host who isn't already scolding. It's no bet
// at all if even a calm host would throw the egg out.
fn Visit.risk(self, egg: Look) -> Int? {
  difference = egg.difference(try @clutch)
  if @is_used or difference > mind.calm_tolerance { return none }
  difference + @suspicion
}

fn Cuckoo.best_bet(self) -> NestId? {
  claim if result is some(nest) { @has_hope(@next_egg.look, nest) }

  // She doesn't give up on a nest that has some hope in it.
  claim if result is none {
    every nest, visit in @visits { visit.is_used or not @has_hope(@next_egg.look, nest) }
  }

  bets =
    @visits.keys().filter_map(nest => @visits[nest].risk(@next_egg.look).map(risk => (nest, risk)))
  bets.min_by(bet => bet.1)?.0
}

fn Cuckoo.move_on(edit self, edit commons: Commons) {
  if @eggs_left == 0 or commons.season() is not :laying | :prowling {
    @leave(commons)
  } else if @looks_left <= 0 and @best_bet() is some(nest) {
    @approach(commons, :sneaking(nest), nest, 9.5, 0, 0.7)
  } else if @next_to_survey(edit commons) is some(nest) {
    @approach(commons, :surveying(nest), nest, 12, 1, 1.2)
  } else {
    @leave(commons)
  }
}

// She tries the nest that raised her first. After that she goes by what she can make out from the
// air, which is only a clutch's color.
fn Cuckoo.next_to_survey(self, edit commons: Commons) -> NestId? {
  if @visits.is_empty() and @birthplace is some(nest) { return nest }
  var choices = List<(NestId, F64)>()
  for nest in 0..ledger.nest_count {
    if @visits.has(nest) { continue }
    clutch = look.average(commons.looks_in(nest)) else continue
    distance = F64((land.nest_at(nest) - @flight.to.at).length())
    choices.push(
      (nest, distance * 0.5 + F64((clutch.hue - @genes.hue).abs()) + commons.between(0, 25))
    )
  }

  choices.min_by(choice => choice.1)?.0
}

// She comes to the side of the nest that's away from the host's perch, and stays for `seconds`.
fn Cuckoo.approach(
  edit self,
  commons: Commons,
  errand: Errand,
  nest: NestId,
  distance: F32,
  lift: F32,
  seconds: F64,
) {
  proved require errand is not :sneaking(_)
    or (errand == :sneaking(nest) and @has_hope(@next_egg.look, nest))

  side = direction(F32(@id % 3 - 1) * 0.7)
  center = land.nest_at(nest)
  @flight.head_for(Posture.facing(center + side * distance, center, lift), speed, commons.now())
  (@errand, @busy_until) = (errand, @flight.ends + seconds)
}

// If the nest is full, she eats an egg to make room.
fn Cuckoo.lay(edit self, edit commons: Commons, nest: NestId) {
  proved require commons.is_in_step()

  if commons.season() != :prowling { return @leave(commons) }
  seat = commons.empty_seat(nest) else ledger.seats_in(nest)[commons.rng.below(ledger.clutch_size)]
  if commons.ledger.seats[seat] is some(egg) {
    commons.report(nest, :eaten(egg, @flight.to.ahead(4.5)))
  }

  commons.lay(seat, :cuckoo(@id), @next_egg)
  @next_egg = heredity.egg(@genes, edit commons.rng)
  if edit @visits.get(nest) is some(visit) { visit.is_used = true }
  (@eggs_left, @looks_left) = (@eggs_left - 1, looks_per_gamble)
  (@errand, @busy_until) = (:laying(nest), commons.now() + 1.1)
}

fn Cuckoo.leave(edit self, commons: Commons) {
  @flight.head_for(
    Posture { ..out_of_sight(@flight.to.at.x), angle: -tau / 4 },
    speed,
    commons.now(),
  )
  @errand = :gone
}
