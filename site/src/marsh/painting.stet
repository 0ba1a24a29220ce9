// An egg that the viewer is painting. Places are on the shell, as in rules/marks.stet.
import math { tau }
import shading { Vec2, direction, mix, random, vec2 }
import ../rules/look { Feature, Level, Look }
import ../rules/marks { Brush, Mark, Spot }
import ../rules/pattern { Pattern }

// This is several times what it takes to reach the top of every scale.
pub const most_marks = 1200

pub data Painting { hue: Level = 37, depth: Level = 35, ink: Level = 40, marks: List<Mark> = [] }

// Like a bird, the viewer has one ink for the whole egg, so changing it changes every mark.
pub fn Painting.pattern(self) -> Pattern {
  Pattern.painted(@hue, @depth, @marks.map(mark => Mark { ..mark, ink: @ink }))
}

// A brush that's touching the shell. `at` is where it last left a mark.
pub data Touch { brush: Brush, at: Vec2 }

// How far each brush travels between marks.
table spacing(brush: Brush) -> F32 {
  :speckle => 0.09
  :blotch  => 0.3
  :scrawl  => 0.04
}

pub fn Painting.touch(edit self, touch: Touch) { @dab(touch, touch.at) }

// The marks are evenly spaced, however fast the hand moves.
pub fn Painting.drag(edit self, edit touch: Touch, to: Vec2) {
  while (to - touch.at).length() >= spacing(touch.brush) {
    next = touch.at + (to - touch.at).normalize_or_zero() * spacing(touch.brush)
    @dab(touch, next)
    touch.at = next
  }
}

fn Painting.dab(edit self, touch: Touch, to: Vec2) {
  match touch.brush {
    :speckle => for k in 0..3 {
      at = to + direction(@roll(k) * tau) * (@roll(k + 3).sqrt() * 0.3)
      @add(touch, at, at, mix(14, 34, @roll(k + 6).powi(2)))
    }
    :blotch => @add(touch, to, to, mix(85, 170, @roll(0)))
    :scrawl => if to != touch.at { @add(touch, touch.at, to, 16) }
  }
}

// A host counts every mark on an egg, so one that wouldn't show is left off, or rubbed out.
fn Painting.add(edit self, touch: Touch, from: Vec2, to: Vec2, radius: F32) {
  size = u8(radius.to_int_clamped(1, 255))
  mark = Mark { brush: touch.brush, from: Spot.of(from), to: Spot.of(to), radius: size, ink: @ink }
  if not @takes(mark) { return }
  @marks.retain(earlier => not gives_way(earlier, mark))
  @marks.push(mark)
}

fn Painting.takes(self, mark: Mark) -> Bool {
  if @marks.size >= most_marks { return false }
  if not marks.is_on_shell(mark.from.vector()) or not marks.is_on_shell(mark.to.vector()) {
    return false
  }

  (middle, reach) = (mark.middle(), max(F32(mark.radius) / 1000, least_patch))
  near = @marks.filter(other => other.comes_within(reach, middle))
  if near.any(other => other.brush == mark.brush and other.covers(middle)) { return false }
  if near.any(other => gives_way(mark, other)) { return false }

  // A line stops at a blotch and at another line, and speckles are never dense enough to hide it.
  mark.brush == :scrawl or not is_dark(middle, reach, near)
}

table boldness(brush: Brush) -> Int {
  :speckle => 0
  :scrawl  => 1
  :blotch  => 2
}

// A mark's middle needs this much room round it, since nothing can be seen in a narrower gap.
const sliver: F32 = 0.006

// Where one brush's mark covers the middle of another's, the finer of the two goes, whichever was
// painted first.
fn gives_way(mark: Mark, other: Mark) -> Bool {
  boldness(mark.brush) < boldness(other.brush)
    and (other.comes_within(sliver, mark.middle()) or mark.covers(other.middle()))
}

// Even the smallest speckle is lost if there's too much ink within this distance of it.
const least_patch: F32 = 0.1

// Places that are evenly spread over a circle of radius 1.
const probes = List.filled_by(30, k => direction(F32(k) * 2.4) * ((F32(k) + 0.5) / 30).sqrt())

// Whether less than a quarter of a circle is bare shell.
fn is_dark(middle: Vec2, radius: F32, ink: [Mark]) -> Bool {
  bare = probes
    .map(probe => middle + probe * radius)
    .count(at => marks.is_on_shell(at) and not ink.any(mark => mark.covers(at)))
  bare * 4 < probes.size
}

fn Painting.roll(self, k: Int) -> F32 { random(@marks.size * 9 + k) }

// What the brushes can still do: which of them have room, and whether any has at each end.
pub data Room {
  brushes: List<Brush> = Brush.all,
  is_top_open: Bool = true,
  is_point_open: Bool = true,
  is_bare: Bool = false,
}

// Places all over the shell, an eighth of a half length apart.
const places =
  List.filled_by(13 * 17, k => vec2(F32(k % 13 - 6), F32(k / 13 - 8)) / 8).filter(marks.is_on_shell)

// A gap or two is too hard to find to be called room.
const fewest_places = 3

// A mark that's over halfway to an end takes the crown that way, wherever the others are.
pub fn Painting.room(self) -> Room {
  (top, point) = (places.filter(at => at.y < -0.5), places.filter(at => at.y > 0.5))
  brushes = Brush.all.filter(brush => @has_room(brush, places))
  Room {
    brushes,
    is_top_open: brushes.any(brush => @has_room(brush, top)),
    is_point_open: brushes.any(brush => @has_room(brush, point)),
    is_bare: @marks.is_empty(),
  }
}

// It tries the brush on a copy, so the answer can't differ from what the brush would do.
fn Painting.has_room(self, brush: Brush, among: [Vec2]) -> Bool {
  var trial = copy self, found = 0
  for at in among {
    trial.dab(Touch { brush, at: at - vec2(spacing(brush), 0) }, at)
    if trial.marks == @marks { continue }
    found += 1
    if found == fewest_places { return true }
    trial.marks = @marks
  }

  false
}

// The sliders can always be moved, and marks can always be taken off.
fn Room.allows(self, feature: Feature, needs_more: Bool) -> Bool {
  match feature {
    :hue | :depth => true
    :ink => not @is_bare
    :speckles => not needs_more or @brushes.has(:speckle)
    :blotches => not needs_more or @brushes.has(:blotch)
    :scrawls => not needs_more or @brushes.has(:scrawl)
    :crown => if needs_more { @is_top_open } else { @is_point_open }
  }
}

// Of the changes that can be made, the one that would bring an egg nearest to a model, unless it's
// already very near. If none can, it's a step that would make one possible.
pub fn advice(egg: Look, model: Look, room: Room = Room {}) -> Text? {
  flaws = Feature.all.filter(feature => gain_from(feature, egg, model) >= 10)
  if flaws.is_empty() { return none }

  curable = flaws.filter(feature => room.allows(feature, egg.level(feature) < model.level(feature)))
  if curable.max_by(feature => gain_from(feature, egg, model)) is some(feature) {
    remedy(feature, egg.level(feature) < model.level(feature))
  } else if room.is_bare {
    remedy(:speckles, true)
  } else {
    "Undo, or wipe it clean, to make room."
  }
}

// All that the easel says of an egg. A host who has learned nothing gives no model.
pub fn remarks(egg: Look, model: Look?, room: Room) -> Text? {
  var said = List<Text>()
  if room.brushes.is_empty() { said.push("This egg can take no more marks.") }
  if model is some(look) {
    said.push(advice(egg, look, room: room) else "That’s a fine likeness.")
  }

  if said.is_empty() { none } else { said.join(" ") }
}

fn gain_from(fixed: Feature, egg: Look, model: Look) -> Int {
  egg.difference(Look.of(feature => (if feature == fixed { model } else { egg }).level(feature)))
}

table remedy(feature: Feature, needs_more: Bool) -> Str {
  :hue      | true  => "Move the color toward blue."
  :hue      | false => "Move the color toward red."
  :depth    | true  => "Make the shell richer."
  :depth    | false => "Make the shell paler."
  :ink      | true  => "Use darker ink."
  :ink      | false => "Use redder ink."
  :speckles | true  => "Add speckles."
  :speckles | false => "It has too many speckles."
  :blotches | true  => "Add blotches."
  :blotches | false => "It has too many blotches."
  :scrawls  | true  => "Add scrawls."
  :scrawls  | false => "It has too many scrawls."
  :crown    | true  => "Put more marks near the top."
  :crown    | false => "Put more marks near the point."
}
