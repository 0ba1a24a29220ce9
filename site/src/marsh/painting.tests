import ../rules/ledger { NestId }
import ../rules/marks { layers, most_layers }
import ./seventh { cicelys_nest, flaxs_nest, seventh_marsh }

fn stroke(brush: Brush, from: Vec2, to: Vec2, events: Int) -> Painting {
  var painting = Painting {}, touch = Touch { brush, at: from }
  painting.touch(touch)
  for k in 1..=events {
    painting.drag(edit touch, from.mix(to, F32(k) / F32(events)))
  }

  Painting { ..painting, ink: 80 }
}

test "a scrawl is as long as the stroke, whether the hand is quick or slow" {
  seen = stroke(:scrawl, vec2(-0.46, -0.3), vec2(0.47, -0.3), each(1, 200)).pattern().look
  expect (seen.scrawls, seen.speckles, seen.blotches, seen.ink, seen.crown) == (10, 0, 0, 80, 80)
}

test "each brush raises its own feature" {
  (from, to) = (vec2(0, -0.5), vec2(0, 0.5))
  (speckled, blotched) =
    (stroke(:speckle, from, to, 5).pattern().look, stroke(:blotch, from, to, 5).pattern().look)
  expect speckled.speckles == 24 and speckled.blotches == 0
  expect 13 <= blotched.blotches <= 26 and blotched.speckles == 0
}

test "paint that misses the shell leaves no mark" (brush: Brush) {
  expect stroke(brush, vec2(1.2, -1), vec2(1.2, 1), 5).marks.is_empty()
}

test "endless scribbling stops at the limit" {
  expect scribble(:scrawl, 200, 600, 1).marks.size == most_marks
}

test "advice names the feature that matters most, and the way to go" {
  model = Look.of(_ => 50)
  expect advice(Look { ..model, hue: 60, speckles: 15 }, model) == "Move the color toward red."
  expect advice(Look { ..model, hue: 55, speckles: 15 }, model) == "Add speckles."
  expect advice(Look { ..model, ink: 55 }, model) is none
}

test "dabbing one place again and again makes one blotch, and counts as one" {
  var painting = Painting {}
  for _ in 0..25 { painting.touch(Touch { brush: :blotch, at: vec2(0, 0) }) }
  expect 3 <= painting.pattern().look.blotches <= 6
}

// Strokes between random places in a patch of the shell that's this many hundredths across.
fn Painting.scribble(edit self, brush: Brush, patch: u8, strokes: Int, seed: Int) {
  for k in 0..strokes {
    @stroke(brush, place_in(patch, seed + k * 4), place_in(patch, seed + k * 4 + 2))
  }
}

fn scribble(brush: Brush, patch: u8, strokes: Int, seed: Int) -> Painting {
  var painting = Painting {}
  painting.scribble(brush, patch, strokes, seed)
  painting
}

fn place_in(patch: u8, seed: Int) -> Vec2 {
  (vec2(random(seed), random(seed + 1)) - 0.5) * (F32(patch) / 100)
}

test "however a painter goes over her work, the paint that counts is paint that shows" (
  brush: Brush,
  patch: u8,
  strokes: u8,
  seed: u16,
) {
  expect layers(scribble(brush, patch, strokes, seed).pattern().marks(), brush) <= most_layers
}

test "each brush can reach the top of its scale" {
  (speckled, blotched, scrawled) =
    (scribble(:speckle, 140, 20, 1), scribble(:blotch, 140, 20, 1), scribble(:scrawl, 140, 20, 1))
  expect speckled.pattern().look.speckles == 100 and blotched.pattern().look.blotches == 100
  expect scrawled.pattern().look.scrawls == 100
}

fn memory_of(nest: NestId) -> Look {
  seventh_marsh(4).warblers[nest].mind.memory else panic("she has had a clutch")
}

fn Painting.oddness(self, model: Look) -> Int { @pattern().look.difference(model) }

fn Painting.stroke(edit self, brush: Brush, from: Vec2, to: Vec2) {
  var touch = Touch { brush, at: from }
  @touch(touch)
  @drag(edit touch, to)
}

// Level strokes, evenly spaced down a square in the middle of the shell.
fn Painting.hatch(edit self, brush: Brush, strokes: Int, side: F32) {
  for k in 0..strokes {
    y = (F32(k) / F32(strokes - 1) - 0.5) * side
    @stroke(brush, vec2(-side / 2, y), vec2(side / 2, y))
  }
}

fn Painting.add_square(edit self) {
  @hatch(:blotch, 6, 0.9)
  @hatch(:scrawl, 37, 0.98)
}

test "speckles in a solid square of ink don't sway Flax, whichever was painted first" {
  (model, clean) = (memory_of(flaxs_nest), Painting { hue: 88, depth: 64, ink: 78 })
  var square = copy clean
  square.add_square()

  var over = copy square
  over.hatch(:speckle, 20, 0.3)
  expect (over.oddness(model) - square.oddness(model)).abs() <= 10

  var under = copy clean
  under.hatch(:speckle, 20, 0.3)
  under.add_square()
  expect (under.oddness(model) - square.oddness(model)).abs() <= 30
}

test "speckles that show still fool Flax, and a copy with all three brushes fools Cicely" {
  var speckled = Painting { hue: 88, depth: 64, ink: 78 }
  expect speckled.oddness(memory_of(flaxs_nest)) == 153
  speckled.hatch(:speckle, 5, 1)
  expect speckled.oddness(memory_of(flaxs_nest)) < 60

  var copied = Painting { hue: 60, depth: 26, ink: 71 }
  expect copied.oddness(memory_of(cicelys_nest)) == 282
  for (brush, strokes) in [(Brush.blotch, 4), (:scrawl, 10), (:speckle, 7)] {
    copied.hatch(brush, strokes, 1.1)
  }

  expect copied.oddness(memory_of(cicelys_nest)) < 100
}

type Strokes = Int where 1 <= it <= 80
data Coat { brush: Brush, patch: u8, strokes: Strokes, seed: u16 }
type Coats = List<Coat> where it.size <= 4

fn painted_with(coats: [Coat]) -> Painting {
  var painting = Painting {}
  for coat in coats {
    painting.scribble(coat.brush, coat.patch, coat.strokes, coat.seed)
  }

  painting
}

// The share of a mark that's on the shell, where no other brush has put ink, on a fine grid.
fn share_that_shows(mark: Mark, all: [Mark]) -> F32 {
  (middle, reach) = (mark.from.vector(), F32(mark.radius) / 1000 + 0.04)
  others = all.filter(
    other => other.brush != mark.brush
      and (other.from.vector() - middle).length() < reach + F32(other.radius) / 1000 + 0.04
  )
  span = if mark.brush == :scrawl { reach } else { reach - 0.04 }
  inked = List
    .filled_by(625, k => middle + (vec2(F32(k % 25), F32(k / 25)) / 12 - 1) * span)
    .filter(at => mark.covers(at))
  F32(inked.count(at => marks.is_on_shell(at) and not others.any(other => other.covers(at))))
    / F32(inked.size)
}

test "whatever is painted, in whatever order, every mark that a host counts can be seen" (
  coats: Coats,
) {
  counted = painted_with(coats).pattern().marks()
  for mark in counted { expect share_that_shows(mark, counted) > 0.04 }
}

test "a speckle isn't left in a sliver between other marks" {
  counted = painted_with([
    Coat { brush: :scrawl, patch: 55, strokes: 2, seed: 23665 },
    Coat { brush: :speckle, patch: 218, strokes: 24, seed: 53094 },
    Coat { brush: :blotch, patch: 65, strokes: 6, seed: 50542 },
    Coat { brush: :scrawl, patch: 154, strokes: 2, seed: 14154 },
  ]).marks
  expect counted.all(mark => share_that_shows(mark, counted) > 0.04)

  var hatched = scribble(:speckle, 20, 20, 1)
  hatched.hatch(:scrawl, 26, 0.95)
  expect hatched.pattern().look.speckles == 0
}

// Which places on a fine grid round the middle of the shell have ink on them.
fn Painting.picture(self) -> List<Bool> {
  places = List.filled_by(1600, k => (vec2(F32(k % 40), F32(k / 40)) - 19.5) / 50)
  places.map(at => @marks.any(mark => mark.covers(at)))
}

test "on any brush's thickest ink, no brush changes an egg's look more than it changes its picture" {
  var solid = scribble(each(Brush.all), 60, 600, 1)
  (before, picture) = (solid.pattern().look, solid.picture())
  solid.scribble(each(Brush.all), 10, 30, 2)
  var changed = 0
  for k, is_inked in solid.picture() {
    if is_inked != picture[k] { changed += 1 }
  }

  expect solid.pattern().look.difference(before) <= changed + 2
}

test "a finer mark gives way to a bolder one in just the same way, whichever came first" {
  (fine, bold) =
    each((Brush.speckle, Brush.scrawl), (Brush.speckle, Brush.blotch), (Brush.scrawl, Brush.blotch))
  (fines, bolds) = (scribble(fine, 100, 4, 1).marks, scribble(bold, 100, 4, 9).marks)
  (left, other) = (repainted(fines + bolds), repainted(bolds + fines))
  expect Set.of(left) == Set.of(other) and bolds.size < left.size < bolds.size + fines.size
}

fn repainted(all: [Mark]) -> List<Mark> {
  var painting = Painting {}
  for mark in all {
    (from, to) = (mark.from.vector(), mark.to.vector())
    painting.add(Touch { brush: mark.brush, at: from }, from, to, F32(mark.radius))
  }

  painting.marks
}

// She matches the dyes, and then tries short strokes of each brush, undoing any that doesn't help.
fn careful_copy(model: Look) -> Painting {
  var best = Painting { hue: model.hue, depth: model.depth, ink: model.ink }
  for k in 0..1200 {
    brush = Brush.all.reversed()[k / 200 % 3]
    from = place_in(140, k * 4) * vec2(1, 0.8) + vec2(0, F32(50 - model.crown) / 100)
    var tried = best
    tried.stroke(brush, from, from + place_in(40, k * 4 + 2))
    if tried.oddness(model) < best.oddness(model) { best = tried }
  }

  best
}

test "a careful painter can fool every host in a marsh, however frightened" {
  for host in seventh_marsh(4).warblers {
    model = host.mind.memory else panic("she has had a clutch")
    expect (host.nest, careful_copy(model).oddness(model) <= 30) == (host.nest, true)
  }
}

test "a careful painter can fool a host whatever she remembers" (model: Look) {
  expect careful_copy(model).oddness(model) <= 100
}

test "a careful painter can fool a host whose eggs are as crowded as can be" {
  model = Look { ..Look.of(_ => 100), crown: each(0, 50, 100) }
  expect careful_copy(model).oddness(model) <= 100
}

fn Painting.told(self, model: Look) -> Text {
  remarks(@pattern().look, model, @room()) else panic("there's a model")
}

// Whether a patient painter gets any paint to stay, between two heights.
fn Painting.can_be_marked(self, brush: Brush, top: F32 = -1, bottom: F32 = 1) -> Bool {
  var tried = copy self
  for k in 0..120 {
    y = mix(top, bottom, F32(k) / 120)
    tried.stroke(brush, vec2(random(k) * 0.3 - 1.1, y), vec2(1, y))
    if tried.marks != @marks { return true }
  }

  false
}

// Whether the egg changes if the painter does just as she's told.
fn Painting.can_heed(self, words: Str) -> Bool {
  look = @pattern().look
  match words {
    "Move the color toward blue." => Painting { ..self, hue: 100 }.pattern().look.hue > look.hue
    "Move the color toward red." => Painting { ..self, hue: 0 }.pattern().look.hue < look.hue
    "Make the shell richer." => Painting { ..self, depth: 100 }.pattern().look.depth > look.depth
    "Make the shell paler." => Painting { ..self, depth: 0 }.pattern().look.depth < look.depth
    "Use darker ink." => Painting { ..self, ink: 100 }.pattern().look.ink > look.ink
    "Use redder ink." => Painting { ..self, ink: 0 }.pattern().look.ink < look.ink
    "Add speckles." => @can_be_marked(:speckle)
    "Add blotches." => @can_be_marked(:blotch)
    "Add scrawls." => @can_be_marked(:scrawl)
    "Put more marks near the top." => Brush.all.any(brush => @can_be_marked(brush, bottom: -0.5))
    "Put more marks near the point." => Brush.all.any(brush => @can_be_marked(brush, top: 0.5))
    "It has too many speckles." => look.speckles > 0
    "It has too many blotches." => look.blotches > 0
    "It has too many scrawls." => look.scrawls > 0
    "Undo, or wipe it clean, to make room." => not @marks.is_empty()
    else => false
  }
}

const no_more = "This egg can take no more marks. "

fn expect_sound_advice(painting: Painting, model: Look) {
  said = painting.told(model)
  words = said.strip_prefix(no_more) else said
  if not Brush.all.any(brush => painting.can_be_marked(brush)) { expect said.starts_with(no_more) }
  if words == "That’s a fine likeness." {
    expect painting.oddness(model) < 70
  } else {
    expect (words, painting.can_heed(words)) == (words, true)
  }
}

test "whatever has been painted, and for whichever host, the advice can be followed" (
  coats: Coats,
  model: Look,
  is_dyed: Bool,
) {
  painting = painted_with(coats)
  dyed = Painting { ..painting, hue: model.hue, depth: model.depth }
  expect_sound_advice(if is_dyed { dyed } else { painting }, model)
}

// Dabs a blotch wherever one will go, between two heights.
fn blotted(top: F32, bottom: F32) -> Painting {
  var painting = Painting {}
  for k in 0..6000 {
    at = vec2(random(k * 2) * 1.6 - 0.8, mix(top, bottom, random(k * 2 + 1)))
    painting.touch(Touch { brush: :blotch, at })
  }

  painting
}

test "on an egg that's bare, full or inked over, the advice on any one feature can be followed" {
  eggs = [
    Painting {},
    scribble(:speckle, 200, 200, 1),
    blotted(-1, 1),
    blotted(-1, -0.2),
    blotted(0.2, 1),
  ]
  for painting in eggs {
    look = painting.pattern().look
    for changed in Feature.all {
      for level in [0, 100] {
        model = Look.of(feature => if feature == changed { level } else { look.level(feature) })
        expect_sound_advice(painting, model)
        expect painting.told(model).ends_with("likeness.") == (look.difference(model) < 10)
      }
    }
  }
}

test "only an egg that's full is said to be, even for a host who has learned nothing" {
  (full, speckled) = (scribble(:speckle, 200, 200, 1), scribble(:speckle, 200, 20, 1))
  expect full.marks.size == most_marks
  expect remarks(full.pattern().look, none, full.room()) == "This egg can take no more marks."
  expect speckled.room() == Room {} and remarks(speckled.pattern().look, none, Room {}) is none
  expect blotted(-1, -0.2).room() == Room { is_top_open: false }
}
