import shading { mix, random, vec2 }
import ../rules/marks { Brush }
import ./painter { Coats, oddness, painted_with, scribbled, stroke }
import ./painting { Painting, Touch, most_marks }

const all_open = Room { brushes: Brush.all, is_top_open: true, is_point_open: true }

test "advice names the feature that matters most, and the way to go" {
  model = Look.of(_ => 50)
  expect best_change(Look { ..model, hue: 60, speckles: 15 }, false, all_open, model)
    == "Move the color toward red."
  expect best_change(Look { ..model, hue: 55, speckles: 15 }, false, all_open, model)
    == "Add speckles."
  expect best_change(Look { ..model, ink: 55 }, false, all_open, model) is none
}

fn remarks_on(work: Painting, model: Look?) -> Text? {
  remarks(work.pattern().look, work.is_bare(), Room.of(work), model)
}

fn told(work: Painting, model: Look) -> Text {
  remarks_on(work, model) else panic("there's a model")
}

// Whether a patient painter gets any paint to stay, between two heights.
fn can_be_marked(work: Painting, brush: Brush, top: F32 = -1, bottom: F32 = 1) -> Bool {
  var tried = copy work
  for k in 0..120 {
    y = mix(top, bottom, F32(k) / 120)
    stroke(edit tried, brush, vec2(random(k) * 0.3 - 1.1, y), vec2(1, y))
    if tried.marks != work.marks { return true }
  }

  false
}

// Whether the egg changes if the painter does just as she's told.
fn can_heed(work: Painting, words: Str) -> Bool {
  look = work.pattern().look
  match words {
    "Move the color toward blue." => Painting { ..work, hue: 100 }.pattern().look.hue > look.hue
    "Move the color toward red." => Painting { ..work, hue: 0 }.pattern().look.hue < look.hue
    "Make the shell richer." => Painting { ..work, depth: 100 }.pattern().look.depth > look.depth
    "Make the shell paler." => Painting { ..work, depth: 0 }.pattern().look.depth < look.depth
    "Use darker ink." => Painting { ..work, ink: 100 }.pattern().look.ink > look.ink
    "Use redder ink." => Painting { ..work, ink: 0 }.pattern().look.ink < look.ink
    "Add speckles." => can_be_marked(work, :speckle)
    "Add blotches." => can_be_marked(work, :blotch)
    "Add scrawls." => can_be_marked(work, :scrawl)
    "Put more marks near the top." =>
      Brush.all.any(brush => can_be_marked(work, brush, bottom: -0.5))
    "Put more marks near the point." => Brush.all.any(brush => can_be_marked(work, brush, top: 0.5))
    "It has too many speckles." => look.speckles > 0
    "It has too many blotches." => look.blotches > 0
    "It has too many scrawls." => look.scrawls > 0
    "Undo, or wipe it clean, to make room." => not work.marks.is_empty()
    else => false
  }
}

const no_more = "This egg can take no more marks. "

fn expect_sound_advice(work: Painting, model: Look) {
  said = told(work, model)
  words = said.strip_prefix(no_more) else said
  if not Brush.all.any(brush => can_be_marked(work, brush)) { expect said.starts_with(no_more) }
  if words == "That’s a fine likeness." {
    expect oddness(work, model) < 70
  } else {
    expect (words, can_heed(work, words)) == (words, true)
  }
}

test "whatever has been painted, and for whichever host, the advice can be followed" (
  coats: Coats,
  model: Look,
  is_dyed: Bool,
) {
  work = painted_with(coats)
  dyed = Painting { ..work, hue: model.hue, depth: model.depth }
  expect_sound_advice(if is_dyed { dyed } else { work }, model)
}

// Dabs a blotch wherever one will go, between two heights.
fn blotted(top: F32, bottom: F32) -> Painting {
  var work = Painting {}
  for k in 0..6000 {
    at = vec2(random(k * 2) * 1.6 - 0.8, mix(top, bottom, random(k * 2 + 1)))
    work.touch(Touch { brush: :blotch, at })
  }

  work
}

test "on an egg that's bare, full or inked over, the advice on any one feature can be followed" {
  eggs = [
    Painting {},
    scribbled(:speckle, 200, 200, 1),
    blotted(-1, 1),
    blotted(-1, -0.2),
    blotted(0.2, 1),
  ]
  for work in eggs {
    look = work.pattern().look
    for changed in Feature.all {
      for level in [0, 100] {
        model = Look.of(feature => if feature == changed { level } else { look.level(feature) })
        expect_sound_advice(work, model)
        expect told(work, model).ends_with("likeness.") == (look.difference(model) < 10)
      }
    }
  }
}

test "only an egg that's full is said to be, even for a host who has learned nothing" {
  (full, speckled) = (scribbled(:speckle, 200, 200, 1), scribbled(:speckle, 200, 20, 1))
  expect full.marks.size == most_marks
  expect remarks_on(full, none) == "This egg can take no more marks."
  expect Room.of(speckled) == all_open and remarks_on(speckled, none) is none
  expect Room.of(blotted(-1, -0.2)) == Room { ..all_open, is_top_open: false }
  expect not speckled.is_bare() and not blotted(-1, -0.2).is_bare()
}
