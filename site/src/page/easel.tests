import random
import test_tabs { TestColor, becomes_true, css }
import ../marsh/land
import ../marsh/seventh { cicelys_nest, dills_nest, pansys_nest }
import ../rules/pattern { Pattern }
import ../visit { Visit }

with test_tabs

fn pixel_of(visit: Visit, on_egg: Vec2) -> (F64, F64) {
  pixel = (portrait.subject.at + on_egg * portrait.subject.size) * visit.portrait_scale()
  (F64(pixel.x), F64(pixel.y))
}

fn paint(visit: Visit, path: [Vec2]) {
  for k, on_egg in path {
    (x, y) = pixel_of(visit, on_egg)
    visit.tab.point_at(css(".portrait"), x, y)
    if k == 0 { visit.tab.pointer_down() }
  }

  visit.tab.pointer_up()
}

fn is_inked(visit: Visit, on_egg: Vec2) -> Bool {
  (x, y) = pixel_of(visit, on_egg)
  visit.tab.color_at(css(".portrait"), x, y).g < 110
}

test "each brush marks the egg where it touches, and Undo takes back one stroke" {
  set_time_limit(8m)
  var visit = Visit(0.25)
  (tab, line, blot) = (visit.tab, vec2(0.1, 0.4), vec2(0.35, -0.2))
  tab.click("Paint")
  tab.click("Scrawl")
  paint(visit, [vec2(-0.4, 0.4), vec2(0.4, 0.4)])
  tab.click("Blotch")
  paint(visit, [blot])
  visit.pass(0.25)
  expect is_inked(visit, line) and is_inked(visit, blot) and not is_inked(visit, vec2(0, 0.1))

  tab.click("Undo")
  visit.pass(0.25)
  expect is_inked(visit, line) and not is_inked(visit, blot)

  tab.click("Wipe clean")
  tab.click("Speckle")
  paint(visit, [vec2(0.2, 0.2)])
  visit.pass(0.25)
  var same = Painting {}
  same.touch(Touch { brush: :speckle, at: vec2(0.2, 0.2) })
  expect same.marks.size == 3 and same.marks.all(mark => is_inked(visit, mark.from.vector()))
}

test "a painted egg goes into the chosen nest, where its host throws out a poor likeness" {
  set_time_limit(8m)
  var visit = Visit(0.25)
  (tab, host) = (visit.tab, visit.marsh.warblers[2])
  hue = (host.genes.hue + 50) % 100
  tab.click("Paint")
  visit.click_at(land.nest_at(1))
  tab.click("Next nest")
  tab.type("Color", "{hue}")
  tab.type("Depth", "90")
  visit.pass(45)
  painted = Pattern.painted(hue, 90, [])
  expect visit.portrays(painted, portrait.subject)
  expect tab.has_text(css(".ruling"), "She would throw it out.")
  expect tab.texts(css(".advice"))
    == ["Move the color toward {if hue < host.genes.hue { "blue" } else { "red" }}."]

  tab.click("Slip it into {names.warbler(host.id)}’s nest")
  visit.pass(0.5)
  expect tab.texts(css(".mother")) == ["Yours"]

  expect becomes_true(10s, () => tab.texts(css(".caption")).has("Your egg, caught"))
  expect tab.texts(css(".fate")) == ["Laid in year 4. Its host threw it out."]
}

fn at_the_easel() -> Visit {
  visit = Visit.undrawn()
  visit.tab.click("Paint")
  visit.tab.click("Scrawl")
  visit
}

test "a brush that was down when the easel closed doesn't paint when it opens again" {
  set_time_limit(8m)
  tab = at_the_easel().tab
  tab.point_at(css(".portrait"), 100, 60)
  tab.pointer_down()
  tab.press("escape")
  tab.pointer_up()
  tab.click("Paint")
  tab.point_at(css(".portrait"), 100, 180)
  expect tab.is_disabled("Wipe clean")
}

test "a second finger on the easel doesn't draw a line to the first" {
  set_time_limit(8m)
  tab = at_the_easel().tab
  tab.finger_down(css(".portrait"), 10, 120)
  tab.finger_down(css(".portrait"), 300, 120, finger: 2)
  tab.finger_move(css(".portrait"), 10, 140)
  expect tab.is_disabled("Wipe clean")
}

test "a stroke that leaves no mark leaves nothing to undo" {
  set_time_limit(8m)
  visit = at_the_easel()
  paint(visit, [vec2(-0.9, -0.9), vec2(-0.8, -1)])
  expect visit.tab.is_disabled("Undo")
}

// What the easel should hold. The brush belongs to the finger that came down while it was free,
// until that lifts or the easel closes. `versions` has the marks as each stroke found them.
data Expected {
  work: Painting = Painting {},
  versions: List<List<marks.Mark>> = [],
  holder: (Int, Touch)? = none,
}

fn Expected.press(edit self, finger: Int, at: Vec2) {
  if @holder is not none { return }
  @versions.push(@work.marks)
  @holder = (finger, Touch { brush: :blotch, at })
  @work.touch(Touch { brush: :blotch, at })
}

fn Expected.slide(edit self, finger: Int, from: Vec2, to: Vec2) {
  if edit @holder is some(held) and held.0 == finger {
    for k in 1..=8 { @work.drag(edit held.1, from.mix(to, F32(k) / 8)) }
  }
}

fn Expected.can_undo(self) -> Bool { @versions.any(version => version != @work.marks) }

fn Expected.undo(edit self) {
  @work.marks = @versions.last_where(version => version != @work.marks) else panic("it can undo")
  @versions.retain(version => version.size < @work.marks.size)
}

test "whatever fingers, a mouse and keys do, the easel holds just the strokes that were drawn" {
  set_time_limit(8m)
  visit = at_the_easel()
  (tab, easel, host) = (visit.tab, css(".portrait"), visit.marsh.warblers[7])
  tab.click("Blotch")
  var expected = Expected {}, fingers = Map<Int, Vec2>(), rng = random.new(each(1, 2))
  for _ in 0..60 {
    (finger, at) = (rng.between(1, 2), vec2(F32(rng.float()), F32(rng.float())) * 1.8 - 0.9)
    (x, y) = pixel_of(visit, at)
    match (rng.below(10), fingers.get(finger)) {
      (0, _) => tab.point_at(easel, x, y)
      (1, _) if fingers.is_empty() => tab.right_click(easel)
      (2, _) => {
        tab.press("escape")
        if not fingers.is_empty() { tab.cancel_touch() }
        tab.press("4")
        (fingers, expected.holder) = (Map(), none)
      }
      (3 | 4, _) if fingers.is_empty() and expected.can_undo() => {
        tab.click("Undo")
        expected.undo()
      }
      (_, none) => {
        tab.finger_down(easel, x, y, finger: finger)
        expected.press(finger, at)
        fingers[finger] = at
      }
      (0..=5, some(from)) => {
        tab.finger_move(easel, x, y, finger: finger)
        expected.slide(finger, from, at)
        fingers[finger] = at
      }
      else => {
        tab.finger_up(finger: finger)
        _ = fingers.swap_remove(finger)
        if expected.holder?.0 == finger { expected.holder = none }
      }
    }

    expect tab.texts(css(".figures span"))[0]
      == "Oddness {host.mind.oddness(expected.work.pattern().look)}"
    expect tab.is_enabled("Undo") == expected.can_undo()
  }
}

test "the easel's egg stays under the brush for a host who has nothing to remember yet" {
  set_time_limit(8m)
  var visit = Visit.undrawn(seed: 7)
  visit.hurry_to(5, seconds: 0)
  newcomer = visit.marsh.warblers.first_where(host => host.mind.memory is none)?.nest
    else panic("some are new")
  visit.tab.click("Paint")
  for _ in 0..(newcomer + 11) % 18 { visit.tab.click("Next nest") }
  visit.draw()
  expect visit.tab.texts(css("figcaption")) == [""] and not is_inked(visit, vec2(-0.4, -0.2))

  visit.tab.click("Blotch")
  paint(visit, [vec2(-0.4, -0.2)])
  visit.draw()
  expect is_inked(visit, vec2(-0.4, -0.2))
}

test "the easel gives no oddness and no advice for a host who is still laying her first clutch" {
  set_time_limit(8m)
  var visit = Visit.paused(seed: 7, width: 1280, height: 800)
  visit.hurry_for(11)
  visit.tab.click("Paint")
  visit.click_pixel(vec2(160, 185))
  expect visit.tab.texts(css(".verdict p")) == [
    "Thistle, daughter of Laurel, in her first year",
    "She’s still laying her first clutch, and will learn whatever is in it.",
  ]
  expect visit.tab.count(css(".scale, .advice, .rejected")) == 0
}

fn oddness_on(visit: Visit) -> Text { visit.tab.texts(css(".figures span"))[0] }

test "a blotch rubs out the scrawl under it, and Undo brings that back" {
  set_time_limit(8m)
  visit = at_the_easel()
  (tab, host) = (visit.tab, visit.marsh.warblers[7])
  var same = Painting {}, line = Touch { brush: :scrawl, at: vec2(-0.07, 0) }
  paint(visit, [line.at, vec2(0.07, 0)])
  same.drag(edit line, vec2(0.07, 0))
  scrawled = oddness_on(visit)

  tab.click("Blotch")
  paint(visit, [vec2(0, 0)])
  same.touch(Touch { brush: :blotch, at: vec2(0, 0) })
  expect same.marks.size == 1
  expect oddness_on(visit) == "Oddness {host.mind.oddness(same.pattern().look)}"
  expect oddness_on(visit) != scrawled

  tab.click("Undo")
  expect oddness_on(visit) == scrawled
  tab.click("Undo")
  expect tab.is_disabled("Wipe clean")
}

// The easel for a host of /?seed=7, with its three sliders set. It opens at Dill's nest.
fn painting_for(host: NestId, hue: Int, depth: Int, ink: Int) -> Visit {
  visit = Visit.paused(seed: 7)
  visit.tab.click("Paint")
  for _ in host..dills_nest { visit.tab.click("Previous nest") }
  for (slider, level) in [("Color", hue), ("Depth", depth), ("Ink", ink)] {
    visit.tab.type(slider, "{level}")
  }

  visit
}

test "the easel asks for marks on a bare egg, and for darker ink once that would help" {
  set_time_limit(8m)
  visit = painting_for(pansys_nest, 5, 77, 40)
  tab = visit.tab
  expect oddness_on(visit) == "Oddness 90" and tab.texts(css(".advice")) == ["Add scrawls."]

  tab.click("Scrawl")
  for y in [F32(-0.1), 0.1] { paint(visit, [vec2(-0.5, y), vec2(0.5, y)]) }
  expect oddness_on(visit) == "Oddness 78" and tab.texts(css(".advice")) == ["Use darker ink."]
  tab.type("Ink", "89")
  expect oddness_on(visit) == "Oddness 29"
}

// Sixty strokes of Speckle, all over the shell.
fn fill_with_speckles(visit: Visit) {
  paint(visit, List.filled_by(61, k => vec2(F32(k % 2) * 1.4 - 0.7, F32(k % 12) * 0.15 - 0.85)))
}

test "the easel says when an egg can take no more marks, and asks for none until it can" {
  set_time_limit(8m)
  visit = painting_for(cicelys_nest, 60, 26, 71)
  fill_with_speckles(visit)
  expect visit.tab.texts(css(".advice"))
    == ["This egg can take no more marks. It has too many speckles."]

  visit.tab.click("Undo")
  expect visit.tab.texts(css(".advice")) == ["Add blotches."]
}
