// A visit to the page in a tab that has a GPU, for the tests that look at its picture.
import shading { Rgb, Vec2, direction, vec3 }
import test_tabs { BrowserTab, TestColor, css, open_blank_tab, wait }
import ./draw/dyes
import ./draw/eggs { Pose }
import ./draw/portrait
import ./marsh/marsh { Marsh }
import ./rules/pattern { Pattern }

// At the tab's size, the first screen has this many pixels for each of the world's units.
const scale = 6.0

// `marsh` has the same seed as the page's, and runs beside it, so it says what should be showing.
pub data Visit { tab: BrowserTab, marsh: Marsh }

// Opens the page, and lets it run for this long.
pub fn Visit.new(seconds: F64) -> Visit {
  tab = open_blank_tab()
  tab.add_gpu()
  tab.resize(960, 600)
  tab.set_frame_rate(4)
  tab.set_gpu_drawing(false)
  tab.visit("/?seed=1")
  wait(500ms)
  var visit = Visit { tab, marsh: Marsh.under_way(1) }

  visit.marsh.run_for(0.5)
  visit.pass(seconds)
  visit
}

// Drawing in software is slow, so only the last frame is drawn.
pub fn Visit.pass(edit self, seconds: F64) {
  frames = (seconds * 4).round().to_int_clamped(1, 10_000)
  wait(250ms * (frames - 1))
  @tab.set_gpu_drawing(true)
  wait(250ms)
  @tab.set_gpu_drawing(false)
  @marsh.run_for(F64(frames) / 4)
}

pub fn Visit.point_at(self, at: Vec2) {
  @tab.point_at(css(".marsh"), F64(at.x) * scale, F64(at.y) * scale)
}

pub fn Visit.tap(self, at: Vec2) {
  @point_at(at)
  @tab.pointer_down()
  @tab.pointer_up()
}

// Whether the open panel's portrait shows an egg in this pose.
pub fn Visit.portrays(self, pattern: Pattern, pose: Pose) -> Bool {
  (ground, pixels) = (dyes.ground(pattern.look.hue, pattern.look.depth), @portrait_scale())
  List
      .filled_by(16, k => (pose.at + direction(F32(k)) * (pose.size * 0.45)) * pixels)
      .count(at => resembles(@tab.color_at(css(".portrait"), F64(at.x), F64(at.y)), ground))
    >= 4
}

pub fn Visit.portrait_scale(self) -> F32 {
  F32(@tab.bounding_box(css(".portrait")).width) / portrait.size.x
}

pub fn Visit.color_at(self, at: Vec2) -> TestColor {
  @tab.color_at(css(".marsh"), F64(at.x) * scale, F64(at.y) * scale)
}

// Whether no cuckoo, and no warbler on the wing, could be in the way of a place.
pub fn Visit.is_clear(self, at: Vec2, margin: F32 = 0) -> Bool {
  warblers = @marsh.warblers.map(host => host.flight.posture(@marsh.now))
  cuckoos = @marsh.cuckoos.map(cuckoo => cuckoo.flight.posture(@marsh.now))
  warblers.all(bird => bird.lift == 0 or (bird.at - at).length() > 7 + margin)
    and cuckoos.all(bird => (bird.at - at).length() > 11 + margin)
}

// The colors at evenly spaced places on a circle.
pub fn Visit.ring(self, at: Vec2, radius: F32, count: Size = 40) -> List<TestColor> {
  List.filled_by(count, k => @color_at(at + direction(F32(k) * 6.283 / F32(count)) * radius))
}

// Marks hide some of a shell, so it's enough to find its color in a few places.
pub fn Visit.shows_egg(self, pattern: Pattern, at: Vec2, size: F32) -> Bool {
  ground = dyes.ground(pattern.look.hue, pattern.look.depth)
  var found = 0
  for k in 0..30 {
    place = at + direction(F32(k) * 2.4) * (size * (0.35 + F32(k) * 0.01))
    if resembles(@color_at(place), ground) { found += 1 }
    if found == 3 { return true }
  }

  false
}

// Whether a pixel has this color, in any light that isn't dim.
pub fn resembles(seen: TestColor, color: Rgb) -> Bool {
  wanted = color.to_srgb()
  (ours, theirs) =
    (vec3(F32(seen.r), F32(seen.g), F32(seen.b)) / 255, vec3(wanted.r, wanted.g, wanted.b))
  ours.length() > theirs.length() * 0.7
    and (ours.normalize_or_zero() - theirs.normalize_or_zero()).length() < 0.05
}

// Opens the page at the first moment that passes the test.
pub fn Visit.when(is_ready: fn(Marsh) -> Bool) -> Visit {
  var ahead = Marsh.under_way(1)
  start = ahead.now
  ahead.run_for(0.75)
  while not is_ready(ahead) {
    expect ahead.now < start + 200
    ahead.run_for(0.25)
  }

  Visit(ahead.now - start - 0.5)
}
