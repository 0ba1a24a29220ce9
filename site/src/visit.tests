// A visit to the page in a tab that has a GPU, for the tests that look at its picture.
import shading { Rgb, Vec2, direction, floor, vec2, vec3 }
import test_tabs { BrowserTab, TestColor, css, open_blank_tab, wait }
import ./draw/camera { Camera, most_zoom }
import ./draw/dyes
import ./draw/eggs { Pose }
import ./draw/flock
import ./draw/portrait
import ./draw/signs
import ./marsh/land
import ./marsh/marsh { Marsh }
import ./marsh/season
import ./marsh/shore
import ./rules/ledger { Seat }
import ./rules/marks { Brush, Mark }
import ./rules/pattern { Pattern }

// `marsh` has the same seed as the page's, and runs beside it, so it says what should be showing.
// `camera` says where.
pub data Visit { tab: BrowserTab, marsh: Marsh, camera: Camera }

// Opens the page, and lets it run for this long.
pub fn Visit.new(seconds: F64) -> Visit {
  var visit = Visit.undrawn()
  visit.pass(seconds)
  visit
}

// Opens the page at the first moment that passes the test.
pub fn Visit.when(is_ready: fn(Marsh) -> Bool) -> Visit {
  var ahead = Marsh.under_way(1)
  start = ahead.now
  ahead.run_for(0.75)
  while not is_ready(ahead) {
    expect ahead.now < start + 200
    ahead.run_for(0.25)
  }

  Visit(ahead.now - start - 0.5)
}

// Opens the page without drawing it, which is much quicker for a test that only reads its words.
// It runs for a few `frames`, at four a second.
pub fn Visit.undrawn(
  seed: Int = 1,
  width: Int = 960,
  height: Int = 600,
  has_touch_screen: Bool = false,
  frames: Int = 2,
) -> Visit {
  tab = open_blank_tab()
  tab.add_gpu()
  if has_touch_screen { tab.add_touch_screen() }
  tab.resize(width, height)
  tab.set_frame_rate(4)
  tab.set_gpu_drawing(false)
  tab.visit("/?seed={seed}")
  wait(250ms * frames)
  var visit = Visit { tab, marsh: Marsh.under_way(seed), camera: Camera() }
  visit.camera.resize(vec2(F32(width), F32(height)), 0)

  visit.marsh.run_for(F64(frames) / 4)
  visit
}

// Opens the page undrawn, and pauses it at once.
pub fn Visit.paused(
  seed: Int = 1,
  width: Int = 960,
  height: Int = 600,
  has_touch_screen: Bool = false,
) -> Visit {
  visit =
    Visit.undrawn(seed: seed, width: width, height: height, has_touch_screen: has_touch_screen)
  visit.tab.press("p")
  visit
}

// The marsh of /?seed=7, paused, with Swap as the tool.
pub fn Visit.ready_to_swap(width: Int = 960, height: Int = 600) -> Visit {
  visit = Visit.paused(seed: 7, width: width, height: height)
  visit.tab.click("Swap")
  visit
}

// Drawing in software is slow, so only the last frame is drawn.
pub fn Visit.pass(edit self, seconds: F64) {
  frames = (seconds * 4).round().to_int_clamped(1, 10_000)
  wait(250ms * (frames - 1))
  @tab.set_gpu_drawing(true)
  wait(250ms)
  @tab.set_gpu_drawing(false)
  @marsh.run_for(F64(frames) / 4)
}

// Hurries on to some seconds into a year, and pauses there.
pub fn Visit.hurry_to(edit self, year: Int, seconds: F64 = 10) {
  goal = season.year_seconds * F64(year - 1) + seconds
  @hurry_for(((goal - @marsh.now) / 1.25).ceil() / 4)
  expect @tab.texts(css(".date")) == ["Year {year} · {@marsh.commons.season().label}"]
}

// Hurries for this long by the viewer's clock, in which the marsh's runs five times as far, and
// pauses.
pub fn Visit.hurry_for(edit self, seconds: F64) {
  frames = (seconds * 4).round().to_int_clamped()
  @tab.press("h")
  wait(250ms * frames)
  @tab.press("p")
  @marsh.run_for(F64(frames) * 1.25)
  @camera.resize(@camera.window, shore.row_y(0, @marsh.now))
}

// Draws the marsh while it's paused.
pub fn Visit.draw(self) {
  @tab.set_gpu_drawing(true)
  wait(250ms)
  @tab.set_gpu_drawing(false)
}

// The pattern of the egg that should be in a seat.
pub fn Visit.pattern_in(self, seat: Seat) -> Pattern {
  @marsh.commons.ledger.egg_at(seat)?.pattern else panic("the nests are full")
}

// The mouse points, clicks and drags, and a finger touches. A `pixel` is in the window, and any
// other place is in the world's units.
pub fn Visit.point_at_pixel(self, pixel: Vec2) {
  @tab.point_at(css(".marsh"), F64(pixel.x), F64(pixel.y))
}

pub fn Visit.point_at(self, at: Vec2) { @point_at_pixel(@camera.to_window(at)) }

pub fn Visit.click_pixel(self, pixel: Vec2) {
  @point_at_pixel(pixel)
  @tab.pointer_down()
  @tab.pointer_up()
}

pub fn Visit.click_at(self, at: Vec2) { @click_pixel(@camera.to_window(at)) }

pub fn Visit.touch_pixel(self, pixel: Vec2) {
  @tab.finger_down(css(".marsh"), F64(pixel.x), F64(pixel.y))
  @tab.finger_up()
}

pub fn Visit.touch_at(self, at: Vec2) { @touch_pixel(@camera.to_window(at)) }

pub fn Visit.drag_between_pixels(self, from: Vec2, to: Vec2) {
  @point_at_pixel(from)
  @tab.pointer_down()
  @point_at_pixel(to)
  @tab.pointer_up()
}

// Swaps two eggs, on the page and in our own marsh. Swap has to be the tool.
pub fn Visit.drag_egg(edit self, from: Seat, to: Seat) {
  @drag_between_pixels(@camera.to_window(land.seat_at(from)), @camera.to_window(land.seat_at(to)))
  @marsh.swap(from, to, land.seat_at(to))
}

// Drags the view, on the page and in our own camera.
pub fn Visit.pull_view(edit self, pixels: Vec2, from_pixel: Vec2? = none) {
  grip = from_pixel else @camera.window / 2
  @drag_between_pixels(grip, grip + pixels)
  @camera.follow(grip, grip + pixels, 1)
}

// Zooms in until a speckle is wider than a pixel, and drags a place to the middle of the window.
pub fn Visit.close_in_on(edit self, at: Vec2) {
  middle = @camera.window / 2
  while @camera.zoom < most_zoom {
    @tab.click("Zoom in")
    @camera.follow(middle, middle, 2)
  }

  grip = (middle + (@camera.to_window(at) - middle) / 8).map(floor)
  for _ in 0..8 { @pull_view(middle - grip, from_pixel: grip) }
}

// Takes the crosshair from one place to another, to within the two units that an arrow moves it.
pub fn Visit.steer(self, from: Vec2, to: Vec2) -> Vec2 {
  steps = ((to - from) / 2).map(part => part.round())
  for (count, back, forth) in [(steps.x, "left", "right"), (steps.y, "up", "down")] {
    (key, presses) = (if count < 0 { back } else { forth }, count.abs().to_int_clamped())
    for _ in 0..presses / 5 { @tab.press("shift+{key}") }
    for _ in 0..presses % 5 { @tab.press(key) }
  }

  from + steps * 2
}

// Whether the open panel's portrait shows an egg in this pose.
pub fn Visit.portrays(self, pattern: Pattern, pose: Pose) -> Bool {
  (ground, pixels) = (dyes.ground(pattern.look.hue, pattern.look.depth), @portrait_scale())
  List
      .filled_by(16, k => (pose.at + direction(F32(k)) * (pose.size * 0.45)) * pixels)
      .count(at => resembles(@tab.color_at(css(".portrait"), F64(at.x), F64(at.y)), ground))
    >= 4
}

// Whether a thumbnail shows an egg of this pattern's color.
pub fn Visit.pictures(self, target: Str, pattern: Pattern) -> Bool {
  (ground, pixels) =
    (dyes.ground(pattern.look.hue, pattern.look.depth), F32(@tab.bounding_box(target).width))
  List
      .filled_by(24, k => (direction(F32(k) * 2.4) * (F32(k) * 0.01) + 0.5) * pixels)
      .count(at => resembles(@tab.color_at(target, F64(at.x), F64(at.y)), ground))
    >= 4
}

pub fn Visit.portrait_scale(self) -> F32 {
  F32(@tab.bounding_box(css(".portrait")).width) / portrait.size.x
}

pub fn Visit.color_at(self, at: Vec2) -> TestColor {
  pixel = @camera.to_window(at).to_f64()
  @tab.color_at(css(".marsh"), pixel.x, pixel.y)
}

// Whether no cuckoo, and no warbler on the wing, could be in the way of a place.
pub fn Visit.is_clear(self, at: Vec2, margin: F32 = 0) -> Bool {
  warblers = @marsh.warblers.map(host => host.flight.posture(@marsh.now))
  cuckoos = @marsh.cuckoos.map(cuckoo => cuckoo.flight.posture(@marsh.now))
  warblers.all(bird => bird.lift == 0 or (bird.at - at).length() > 7 + margin)
    and cuckoos.all(bird => (bird.at - at).length() > 11 + margin)
}

// The colors at evenly spaced places on a circle.
pub fn Visit.ring(self, at: Vec2, radius: F32, count: Size = 40) -> List<TestColor> {
  List.filled_by(count, k => @color_at(at + direction(F32(k) * 6.283 / F32(count)) * radius))
}

// Whether a place has a followed family's ring round it.
pub fn Visit.is_marked(self, at: Vec2, radius: F32) -> Bool {
  @ring(at, radius - 0.35, count: 8).count(color => resembles(color, signs.kindred)) >= 6
}

pub fn Visit.is_bird_marked(self, id: Int) -> Bool {
  bird = flock.in_sight(@marsh)[id]
  @is_marked(bird.posture.at, bird.reach())
}

// Marks hide some of a shell, so it's enough to find its color in a few places.
pub fn Visit.shows_egg(self, pattern: Pattern, at: Vec2, size: F32) -> Bool {
  ground = dyes.ground(pattern.look.hue, pattern.look.depth)
  var found = 0
  for k in 0..30 {
    place = at + direction(F32(k) * 2.4) * (size * (0.35 + F32(k) * 0.01))
    if resembles(@color_at(place), ground) { found += 1 }
    if found == 3 { return true }
  }

  false
}

// Whether an egg that's seen close up has ink on its pattern's marks, and none between them.
pub fn Visit.shows_marks(self, pattern: Pattern, pose: Pose) -> Bool {
  ground = dyes.ground(pattern.look.hue, pattern.look.depth)
  plain_marks(pattern, pose).all(mark => not resembles(@color_on(pose, mark.from.vector()), ground))
    and bare_places(pattern, pose).all(at => resembles(@color_on(pose, at), ground))
}

// Whether an egg in this pose has every kind of mark in plain sight, and some bare shell too.
pub fn is_well_marked(pattern: Pattern, pose: Pose) -> Bool {
  Brush.all.all(brush => plain_marks(pattern, pose).any(mark => mark.brush == brush))
    and bare_places(pattern, pose).size >= 8
}

fn plain_marks(pattern: Pattern, pose: Pose) -> List<Mark> {
  pattern.marks().filter(mark => mark.radius >= 18 and is_evenly_lit(mark.from.vector(), pose))
}

// A blotch's ragged edge reaches past its radius, and a scrawl's line runs on to its next spot.
fn bare_places(pattern: Pattern, pose: Pose) -> List<Vec2> {
  inked = pattern.marks().map(mark => (mark.from.vector(), F32(mark.radius) / 600 + 0.04))
  List
    .filled_by(100, k => direction(F32(k) * 2.4) * (F32(k).sqrt() * 0.05))
    .filter(at => is_evenly_lit(at, pose))
    .filter(at => inked.all(((middle, reach)) => (middle - at).length() > reach))
}

// The sun is at the upper left. The rest of a shell is in shade, and its gloss is pale whatever is
// under it.
fn is_evenly_lit(on_shell: Vec2, pose: Pose) -> Bool {
  (at, sunny, gloss) =
    (on_shell.rotate(direction(pose.angle)), vec2(-0.08, -0.11), vec2(-0.23, -0.32))
  (at - sunny).length() < 0.5 and (at - gloss).length() > 0.33
}

fn Visit.color_on(self, pose: Pose, on_shell: Vec2) -> TestColor {
  @color_at(pose.at + on_shell.rotate(direction(pose.angle)) * pose.size)
}

// Whether a pixel has this color, in any light that isn't dim.
pub fn resembles(seen: TestColor, color: Rgb) -> Bool {
  wanted = color.to_srgb()
  (ours, theirs) =
    (vec3(F32(seen.r), F32(seen.g), F32(seen.b)) / 255, vec3(wanted.r, wanted.g, wanted.b))
  ours.length() > theirs.length() * 0.7
    and (ours.normalize_or_zero() - theirs.normalize_or_zero()).length() < 0.05
}
