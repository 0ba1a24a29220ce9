// The rows of eggs on the shore, each in a furrow in the sand.
import gpu
import graphics { RenderPass }
import shading { Quad, Rgb, Rgba, Vec2, abs, noise, rgb, smoothstep, srgb, vec2, white }
import ../marsh/kin
import ../marsh/land
import ../marsh/marsh { Marsh }
import ../marsh/shore { Exhibit }
import ../marsh/threads { Thread }
import ../rules/ledger { Fate }
import ../rules/lineage { Family }
import ./eggs { Eggs, Pose, Posed }
import ./rings { Ring }
import ./shot { Shot }
import ./signs
import ./stroke { Stroke }

pub const damp_sand = srgb(0x4a3c2a)
pub const slate = srgb(0x232b40)
pub const gold = srgb(0xffc83c)
const dry_ridge = srgb(0xd2bd94)
const dusk = rgb(0.15, 0.15, 0.18)

// A forgery shares a slate with the signature that it copied. The slate's rim is gold if it
// hatched.
data Slate { at: Vec2, rim: F32, opacity: F32 }

const slate_half = vec2(3.85, 3.15)
const furrow_half = vec2(72.5, 2.9)

pub fn draw(
  edit pass: RenderPass,
  edit painter: Eggs,
  marsh: Marsh,
  followed: Family?,
  shot: Shot,
) {
  (top, height) = (pass.camera.top_left.y, pass.camera.size.y)
  var furrows = List<F32>(), slates = List<Slate>(), seals = List<Ring>()
  var shown = List<Posed>(), bright = List<Posed>()
  for row in shore.between(marsh.shore, top, top + height, marsh.now) {
    y = shore.row_y(row.year, marsh.now)
    furrows.push(y)
    for exhibit in row.exhibits {
      is_kin = followed is some(family) and kin.family_of(marsh, exhibit.egg) == family
      edit group = if is_kin { bright } else { shown }
      group.push(posed(marsh, exhibit, y))
    }

    for nest in 0..ledger.nest_count {
      forgeries = row.exhibits.filter(exhibit => exhibit.is_forgery and exhibit.nest == nest)
      if forgeries.is_empty() { continue }
      hatched =
        forgeries.filter(exhibit => marsh.commons.ledger.eggs[exhibit.egg].fate == Fate.hatched)
      if forgeries.size > 1 { seals += hatched.flat_map(exhibit => seal(exhibit, y)) }
      rim: F32 = if hatched.is_empty() { 0 } else { 1 }
      slates.push(Slate { at: vec2(land.column(nest), y), rim, opacity: opacity(y) })
    }
  }

  middle = (land.column(0) + land.column(ledger.nest_count - 1)) / 2
  pass.draw_quads(
    gpu.Buffer.of(furrows),
    :alpha,
    y => Quad.rectangle(vec2(middle, y), furrow_half * 2 + 2, 0),
    (pixel, y) => furrow(pixel.position_2d(), vec2(middle, y)),
  )
  pass.draw_quads(
    gpu.Buffer.of(slates),
    :alpha,
    piece => Quad.rectangle(piece.at, slate_half * 2 + 1, 0),
    (pixel, piece) => piece.color_at(pixel.position_2d(), shot),
  )
  painter.draw(edit pass, shown, shot)
  if followed is some(family) {
    pass.fill_with_alpha(:multiply, pixel => shade(pixel.position_2d()).opaque())
    strands = threads.between(marsh, family, top, top + height).map(strand)
    stroke.draw(edit pass, gpu.Buffer.of(strands), shot)
    painter.draw(edit pass, bright, shot)
  }

  rings.draw(edit pass, seals, shot)
}

// Where several forgeries share a slate, a gold spot marks any that hatched.
pub fn seal_at(exhibit: Exhibit, y: F32) -> Vec2 { exhibit.at(y) + vec2(0.62, 0) * exhibit.size }

fn seal(exhibit: Exhibit, y: F32) -> List<Ring> {
  (at, radius) = (seal_at(exhibit, y), exhibit.size * 0.36)
  [Ring.disc(at, radius * 1.35, slate, opacity(y)), Ring.disc(at, radius, gold, opacity(y))]
}

// While a family is followed, the whole shore is dimmed, and then its own eggs are drawn on top.
fn shade(at: Vec2) -> Rgb {
  white.mix(dusk, smoothstep(0, 2, at.y - land.waterline(at.x)))
}

// One that stays in its row bows out, to pass the eggs between its ends.
fn strand(thread: Thread) -> Stroke {
  color = signs.kindred
  bend: F32 = if abs(thread.to.y - thread.from.y) < shore.row_spacing / 2 { 3.5 } else { 0 }
  Stroke { from: thread.from, to: thread.to, width: 0.26, root: color, tip: color, bend }
}

// A new row fades in as it comes out of the water.
fn opacity(y: F32) -> F32 {
  smoothstep(shore.first_row_y - shore.row_spacing, shore.first_row_y - 2, y)
}

fn posed(marsh: Marsh, exhibit: Exhibit, y: F32) -> Posed {
  pose = Pose { at: exhibit.at(y), size: exhibit.size, opacity: opacity(y) }
  Posed { pattern: marsh.commons.ledger.eggs[exhibit.egg].pattern, pose }
}

// The distance to a rectangle with round corners, which is negative inside.
fn rounded_box(offset: Vec2, half: Vec2, corner: F32) -> F32 {
  (offset.abs() - half + corner).max(Vec2.zero()).length() - corner
}

// Its upper wall is in shadow, and its lower lip catches the sun.
fn furrow(at: Vec2, middle: Vec2) -> Rgba {
  offset = at - middle
  outside = rounded_box(offset, furrow_half, 2.8) + (noise(at * 0.7) - 0.5) * 0.35
  depth = smoothstep(0.25, -0.5, outside) * (0.5 - offset.y * 0.07)
  lip = smoothstep(0.45, 0, abs(outside - 0.25)) * smoothstep(0, 2, offset.y) * 0.4
  damp_sand.mix(dry_ridge, lip / max(lip + depth, 0.001))
    .with_alpha(max(depth, lip) * opacity(middle.y))
}

fn Slate.color_at(self, at: Vec2, shot: Shot) -> Rgba {
  outside = rounded_box(at - @at, slate_half, 1.7)
  stone = slate * (0.8 + noise(at * 2.5) * 0.5)
  stone.mix(gold, @rim * shot.coverage(-outside - 0.3))
    .with_alpha(shot.coverage(outside) * @opacity)
}
