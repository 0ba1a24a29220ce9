// The rows of eggs on the shore, each in a furrow in the sand.
import gpu
import graphics { RenderPass }
import shading { Quad, Rgba, Vec2, abs, noise, smoothstep, srgb, vec2 }
import ../marsh/land
import ../marsh/marsh { Marsh }
import ../marsh/shore { Exhibit }
import ../rules/ledger { Fate }
import ./eggs { Eggs, Pose, Posed }
import ./shot { Shot }

pub const damp_sand = srgb(0x4a3c2a)
pub const slate = srgb(0x232b40)
pub const gold = srgb(0xffc83c)
const dry_ridge = srgb(0xd2bd94)

// A forgery shares a slate with the signature that it copied. The slate's rim is gold if it
// hatched.
data Slate { at: Vec2, rim: F32, opacity: F32 }

const slate_half = vec2(3.85, 3.15)
const furrow_half = vec2(72.5, 2.9)

pub fn draw(edit pass: RenderPass, edit painter: Eggs, marsh: Marsh, shot: Shot) {
  (top, height) = (pass.camera.top_left.y, pass.camera.size.y)
  var furrows = List<F32>(), slates = List<Slate>(), shown = List<Posed>()
  for row in shore.between(marsh.shore, top, top + height, marsh.now) {
    y = shore.row_y(row.year, marsh.now)
    furrows.push(y)
    for exhibit in row.exhibits { shown.push(posed(marsh, exhibit, y)) }
    for nest in 0..ledger.nest_count {
      fates = row.exhibits
        .filter(exhibit => exhibit.is_forgery and exhibit.nest == nest)
        .map(exhibit => marsh.commons.ledger.eggs[exhibit.egg].fate)
      if fates.is_empty() { continue }
      rim: F32 = if fates.has(Fate.hatched) { 1 } else { 0 }
      slates.push(Slate { at: vec2(land.column(nest), y), rim, opacity: opacity(y) })
    }
  }

  middle = (land.column(0) + land.column(ledger.nest_count - 1)) / 2
  pass.draw_quads(
    gpu.Buffer.of(furrows),
    :alpha,
    y => Quad.rectangle(vec2(middle, y), furrow_half * 2 + 2, 0),
    (pixel, y) => furrow(pixel.position_2d(), vec2(middle, y)),
  )
  pass.draw_quads(
    gpu.Buffer.of(slates),
    :alpha,
    piece => Quad.rectangle(piece.at, slate_half * 2 + 1, 0),
    (pixel, piece) => piece.color_at(pixel.position_2d(), shot),
  )
  painter.draw(edit pass, shown, shot)
}

// A new row fades in as it comes out of the water.
fn opacity(y: F32) -> F32 {
  smoothstep(shore.first_row_y - shore.row_spacing, shore.first_row_y - 2, y)
}

fn posed(marsh: Marsh, exhibit: Exhibit, y: F32) -> Posed {
  pose = Pose { at: exhibit.at(y), size: exhibit.size, opacity: opacity(y) }
  Posed { pattern: marsh.commons.ledger.eggs[exhibit.egg].pattern, pose }
}

// The distance to a rectangle with round corners, which is negative inside.
fn rounded_box(offset: Vec2, half: Vec2, corner: F32) -> F32 {
  (offset.abs() - half + corner).max(Vec2.zero()).length() - corner
}

// Its upper wall is in shadow, and its lower lip catches the sun.
fn furrow(at: Vec2, middle: Vec2) -> Rgba {
  offset = at - middle
  outside = rounded_box(offset, furrow_half, 2.8) + (noise(at * 0.7) - 0.5) * 0.35
  depth = smoothstep(0.25, -0.5, outside) * (0.5 - offset.y * 0.07)
  lip = smoothstep(0.45, 0, abs(outside - 0.25)) * smoothstep(0, 2, offset.y) * 0.4
  damp_sand.mix(dry_ridge, lip / max(lip + depth, 0.001))
    .with_alpha(max(depth, lip) * opacity(middle.y))
}

fn Slate.color_at(self, at: Vec2, shot: Shot) -> Rgba {
  outside = rounded_box(at - @at, slate_half, 1.7)
  stone = slate * (0.8 + noise(at * 2.5) * 0.5)
  stone.mix(gold, @rim * shot.coverage(-outside - 0.3))
    .with_alpha(shot.coverage(outside) * @opacity)
}
