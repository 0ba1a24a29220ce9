// Eggs. A shell is one quad, and each of its marks is another.
import gpu
import graphics { RenderPass }
import shading {
  Quad, Rgb, Rgba, Vec2, Vec3, direction, fract, noise, rgb, saturate, smoothstep, sqrt, vec2, vec3,
}
import ../rules/marks { Brush, Mark }
import ../rules/pattern { Pattern }
import ./dyes
import ./shot { Shot }
import ./stroke

// `size` is half of the egg's length. At an `angle` of 0, its point is straight down. A hatched
// egg is drawn as two pieces, whose `half` is -1 for the blunt end and 1 for the point.
pub data Pose {
  at: Vec2,
  size: F32,
  angle: F32 = 0,
  height: F32 = 0,
  opacity: F32 = 1,
  half: F32 = 0,
}

pub data Posed { pattern: Pattern, pose: Pose }

data Shell { pose: Pose, color: Rgb }

// A mark as the GPU takes it. `ragged` goes from 0 for a clean edge to 1 for a blotch's.
data Stain { from: Vec2, to: Vec2, radius: F32, color: Rgb, ragged: F32 }

// The marks of the eggs that were drawn in this frame and the last, so they're only made once.
pub type Eggs {
  recent: Map<Pattern, gpu.Buffer<Stain>> = Map(),
  older: Map<Pattern, gpu.Buffer<Stain>> = Map(),
}

pub fn Eggs.new() -> Eggs { Eggs {} }

pub fn Eggs.start_frame(edit self) { @older = replace(edit @recent, Map()) }

// The eggs of one call shouldn't overlap, since all the marks go on after all the shells.
pub fn Eggs.draw(edit self, edit pass: RenderPass, eggs: [Posed], shot: Shot) {
  shells = gpu.Buffer.of(eggs.map(egg => Shell {
    pose: egg.pose,
    color: dyes.ground(egg.pattern.look.hue, egg.pattern.look.depth),
  }))

  pass.draw_quads(
    shells,
    :alpha,
    shell => shell.pose.shadow_quad(),
    (pixel, shell) => shell.pose.shadow((pixel.uv - 0.5) * 2.8),
  )
  pass.draw_quads(
    shells,
    :alpha,
    shell => shell.pose.quad(vec2(0, 0), 1.1),
    (pixel, shell) => shell.color_at(pixel.position_2d(), shot),
  )
  for egg in eggs {
    pose = egg.pose
    pass.draw_quads(
      @stains_of(egg.pattern),
      :alpha,
      stain => pose.quad(stain.from.mix(stain.to, 0.5), stain.reach() + shot.pixel / pose.size),
      (pixel, stain) => stain.color_at(pose.on_shell(pixel.position_2d()), pose, shot),
    )
  }
}

fn Eggs.stains_of(edit self, pattern: Pattern) -> edit gpu.Buffer<Stain> {
  if not @recent.has(pattern) {
    @recent[pattern] = @older.swap_remove(pattern) else gpu.Buffer.of(pattern.marks().map(stain))
  }

  @recent.get(pattern) else panic("it was just added")
}

fn stain(mark: Mark) -> Stain {
  Stain {
    from: mark.from.vector(),
    to: mark.to.vector(),
    radius: F32(mark.radius) / 1000,
    color: dyes.ink(mark.ink),
    ragged: match mark.brush {
      :blotch => 1
      :speckle => 0.55
      :scrawl => 0
    },
  }
}

// A square on the shell, whose middle and radius are in half lengths.
fn Pose.quad(self, middle: Vec2, radius: F32) -> Quad {
  center = @at + middle.rotate(direction(@angle)) * @size
  Quad.rectangle(center, vec2(2, 2) * (radius * @size), @angle)
}

fn Pose.on_shell(self, at: Vec2) -> Vec2 { (at - @at).rotate(direction(-@angle)) / @size }

fn Pose.shadow_quad(self) -> Quad {
  quad = @quad(vec2(0, 0), 1.4)
  Quad { ..quad, center: @at + stroke.shadow_way * (@size * 0.2 + @height) }
}

fn Pose.shadow(self, on_shell: Vec2) -> Rgba {
  darkness = smoothstep(1.25, 0.7, as_ball(on_shell).length()) * 0.75 / (1 + @height * 0.3)
  stroke.shadow_color.with_alpha(darkness * @opacity * (1 - @half.abs()))
}

// Stretches the egg's outline into a circle of radius 1.
fn as_ball(on_shell: Vec2) -> Vec2 { vec2(on_shell.x / marks.girth(on_shell.y), on_shell.y) }

fn Pose.coverage(self, on_shell: Vec2, shot: Shot) -> F32 {
  past_outline = (as_ball(on_shell).length() - 1) * 0.85
  past_crack = ((fract(on_shell.x * 2.7) - 0.5).abs() * 0.4 - 0.15 - on_shell.y) * @half
  outside = if @half == 0 { past_outline } else { max(past_outline, past_crack) }
  shot.coverage(outside * @size) * @opacity
}

const sun = vec3(-0.38, -0.52, 0.765)
const glint = vec3(-0.27, -0.37, 0.889)

// How a color looks at a place on the shell, which is rounded and has a soft gloss.
fn Pose.lit(self, color: Rgb, on_shell: Vec2) -> Rgb {
  ball = as_ball(on_shell)
  normal = Vec3.of(ball.rotate(direction(@angle)), sqrt(saturate(1 - ball.length_squared())))
  daylight = rgb(1, 0.97, 0.9) * (saturate(normal.dot(sun)) * 0.85)
  gloss = saturate(normal.dot(glint)).powi(70) * 0.22
  color * (daylight + rgb(0.31, 0.28, 0.28)) + gloss
}

fn Shell.color_at(self, at: Vec2, shot: Shot) -> Rgba {
  on_shell = @pose.on_shell(at)
  mottled = @color * (0.93 + noise(on_shell * 5) * 0.09 + noise(on_shell * 45) * 0.05)
  @pose.lit(mottled, on_shell).with_alpha(@pose.coverage(on_shell, shot))
}

fn Stain.reach(self) -> F32 { (@to - @from).length() / 2 + @radius * (1 + @ragged * 0.7) }

fn Stain.color_at(self, on_shell: Vec2, pose: Pose, shot: Shot) -> Rgba {
  line = @to - @from
  along = saturate((on_shell - @from).dot(line) / max(line.length_squared(), 0.000001))
  distance = (on_shell - @from - line * along).length()

  lumps =
    noise((on_shell - @from) / @radius * 1.1 + @from * 40) * 0.75 + noise(on_shell * 24) * 0.25
  radius = @radius * (1 + (lumps - 0.5) * 1.3 * @ragged)
  thinning = 0.97 - @ragged * lumps * 0.2

  // A mark that's narrower than a pixel fades, so that a far egg doesn't look darker than it is.
  inked =
    shot.coverage((distance - radius) * pose.size) * saturate(radius * pose.size * 2.4 / shot.pixel)
  pose.lit(@color, on_shell).with_alpha(inked * thinning * pose.coverage(on_shell, shot))
}
