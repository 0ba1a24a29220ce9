// The keys that stand in for a pointer, on the marsh and on the easel.
import shading { Vec2, vec2 }

// The way that an arrow points. With Alt or the like, it's the browser's own shortcut.
pub fn arrow(event: KeyEvent) -> Vec2? {
  if event.alt or event.ctrl or event.meta { return none }
  match event.key {
    "ArrowLeft" => vec2(-1, 0)
    "ArrowRight" => vec2(1, 0)
    "ArrowUp" => vec2(0, -1)
    "ArrowDown" => vec2(0, 1)
    else => none
  }
}

pub fn is_tap(event: KeyEvent) -> Bool { event.key is "Enter" | " " and not event.repeat }
