// The keyboard: the whole page's shortcuts, and the keys that stand in for a pointer, on the marsh
// and on the easel.
import shading { Vec2, vec2 }
import extra/gestures
import widgets/shortcuts { Command }
import ./card
import ./crosshair
import ./following
import ./guide
import ./lens
import ./lists
import ./stage { Pace }
import ./tools { Tool }
import ./undo_swap

type Action = use_tool(Tool) | set_pace(Pace) | undo_swap | put_away | open_guide

pub const commands: List<Command<Action>> = [
  Command { id: :use_tool(:look), label: "Look", keys: "1" },
  Command { id: :use_tool(:decoy), label: "Decoy", keys: "2" },
  Command { id: :use_tool(:swap), label: "Swap", keys: "3" },
  Command { id: :use_tool(:paint), label: "Paint", keys: "4" },
  Command { id: :undo_swap, label: "Undo swap", keys: "mod+z" },
  Command { id: :set_pace(:paused), label: "Pause", keys: "p" },
  Command { id: :set_pace(:fast), label: "Hurry", keys: "h" },
  Command { id: :put_away, label: "Put everything away", keys: "escape" },
  Command { id: :open_guide, label: "Field guide", keys: "?" },
]

var listener = shortcuts.Listener()

// The page calls this for every key that no control has kept for itself.
pub fn press(event: KeyEvent) {
  match @listener.press(event, commands) {
    some(:use_tool(tool)) => tools.take_up(tool)
    some(:set_pace(pace)) => stage.toggle_pace(pace)
    some(:undo_swap) => undo_swap.press()
    some(:open_guide) => guide.open()
    some(:put_away) => {
      tools.take_up(:look)
      card.close()
      following.stop()
      lists.close(:your_eggs)
    }
    none => steer_or_zoom(event)
  }
}

// These keys work wherever the focus is. An arrow brings it to the marsh, so that Enter taps there.
fn steer_or_zoom(event: KeyEvent) {
  window = lens.camera.window.to_f64()
  if arrow(event) is some(way) {
    crosshair.steer(if event.shift { way * 5 } else { way })
    Window.focus("marsh")
  } else if gestures.key(KeyEvent { ..event, target_is_self: true }, window.x, window.y)
      is some(motion) {
    lens.follow(motion)
  }
}

// The way that an arrow points. With Alt or the like, it's the browser's own shortcut.
pub fn arrow(event: KeyEvent) -> Vec2? {
  if event.alt or event.ctrl or event.meta { return none }
  match event.key {
    "ArrowLeft" => vec2(-1, 0)
    "ArrowRight" => vec2(1, 0)
    "ArrowUp" => vec2(0, -1)
    "ArrowDown" => vec2(0, 1)
    else => none
  }
}

pub fn is_tap(event: KeyEvent) -> Bool { event.key is "Enter" | " " and not event.repeat }
