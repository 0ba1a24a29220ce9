// The Undo swap button, which Ctrl+Z and Cmd+Z also press.
import icons { Icon }
import ./hand
import ./stage
import ./tools

live is_lit = tools.tool == :swap and hand.seat is none and stage.marsh.can_undo_swap()

pub fn press() {
  if @is_lit { stage.undo_swap() }
}

// It's only marked as disabled, so that it keeps the keyboard's focus when a press dims it.
pub view UndoSwap() {
  if tools.tool != :swap { return }

  <button class="undo-swap" aria-disabled={not @is_lit} on.click={press()}>
    <Icon name={icons.undo_2}/>
    "Undo swap"
  </button>
}
