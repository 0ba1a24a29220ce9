// What the viewer's tools add to each frame: how far the marsh runs, and what's drawn over it.
import ../draw/scene { Overlay }
import ../draw/signs
import ./card
import ./easel
import ./following
import ./hand
import ./pointer
import ./stage
import ./tools

pub fn advance(seconds: F64) {
  stage.fly_decoy(if tools.tool == :decoy { pointer.place() } else { none }, seconds)
  stage.advance(seconds, is_marsh_waiting())
}

// A painter is only waited for while there are full clutches to copy.
fn is_marsh_waiting() -> Bool {
  hand.seat is not none
    or (tools.tool == :paint and stage.marsh.commons.season() is :prowling | :sitting)
}

pub fn overlay() -> Overlay {
  var highlights = card.highlights()
  if tools.tool == :paint { highlights.push(signs.nest_ring(easel.nest)) }
  if hand.target(pointer.place()) is some(seat) { highlights.push(signs.seat_ring(seat)) }

  Overlay { highlights, held: hand.held(pointer.place()), followed: following.family }
}
