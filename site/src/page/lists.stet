// The lists, one of which can be open, and the panel that they share.
import ../marsh/kin
import ./card
import ./life
import ./linked_words { LinkedWords }
import ./panel { Panel }
import ./stage
import ./tools
import ./words

pub type Listing = family | your_eggs

var open: Listing? = none

// A card or the easel covers an open list.
pub live showing: Listing? = if card.chosen is none and tools.tool != :paint { @open } else { none }

pub fn show(listing: Listing) {
  if tools.tool == :paint { tools.take_up(:look) }
  card.close()
  @open = listing
  take_focus()
}

pub fn toggle(listing: Listing) {
  if @showing == listing { close(listing) } else { show(listing) }
}

pub fn close(listing: Listing) {
  if @open == listing { @open = none }
}

// If no list is open, the keys go back to the marsh.
pub fn take_focus() { Window.focus(@showing?.name else "marsh") }

// It's only hidden while it isn't showing, so that it keeps the viewer's place.
pub view ListPanel(
  listing: Listing,
  title: Str,
  away_from: F32,
  heading: view(),
  children: view(),
) {
  <Panel
    title={title}
    away_from={away_from}
    is_hidden={@showing != listing}
    on.close={
      close(listing)
      take_focus()
    }
  >
    heading()
    <ol id={listing.name} class="rows" tabindex="0" aria-label={title}>children()</ol>
  </Panel>
}

// An egg's host, its oddness to her and its fate so far.
pub view Outcome(egg: Size) {
  live host = words.warbler(kin.host_of(stage.marsh, egg))
  live oddness = kin.oddness_of(stage.marsh, egg)
  live fate = stage.marsh.commons.ledger.eggs[egg].fate

  <p class="outcome">
    "With "
    <LinkedWords phrase={@host}/>
    if @oddness is some(figure) { ", oddness {figure}" }
    ", {@fate.map(ending => life.label(ending)) else "in the nest"}"
  </p>
}
