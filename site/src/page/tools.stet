// The viewer's tools, and which one is in use.
import shading { Vec2 }
import ../marsh/land
import ./card
import ./easel
import ./hand
import ./stage

pub table Tool | label: Str | hint: Str {
  look         | "Look"     | "Can you spot a forgery? Tap any egg or bird to learn its story. Drag to see more of the shore."
  decoy        | "Decoy"    | "Fly it over a nest. The host grows stricter, and may turn on her own eggs."
  swap         | "Swap"     | "Drag an egg onto one in another nest, and they trade places. The marsh waits for you."
  paint        | "Paint"    | "Tap a nest to choose a host, then paint an egg to fool her. The marsh waits for you."
}

pub var tool = Tool.look

pub live hint = if @tool is :swap | :paint and not stage.marsh.are_nests_open() {
  "The eggs are hatching. There’ll be new ones in a moment."
} else {
  @tool.hint
}

pub fn take_up(chosen: Tool) {
  @tool = chosen
  hand.let_go()

  // The easel takes the card's place, and starts with the nest that the card was about.
  if chosen == :paint {
    if card.nest is some(nest) { easel.aim_at(nest) }
    card.close()
  }
}

// Once a painted egg is in its nest, the viewer will want to see how it fares.
pub fn watch(egg: Size) {
  take_up(:look)
  card.choose(:egg(egg))
}

// A tap chooses a card's subject with Look, and a nest with Paint.
pub fn choose_at(at: Vec2) {
  if @tool == :look { card.choose_at(at) }
  if @tool == :paint and land.nest_under(at) is some(nest) { easel.aim_at(nest) }
}
