// The panel beside the marsh that holds a card, a list or the easel, and the portrait that only an
// egg's card and the easel put in it.
import browser
import icons { Icon }
import shading { Vec2 }
import ../marsh/land
import ./keys

// The canvas of the latest portrait, for the frame loop to draw on.
pub var portrait: HTMLCanvasElement? = none

// It opens on the side of the marsh that's away from an x. It keeps the arrows for its own
// controls.
pub view Panel(
  title: Str,
  away_from: F32,
  is_hidden: Bool = false,
  on.close,
  children: view(),
  ...aside,
) {
  <aside
    tabindex="-1"
    class.covered={is_hidden}
    aria-label={title}
    class.left={away_from > land.size.x / 2}
    on.keydown={if keys.arrow(event) is not none { event.stop_propagation() }}
    ...
  >
    <header>
      <h2>{title}</h2>
      <button class="ghost icon small" aria-label="Close" on.click={on.close()}>
        <Icon name={icons.x}/>
      </button>
    </header>
    children()
  </aside>
}

// `nib` is where the keys would paint, as a share of the canvas's width and height. The children
// are a caption for the smaller egg.
pub view Portrait(nib: Vec2? = none, children: view(), ...canvas) {
  <figure>
    <canvas class="portrait" on.mount={@portrait = element} ...></canvas>
    if nib is some(at) {
      <div class="crosshair" style.left="{F64(at.x) * 100}%" style.top="{F64(at.y) * 100}%"></div>
    }
    <figcaption>children()</figcaption>
  </figure>
}
