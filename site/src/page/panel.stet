// A panel beside the marsh, with a portrait of an egg in it.
import browser
import icons { Icon }
import ../marsh/land
import ../rules/ledger { NestId }

// The canvas of the panel that's open, for the frame loop to draw on.
pub var portrait: HTMLCanvasElement? = none

// It opens on the side that's away from the nest in question.
pub view Panel(title: Str, nest: NestId?, on.close, children: view()) {
  <aside
    aria-label={title}
    class.left={nest is some(shown) and land.column(shown) > land.size.x / 2}
  >
    <header>
      <h2>{title}</h2>
      <button class="ghost icon small" aria-label="Close" on.click={on.close()}>
        <Icon name={icons.x}/>
      </button>
    </header>
    children()
  </aside>
}

pub view Portrait(model_label: Str?, ...canvas) {
  <figure>
    <canvas class="portrait" role="img" on.mount={@portrait = element} ...></canvas>
    if model_label is some(label) { <figcaption>{label}</figcaption> }
  </figure>
}
