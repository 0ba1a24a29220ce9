// The page: it finds a GPU, and draws the marsh on each frame.
import browser
import gpu
import graphics
import shading { vec2 }
import ./draw/camera { Camera }
import ./draw/scene { Scene }
import ./marsh/marsh { Marsh }

var marsh = Marsh.under_way(choose_seed())
var screen: HTMLCanvasElement? = none
var has_gpu: Bool? = none

// Each visit gets a new marsh, unless the address asks for one, as in /?seed=7.
fn choose_seed() -> Int {
  (_, asked) = Window.address().cut_text("?seed=")
  asked?.to_int() else Random.below(1_000_000)
}

// A browser may take its GPU away, as after a long sleep, and then have none for a while.
task find_gpu {
  loop {
    @has_gpu = await gpu.start()
    if @has_gpu == true {
      await gpu.lost()
      @has_gpu = none
    }

    await sleep(2s)
  }
}

task play {
  run while @has_gpu == true and @screen is some(canvas)

  var scene = Scene(), camera = Camera(), last_frame = await Window.next_frame()
  loop {
    now = await Window.next_frame()

    // A hidden tab gets no frames, so the gap is limited.
    @marsh.run_for(min(now - last_frame, 250.0) / 1000.0)
    last_frame = now
    graphics.resize_to_display(canvas)
    camera.resize(vec2(F32(canvas.client_width), F32(canvas.client_height)))
    scene.draw(canvas, @marsh, camera, F32(now / 1000.0))
  }
}

view Page() {
  <main>
    <canvas
      class="marsh"
      role="img"
      aria-label="A marsh, seen from above"
      on.mount={@screen = element}
    ></canvas>
    if @has_gpu == false {
      <p class="no-gpu">"This page needs a browser that has WebGPU."</p>
    }
  </main>
}
