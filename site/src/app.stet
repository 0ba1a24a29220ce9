// The page: it finds a GPU, and then runs the marsh and draws it on each frame.
import browser
import gpu
import graphics
import shading { vec2 }
import extra/gestures
import widgets/tooltips { Tooltips }
import ./draw/eggs { Posed }
import ./draw/portrait
import ./draw/scene { Scene }
import ./page/card { Card }
import ./page/crosshair { Crosshair }
import ./page/easel { Easel }
import ./page/finger
import ./page/following { FamilyList, FollowingBar }
import ./page/frame
import ./page/guide { Guide }
import ./page/header { Header }
import ./page/keys
import ./page/labels { Labels }
import ./page/lens { ZoomButtons }
import ./page/panel
import ./page/pointer
import ./page/sight
import ./page/stage
import ./page/thumbnail
import ./page/tools
import ./page/undo_swap { UndoSwap }
import ./page/your_eggs { YourEggs }

var screen: HTMLCanvasElement? = none
var has_gpu: Bool? = none

// A browser may take its GPU away, as after a long sleep, and then have none for a while.
task find_gpu {
  loop {
    @has_gpu = await gpu.start()
    if @has_gpu == true {
      await gpu.lost()
      @has_gpu = none
    }

    await sleep(2s)
  }
}

task play {
  run while @has_gpu == true and @screen is some(canvas)

  var scene = Scene(), last_frame = await Window.next_frame()
  loop {
    now = await Window.next_frame()

    // A hidden tab gets no frames, so the gap is limited.
    frame.advance(min(now - last_frame, 250.0) / 1000.0)
    last_frame = now
    graphics.resize_to_display(canvas)
    sight.fit(vec2(F32(canvas.client_width), F32(canvas.client_height)))
    scene.draw(canvas, stage.marsh, frame.overlay(), lens.camera, F32(now / 1000.0))
    draw_portrait(edit scene)
    for picture in thumbnail.showing() {
      scene.draw_thumbnail(picture.canvas, stage.marsh.commons.ledger.eggs[picture.egg].pattern)
    }
  }
}

fn draw_portrait(edit scene: Scene) {
  canvas = panel.portrait else return
  if tools.tool == :paint {
    scene.draw_portrait(
      canvas,
      Posed { pattern: easel.pattern, pose: portrait.subject },
      easel.model?.pattern,
    )
  } else if card.shown is some(story) {
    pose = if story.model is none { portrait.alone } else { portrait.subject }
    scene.draw_portrait(canvas, Posed { pattern: story.pattern, pose }, story.model?.pattern)
  }
}

view Page() {
  <main class="dark" on.keydown={keys.press(event)}>
    <canvas
      id="marsh"
      class="marsh {tools.tool.name}-tool"
      role="application"
      tabindex="0"
      aria-label="A marsh, seen from above. Warblers tend nests of patterned eggs, cuckoos search among them, and earlier years' eggs lie in rows on the shore."
      on.mount={@screen = element}
      on.keydown={if keys.is_tap(event) { crosshair.tap() }}
      on.pointerdown={pointer.press(event)}
      on.pointermove={pointer.move(event)}
      on.pointerup={pointer.lift(event)}
      on.pointercancel={pointer.cancel(event)}
      on.touchend={finger.lift(event, @screen)}
      on.wheel.prevent={lens.follow(gestures.wheel(event, always_zooms: true))}
    ></canvas>
    if @has_gpu == false {
      <p class="no-gpu">"This page needs a browser that has WebGPU."</p>
    } else {
      <Labels/>
      <Crosshair/>
      // It comes next after the marsh, so that one Tab reaches it.
      <Card/>
      <Header/>
      <UndoSwap/>
      <FollowingBar/>
      if tools.tool == :paint {
        <Easel on.close={tools.take_up(:look)} on.slip={tools.watch(value)}/>
      }
      <FamilyList/>
      <YourEggs/>
      <p class="hint">{tools.hint}</p>
      <ZoomButtons/>
    }
    <Guide/>
    <Tooltips/>
  </main>
}
