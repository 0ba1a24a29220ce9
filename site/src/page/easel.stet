// The easel, where the viewer paints an egg for one nest.
import icons { Icon }
import shading { Vec2, vec2 }
import extra/undo { History }
import ../draw/portrait
import ../marsh/painting { Painting, Touch }
import ../rules/ledger { NestId }
import ../rules/marks { Brush }
import ./names
import ./panel { Panel, Portrait }
import ./stage
import ./story
import ./verdict { Verdict }

// The painting outlasts the panel, so that it can be tried on another host.
var work = Painting {}
var history = History<List<marks.Mark>>.new(max_steps: 100)
var brush = Brush.speckle
var touch: Touch? = none
pub var nest: NestId = 7

pub live pattern = @work.pattern()
pub live model = story.memory_of(stage.marsh.warblers[@nest])

pub fn aim_at(chosen: NestId) { @nest = chosen }

fn aim_along(steps: Int) { @nest = (@nest + steps).floor_mod(ledger.nest_count) }

fn on_shell(event: PointerEvent) -> Vec2 {
  at = vec2(F32(event.x / event.width), F32(event.y / event.height)) * portrait.size
  (at - portrait.subject.at) / portrait.subject.size
}

fn start_stroke(event: PointerEvent) {
  @history.record(@work.marks)
  started = Touch { brush: @brush, at: on_shell(event) }
  @work.touch(started)
  @touch = started
}

fn continue_stroke(event: PointerEvent) {
  var moving = @touch else return
  @work.drag(edit moving, on_shell(event))
  @touch = moving
}

fn wipe() { @history.change(edit @work.marks, all => all.clear()) }

// `on.slip` gets the id of the new egg.
pub view Easel(on.close, on.slip: Size) {
  live host = stage.marsh.warblers[@nest]
  live advice = @host.mind.memory.map(
    memory => painting.advice(@pattern.look, memory) else "That’s a fine likeness."
  )

  <Panel title="Paint an egg" nest={@nest} on.close={on.close()}>
    <Portrait
      model_label={@model?.label}
      aria-label="Your egg. Drag across it to paint."
      on.pointerdown={start_stroke(event)}
      on.pointermove={continue_stroke(event)}
      on.pointerup={@touch = none}
      on.pointercancel={@touch = none}
    />
    <Brushes/>
    <div class="dyes">
      <label>
        "Color" <input class="hue" type="range" min="0" max="100" value={edit @work.hue}/>
      </label>
      <label>
        "Depth" <input class="depth" type="range" min="0" max="100" value={edit @work.depth}/>
      </label>
      <label>
        "Ink" <input class="ink" type="range" min="0" max="100" value={edit @work.ink}/>
      </label>
    </div>
    <Verdict host={@host} egg={@pattern.look} advice={@advice}/>
    <div class="choice">
      <button
        class="icon"
        aria-label="Previous nest"
        data-tip="Previous nest"
        on.click={aim_along(-1)}
      >
        <Icon name={icons.chevron_left}/>
      </button>
      <button
        class="primary"
        disabled={not stage.marsh.are_nests_open()}
        on.click={if stage.slip_in(@nest, @pattern) is some(egg) { on.slip(egg) }}
      >
        "Slip it into {names.warbler(@host.id)}’s nest"
      </button>
      <button class="icon" aria-label="Next nest" data-tip="Next nest" on.click={aim_along(1)}>
        <Icon name={icons.chevron_right}/>
      </button>
    </div>
  </Panel>
}

view Brushes() {
  <div class="brushes">
    <div class="segmented" role="group" aria-label="Brush">
      for choice in Brush.all {
        <button class="small" aria-pressed={@brush == choice} on.click={@brush = choice}>
          {choice.label}
        </button>
      }
    </div>
    <button
      class="ghost icon small"
      aria-label="Undo"
      data-tip="Undo"
      disabled={not @history.can_undo()}
      on.click={@history.undo(edit @work.marks)}
    >
      <Icon name={icons.undo_2}/>
    </button>
    <button
      class="ghost icon small"
      aria-label="Wipe clean"
      data-tip="Wipe clean"
      disabled={@work.marks.is_empty()}
      on.click={wipe()}
    >
      <Icon name={icons.eraser}/>
    </button>
  </div>
}
