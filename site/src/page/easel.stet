// The easel, where the viewer paints an egg for one nest.
import icons { Icon }
import shading { Vec2, vec2 }
import extra/undo { History }
import ../draw/portrait
import ../marsh/advice
import ../marsh/land
import ../marsh/painting { Painting, Touch }
import ../marsh/room { Room }
import ../rules/ledger { NestId }
import ../rules/marks { Brush }
import ./finger
import ./keys
import ./names
import ./panel { Panel, Portrait }
import ./stage
import ./story
import ./verdict { Forecast }
import ./words

// How far an arrow moves the brush.
const key_step: F32 = 0.125

// The painting outlasts the panel, so that it can be tried on another host.
var work = Painting {}
var history = History<List<marks.Mark>>.new(max_steps: 100)
var brush = Brush.speckle
pub var nest: NestId = 7

pub live pattern = @work.pattern()
pub live model = story.memory_of(stage.marsh.warblers[@nest])

pub fn aim_at(chosen: NestId) { @nest = chosen }

fn aim_along(steps: Int) { @nest = (@nest + steps).floor_mod(ledger.nest_count) }

fn on_shell(event: PointerEvent) -> Vec2 {
  at = vec2(F32(event.x / event.width), F32(event.y / event.height)) * portrait.size
  (at - portrait.subject.at) / portrait.subject.size
}

// The brush while it's down. `pointer` is the finger or mouse that holds it, or none for a key, and
// `has_marked` says whether it has left anything to undo.
data HeldBrush { pointer: Int?, touch: Touch, has_marked: Bool = false }

fn begin(pointer: Int?, at: Vec2) -> HeldBrush {
  var held = HeldBrush { pointer, touch: Touch { brush: @brush, at } }
  earlier = @work.marks
  @work.touch(held.touch)
  remember(edit held, earlier)
  held
}

fn extend(edit held: HeldBrush, to: Vec2) {
  earlier = @work.marks
  @work.drag(edit held.touch, to)
  remember(edit held, earlier)
}

// A stroke becomes a step in the history with its first mark.
fn remember(edit held: HeldBrush, earlier: [marks.Mark]) {
  if held.has_marked or @work.marks == earlier { return }
  @history.record(earlier)
  held.has_marked = true
}

fn wipe() { @history.change(edit @work.marks, all => all.clear()) }

// `on.slip` gets the id of the new egg.
pub view Easel(on.close, on.slip: Size) {
  live host = stage.marsh.warblers[@nest]
  live room = Room.of(@work)
  live remarks = advice.remarks(@pattern.look, @work.is_bare(), @room, @host.mind.memory)

  <Panel title="Paint an egg" away_from={land.column(@nest)} on.close={on.close()}>
    <Shell/>
    <Brushes/>
    <div class="dyes">
      <label>
        "Color" <input class="hue" type="range" min="0" max="100" value={edit @work.hue}/>
      </label>
      <label>
        "Depth" <input class="depth" type="range" min="0" max="100" value={edit @work.depth}/>
      </label>
      <label>
        "Ink" <input class="ink" type="range" min="0" max="100" value={edit @work.ink}/>
      </label>
    </div>
    <Forecast host={@host} egg={@pattern.look} advice={@remarks}/>
    <div class="choice">
      <button
        class="icon"
        aria-label="Previous nest"
        data-tip="Previous nest"
        on.click={aim_along(-1)}
      >
        <Icon name={icons.chevron_left}/>
      </button>
      <button
        class="primary"
        disabled={not stage.marsh.are_nests_open()}
        on.click={if stage.slip_in(@nest, @pattern) is some(egg) { on.slip(egg) }}
      >
        "Slip it into {names.warbler(@host.id)}’s nest"
      </button>
      <button class="icon" aria-label="Next nest" data-tip="Next nest" on.click={aim_along(1)}>
        <Icon name={icons.chevron_right}/>
      </button>
    </div>
  </Panel>
}

// The held brush belongs to this view, so that a stroke ends if the easel closes.
view Shell() {
  var held: HeldBrush? = none
  var nib = Vec2.zero()

  fn lift(event: PointerEvent) {
    if @held?.pointer == event.id { @held = none }
  }

  fn press_key(event: KeyEvent) {
    from = @nib
    if keys.is_tap(event) {
      _ = begin(none, from)
    } else {
      way = keys.arrow(event) else return
      @nib = (from + way * key_step).max(vec2(-0.75, -1)).min(vec2(0.75, 1))
      if event.shift {
        var step = begin(none, from)
        extend(edit step, @nib)
      }
    }

    event.prevent_default()
  }

  <Portrait
    nib={(portrait.subject.at + @nib * portrait.subject.size) / portrait.size}
    role="application"
    tabindex="0"
    aria-label="Your egg. Drag across it to paint, or hold Shift and use the arrows."
    on.keydown={press_key(event)}
    on.pointerdown={
      if @held is none and event.button == 0 { @held = begin(event.id, on_shell(event)) }
    }
    on.pointermove={
      if edit @held is some(down) and down.pointer == event.id {
        extend(edit down, on_shell(event))
      }
    }
    on.pointerup={lift(event)}
    on.pointercancel={lift(event)}
    on.touchend={finger.lift(event, panel.portrait)}
  >
    if @model is some(model) { {words.plain(model.label)} }
  </Portrait>
}

view Brushes() {
  <div class="brushes">
    <div class="segmented" role="group" aria-label="Brush">
      for choice in Brush.all {
        <button class="small" aria-pressed={@brush == choice} on.click={@brush = choice}>
          {choice.label}
        </button>
      }
    </div>
    <button
      class="ghost icon small"
      aria-label="Undo"
      data-tip="Undo"
      disabled={not @history.can_undo()}
      on.click={@history.undo(edit @work.marks)}
    >
      <Icon name={icons.undo_2}/>
    </button>
    <button
      class="ghost icon small"
      aria-label="Wipe clean"
      data-tip="Wipe clean"
      disabled={@work.is_bare()}
      on.click={wipe()}
    >
      <Icon name={icons.eraser}/>
    </button>
  </div>
}
