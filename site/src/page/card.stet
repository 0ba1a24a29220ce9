// The egg that the viewer has picked to look at, and the card that tells its story.
import shading { Vec2 }
import ../rules/ledger
import ./panel { Panel, Portrait }
import ./stage
import ./story { Story }
import ./verdict { Verdict }

pub var chosen: Size? = none
pub live shown = @chosen.map(id => Story.of(stage.marsh, id))
pub live nest = @chosen.map(id => ledger.nest_of(stage.marsh.commons.ledger.eggs[id].seat))

pub fn choose_at(at: Vec2) { @chosen = stage.marsh.egg_under(at) }

pub fn choose(egg: Size) { @chosen = egg }

pub fn close() { @chosen = none }

pub view Card() {
  story = @shown else return

  <Panel title="Whose egg is this?" nest={@nest} on.close={close()}>
    <Portrait model_label={story.model?.label} role="img" aria-label="The egg, close up"/>
    <div>
      <p class="mother">{story.mother}</p>
      <p class="fate">{story.fate}</p>
    </div>
    if story.host is some(host) {
      <Verdict
        host={host}
        egg={story.pattern.look}
        has_passed={stage.marsh.commons.ledger.is_hatching}
      />
    }
  </Panel>
}
