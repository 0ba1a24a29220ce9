// The egg or the bird that the viewer has picked to look at, and the card that tells its story.
import shading { Vec2 }
import ../draw/flock
import ../draw/rings { Ring }
import ../draw/signs
import ../marsh/kin
import ../marsh/land
import ../rules/ledger { NestId }
import ./following
import ./life { Life }
import ./linked_words { LinkedWords }
import ./lists
import ./panel { Panel, Portrait }
import ./stage
import ./story { Story }
import ./thumbnail { Thumbnail }
import ./verdict { Verdict }

pub type Subject = egg(Size) | bird(Int)

pub var chosen: Subject? = none

// Where the last bird was as she was chosen. A cuckoo has no nest to place her card by.
var found_at: F32 = 0

pub live shown: Story? = if @chosen is some(:egg(id)) { Story.of(stage.marsh, id) } else { none }
live lived: Life? = if @chosen is some(:bird(id)) { Life.of(stage.marsh, id) } else { none }

pub live nest: NestId? = match @chosen {
  some(:egg(id)) => ledger.nest_of(stage.marsh.commons.ledger.eggs[id].seat)
  some(:bird(id)) => stage.marsh.birds[id].nest
  none => none
}

live column = @nest.map(land.column) else @found_at

// A bird comes before the rest of a nest, which goes to its nearest egg, but not before a shell.
pub fn choose_at(at: Vec2) {
  egg = stage.marsh.egg_under(at)
  is_on_shell = egg is some(id)
    and stage.marsh.place_of(id) is some(middle)
    and (middle - at).length() < land.egg_size
  if not is_on_shell and flock.bird_under(stage.marsh, at) is some(id) {
    choose(:bird(id))
  } else {
    @chosen = egg.map(id => Subject.egg(id))
  }
}

pub fn choose(subject: Subject) {
  @chosen = subject
  if subject is :bird(id) and flock.in_sight(stage.marsh).get(id) is some(bird) {
    @found_at = bird.posture.at.x
  }
}

// The rings that show what the card is about.
pub fn highlights() -> List<Ring> {
  match @chosen {
    some(:egg(id)) => signs.highlight(stage.marsh, id)
    some(:bird(id)) =>
      flock.in_sight(stage.marsh).get(id).map(bird => [signs.bird_ring(bird)].list()) else []
    none => []
  }
}

// For a button that the card will replace or cover, and so has to hand on the keyboard's focus.
pub fn turn_to(subject: Subject) {
  choose(subject)
  Window.focus("card")
}

pub fn close() { @chosen = none }

fn follow(subject: Subject) {
  family = match subject {
    :egg(id) => kin.family_of(stage.marsh, id)
    :bird(id) => stage.marsh.birds[id].family
  }

  following.start(family, @column)
}

pub view Card() {
  subject = @chosen else return

  <Panel
    key={subject}
    id="card"
    title={@lived?.title else "Whose egg is this?"}
    away_from={@column}
    on.close={
      close()
      lists.take_focus()
    }
  >
    if @shown is some(story) { <OfEgg story={story}/> }
    if @lived is some(bird) { <OfBird bird={bird}/> }
    <button class="primary" on.click={follow(subject)}>"Follow"</button>
  </Panel>
}

view OfEgg(story: Story) {
  <Portrait role="img" aria-label="The egg, close up">
    if story.model is some(model) { <LinkedWords phrase={model.label}/> }
  </Portrait>
  <div>
    <p class="mother"><LinkedWords phrase={story.mother}/></p>
    <p class="fate"><LinkedWords phrase={story.fate}/></p>
    if story.care is some(care) { <p class="care"><LinkedWords phrase={care}/></p> }
  </div>
  if story.host is some(host) { <Verdict host={host} egg={story.pattern.look}/> }
}

view OfBird(bird: Life) {
  <p class="years">{bird.years}</p>
  <div class="origin">
    if bird.shell is some(egg) {
      <Thumbnail egg={egg} label="The egg that she hatched from"/>
    }
    <p><LinkedWords phrase={bird.origin}/></p>
  </div>
  <p class="tally">{bird.eggs}</p>
  <p class="daughters"><LinkedWords phrase={bird.daughters}/></p>
}
