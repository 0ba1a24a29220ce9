// The family that the viewer is following, whatever the tool, and the list of its birds.
import icons { Icon }
import ../marsh/kin
import ../rules/lineage { Family }
import ./life
import ./linked_words { LinkedWords }
import ./lists { ListPanel, Listing, Outcome }
import ./stage
import ./thumbnail { Thumbnail }
import ./words

pub var family: Family? = none

// The list takes the side that the card had.
var found_at: F32 = 0

pub fn start(chosen: Family, x: F32) {
  (@family, @found_at) = (chosen, x)
  lists.show(:family)
}

pub fn stop() {
  @family = none
  lists.close(:family)
}

pub view FollowingBar() {
  followed = @family else return

  <div class="following" role="group" aria-label="Following">
    <button
      class="ghost small"
      aria-pressed={lists.showing == Listing.family}
      on.click={lists.toggle(:family)}
    >
      <Icon name={icons.list}/>
      <span>{title(followed)}</span>
    </button>
    <button
      class="ghost small"
      on.click={
        stop()
        Window.focus("marsh")
      }
    >
      "Stop following"
    </button>
  </div>
}

fn title(followed: Family) -> Text {
  match followed {
    :stranger(id) => "{words.plain(words.bird(stage.marsh, id))}’s family"
    :painting(_) => "Your egg’s family"
  }
}

pub view FamilyList() {
  if @family is some(followed) { <Roll key={followed} followed={followed}/> }
}

view Roll(followed: Family) {
  live members = kin.members(stage.marsh, followed)
  live prospects = life.prospects(stage.marsh, followed)

  <ListPanel listing={:family} title="The family" away_from={@found_at}>
    view heading() {
      if followed is :painting(egg) {
        <div class="line">
          <Thumbnail egg={egg} label="Your painting"/>
          <div>
            <p>"From your egg of year {stage.marsh.commons.ledger.eggs[egg].year}"</p>
            <Outcome egg={egg}/>
          </div>
        </div>
      }
      <p class="prospects" role="status">{@prospects}</p>
    }
    for id in @members row_height 60 { <Member id={id}/> }
  </ListPanel>
}

view Member(id: Int) {
  live name = words.bird(stage.marsh, id)
  live years = life.years(stage.marsh, id)
  live eggs = kin.eggs_of(stage.marsh, id)
  live is_cuckoo = stage.marsh.birds[id].is_cuckoo()

  <li class="member">
    <div class="line">
      if not @is_cuckoo and @eggs.first() is some(egg) {
        <Thumbnail egg={egg} label="Her first egg"/>
      }
      <p class="who"><LinkedWords phrase={@name}/> <small>{@years}</small></p>
    </div>
    if @is_cuckoo {
      for egg in @eggs {
        <div class="line"><Thumbnail egg={egg} label="Her egg"/> <Outcome egg={egg}/></div>
      }
    }
  </li>
}
