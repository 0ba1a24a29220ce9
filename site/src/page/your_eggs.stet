// The list of every egg that the viewer has painted.
import ../marsh/kin
import ./card
import ./lists { ListPanel, Outcome }
import ./stage
import ./thumbnail { Thumbnail }

pub view YourEggs() {
  <ListPanel listing={:your_eggs} title="Your eggs" away_from={0}>
    view heading() {
      if stage.paintings.is_empty() {
        <p class="how">
          "You haven’t painted one yet. Choose Paint, tap a nest, and copy its eggs. Then slip yours "
          "in, and see whether it hatches."
        </p>
      }
    }
    for egg in stage.paintings.reversed() row_height 76 { <Painted egg={egg}/> }
  </ListPanel>
}

view Painted(egg: Size) {
  live year = stage.marsh.commons.ledger.eggs[egg].year
  live nests = kin.nests_held(stage.marsh, :painting(egg))

  <li class="painting">
    <Thumbnail egg={egg} label="Your painting"/>
    <div>
      <button class="link" on.click={card.turn_to(:egg(egg))}>"Your egg of year {@year}"</button>
      <Outcome egg={egg}/>
      <p class="holdings">"Its family holds {@nests.with_noun("nest", "nests")}"</p>
    </div>
  </li>
}
