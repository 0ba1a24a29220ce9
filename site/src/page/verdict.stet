// Shows how a host weighs an egg: her suspicion, the limit that it sets, and where the egg falls.
import ../marsh/kin
import ../marsh/warbler { Warbler }
import ../rules/look { Look }
import ./linked_words { LinkedWords }
import ./stage
import ./story
import ./words { Phrase }

// The oddness at the right end of the scale.
const scale_end = 300

fn percent(oddness: Int) -> Int { min(oddness, scale_end) * 100 / scale_end }

// For the card of an egg in her nest. Once it has come through her last look, her mind no longer
// matters.
pub view Verdict(host: Warbler, egg: Look) {
  <div class="verdict">
    <p class="host"><LinkedWords phrase={background(host)}/></p>
    if stage.marsh.commons.ledger.is_hatching {
      <p class="ruling">"She has taken her last look, and kept it."</p>
    } else {
      <Ruling host={host} egg={egg} advice={none}/>
    }
  </div>
}

// For the easel, where the egg isn't in her nest yet, and no name opens a card.
pub view Forecast(host: Warbler, egg: Look, advice: Str?) {
  <div class="verdict">
    <p class="host">{words.plain(background(host))}</p>
    <Ruling host={host} egg={egg} advice={advice}/>
  </div>
}

fn background(host: Warbler) -> Phrase {
  story.background(host, kin.mother_of(stage.marsh, host.id), stage.marsh.commons.ledger.year)
}

view Ruling(host: Warbler, egg: Look, advice: Str?) {
  (has_learned, is_kept) = (host.mind.memory is not none, host.mind.accepts(egg))

  if has_learned {
    <div class="scale" aria-hidden="true">
      <div class="allowed" style.width="{percent(host.mind.tolerance())}%"></div>
      <div class="egg" style.left="{percent(host.mind.oddness(egg))}%"></div>
    </div>
    <p class="figures">
      <span>"Oddness {host.mind.oddness(egg)}"</span>
      <span>"Her limit {host.mind.tolerance()}"</span>
      <span>"Suspicion {host.mind.suspicion}%"</span>
    </p>
  }
  <p class="ruling" class.rejected={not is_kept}>
    {ruling(has_learned, is_kept)}
    if advice is some(remarks) { <span class="advice">" {remarks}"</span> }
  </p>
}

table ruling(has_learned: Bool, is_kept: Bool) -> Str {
  false | _     => "She’s still laying her first clutch, and will learn whatever is in it."
  true  | true  => "She would keep it."
  true  | false => "She would throw it out."
}
