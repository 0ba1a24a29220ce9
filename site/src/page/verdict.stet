// Shows how a host weighs an egg: her suspicion, the limit that it sets, and where the egg falls.
import ../marsh/kin
import ../marsh/warbler { Warbler }
import ../rules/look { Look }
import ./card { Words }
import ./stage
import ./story
import ./words

// The oddness at the right end of the scale.
const scale_end = 300

fn percent(oddness: Int) -> Int { min(oddness, scale_end) * 100 / scale_end }

// An egg `has_passed` once it has come through her last look, and then her mind no longer matters.
pub view Verdict(
  host: Warbler,
  egg: Look,
  advice: Str? = none,
  has_passed: Bool = false,
  has_links: Bool = false,
) {
  mother = kin.mother_of(stage.marsh, host.id)
  background = story.background(host, mother, stage.marsh.commons.ledger.year)

  <div class="verdict">
    <p class="host">
      if has_links { <Words phrase={background}/> } else { {words.plain(background)} }
    </p>
    if has_passed {
      <p class="ruling">"She has taken her last look, and kept it."</p>
    } else if host.mind.memory is none {
      <p class="ruling">
        "She’s still laying her first clutch, and will learn whatever is in it."
        if advice is some(words) { <span class="advice">" {words}"</span> }
      </p>
    } else {
      is_kept = host.mind.accepts(egg)
      <div class="scale" aria-hidden="true">
        <div class="allowed" style.width="{percent(host.mind.tolerance())}%"></div>
        <div class="egg" style.left="{percent(host.mind.oddness(egg))}%"></div>
      </div>
      <p class="figures">
        <span>"Oddness {host.mind.oddness(egg)}"</span>
        <span>"Her limit {host.mind.tolerance()}"</span>
        <span>"Suspicion {host.mind.suspicion}%"</span>
      </p>
      <p class="ruling" class.rejected={not is_kept}>
        if is_kept { "She would keep it." } else { "She would throw it out." }
        if advice is some(words) { <span class="advice">" {words}"</span> }
      </p>
    }
  </div>
}
