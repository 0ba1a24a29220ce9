// The field guide, which explains the picture and lists the keys.
import widgets/dialog { Dialog }
import widgets/shortcuts
import ./keys

var is_open = false

pub fn open() { @is_open = true }

pub view Guide() {
  if not @is_open { return }

  <Dialog aria-label="Field guide" on.close={@is_open = false}>
    <div class="guide">
      // The focus would otherwise go to the button, and scroll a long guide to its end.
      <h2 tabindex="-1" autofocus>"Field guide"</h2>
      <dl class="entries">
        <dt>"Warblers"</dt>
        <dd>
          "Each learns the look of her first clutch, and throws out eggs that stray too far from "
          "it. She can’t know who laid one."
        </dd>
        <dt>"Suspicion"</dt>
        <dd>
          "The arc round a nest grows when its host sees a cuckoo. The longer it is, the stricter "
          "she is, until even her own eggs look wrong."
        </dd>
        <dt>"Cuckoos"</dt>
        <dd>
          "The gray birds compare clutches with their own eggs, which show in a bubble, and "
          "gamble on a good match. If one hatches, the chick pushes out the rest. A cuckoo’s "
          "daughter comes back to the nest that raised her, with a better forgery."
        </dd>
        <dt>"The shore"</dt>
        <dd>
          "Each year leaves a row, with every host’s first egg below her nest. Forgeries share a "
          "slate with it, and the rim is gold if one hatched. If there are several, that one has a "
          "gold spot."
        </dd>
        <dt>"Cards"</dt>
        <dd>
          "With Look, tap an egg or a bird for its card. Any bird’s name there opens hers, even if "
          "she left long ago."
        </dd>
        <dt>"Families"</dt>
        <dd>
          "A family is one stranger or one painted egg, and all that descend from it, whoever "
          "raised them. Press Follow on any card. Pink rings mark its birds and eggs, a thread "
          "joins mothers and daughters on the shore, and a list tells their story. The family’s "
          "button at the top closes and reopens that. Stop following, or Escape, ends it."
        </dd>
        <dt>"Swaps"</dt>
        <dd>
          "While Swap is the tool, Undo swap takes back your latest swap, and so does Ctrl+Z or "
          "Cmd+Z. Press again for the one before, until the eggs start to hatch. The hosts look "
          "over their clutches afterward, and an egg that’s lost stays lost."
        </dd>
        <dt>"Your eggs"</dt>
        <dd>
          "Paint on bare shell, since a blotch or a scrawl rubs out the finer marks that it hides. "
          "If a painted egg hatches, its chick takes over the nest and lays eggs like yours. A "
          "host in her first year will learn whatever you put in her nest before it’s full. The "
          "Your eggs button lists all that you’ve painted, and the nests that their families hold."
        </dd>
      </dl>
      <shortcuts.Sheet commands={keys.commands}/>
      <p class="arrows">
        "The arrows move a crosshair, further with Shift, and Enter taps there. + and − zoom. Tab "
        "goes to a card’s names and buttons, and in a list the arrows scroll. To paint, Tab to your "
        "egg. There Enter dabs, and Shift with an arrow draws."
      </p>
      <button class="primary" on.click={@is_open = false}>"Back to the marsh"</button>
    </div>
  </Dialog>
}
