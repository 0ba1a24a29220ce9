# Whose Egg Is This

A marsh of eighteen nests, drawn in the browser by WebGPU. Each warbler learns the look of her first clutch, and throws out eggs that stray too far from it. Four cuckoos look into the nests and gamble on the ones that their own eggs might match, and a daughter who hatches comes back with a better forgery. The sight of a cuckoo makes a host stricter, sometimes so strict that she throws out her own egg. A year lasts a minute, and leaves a row of its signatures and forgeries on the shore.

- **Look.** Tap any egg, in a nest or on the shore, to learn whose it is and what becomes of it. Tap a bird to learn where she came from, and how her eggs have fared.
- **Decoy.** Fly a paper cuckoo over a nest. Its host will be harder to fool, and may turn on her own clutch.
- **Swap.** Drag an egg onto one in another nest, and see whether either host notices. If it's let go where no nest shows, as on a panel, a button or the hint, or outside the window, it goes back and leaves nothing to undo. Undo swap, Ctrl+Z or Cmd+Z takes back the latest swap, and then the one before, back to the year's first. It's dimmed while an egg is in hand, and once hatching starts.
- **Paint.** Speckle, blotch and scrawl an egg by hand, and slip it into a nest. If it hatches, its chick takes over that nest and lays eggs like yours. Of two painted chicks in one nest, the one whose egg was slipped in later takes it. Your eggs lists all that you've painted.

Every card has a Follow button for its family, which is one stranger or one painted egg, with every bird and egg descended from it. Descent goes by who laid an egg, and never by the nest. The family's birds and eggs are marked, a thread joins them down the shore, and a list tells their story, until Stop following or Escape.

Drag and zoom to get closer, or to walk down the shore. Show all brings back the first screen, and is lit whenever the view is anywhere else. Every tool works by the keyboard too, where the arrows move a crosshair and Enter taps. Each visit gets a new marsh, and `/?seed=7` always gets the same one. Nothing is saved, so a reload starts afresh.

    stet run     # serves it at http://127.0.0.1:8080
    stet prove   # proves the claims
    stet test    # runs the tests, which takes about twenty minutes, since many draw the page in software

## The rules, and what's proved

An egg's *look* is seven figures, for its color, depth, ink, speckles, blotches, scrawls, and how far the marks crowd toward one end. Its *oddness* is how far its look is from the one that a host remembers. Her *limit* is the most oddness that she puts up with, which is 190 when she's calm. The *ledger* is the record of every egg, and package.stet says which module may make each kind of change to it.

These rules are proved, except where they say "only tested". The proofs stop at the marsh. They say nothing of what's drawn or written on the page, or of whether the page passes on the viewer's moves rightly and keeps one marsh for the whole visit. They take the program's own word for how a look is measured and which family an egg is in. They don't cover a step that stops with an error.

**A host judges an egg only by its appearance and her suspicion.** What's proved is that she goes by its look. That a painted egg's look only counts marks that show is only tested, and the rule for that is below.

- When a host finishes inspecting an egg in her nest, she throws it out exactly if its oddness is over her limit. One who hasn't yet learned a clutch keeps every egg.
- As hatching starts, every host takes a last look at all her eggs at once, by the same rule. No egg is thrown out in any other way, and none is laid, moved or thrown out after that.
- Each step that she takes is the same whoever laid the eggs, so long as they look the same. That this holds over a whole year is only tested.
- Laid and painted eggs get their looks from their own marks, by the same measure.
- Her memory is the average look of the clutch that she learns, and never changes after that.
- More suspicion never saves an egg, and a closer match never does worse.
- However frightened she is, she keeps an egg that looks just as she remembers. However calm she is, she rejects one that's half the color scale away from that.
- Any cuckoo or decoy that she notices makes her stricter, unless she's as strict as she can be. Which ones she notices is only tested.
- With no cuckoo or decoy about, her suspicion never rises as she tends her nest. A swap or a painting changes neither her memory nor her suspicion.

**Every egg has one mother and one recorded fate.**

- An egg either lies in exactly one place in one nest, or has a fate. Every egg has a fate by the time the young fly.
- Whatever the birds or the viewer do, no egg drops out of the ledger, its mother never changes, and a fate is final.
- A new egg's mother is the bird who lays it, or the viewer if it's painted. A painting adds just one egg, and changes just one place in a nest.
- A host can only end an egg by throwing it out, a cuckoo by eating it, and a painter by taking it. A swap ends none.
- An egg is only eaten or taken from a full nest, as a cuckoo's or a painted one takes its place.
- An egg only hatches after the last look, and a cuckoo's goes first. Its chick pushes out the rest of that nest's eggs, and no egg is pushed out otherwise.

**An egg's pattern stays fixed when it's moved.** Nothing ever changes an egg's pattern. Until hatching starts, a swap exchanges what's in its two places, and moves no other egg.

**Swaps come undone.**

- While no time passes for the birds, any run of swaps and then as many undos leaves every egg where it began.
- An undo changes no host's memory or suspicion, and it makes, ends and brings back no egg.
- An undo finds the latest swap that still has an egg in a nest, exchanges what's now in its two places, and moves no other egg. With no such swap, or once hatching starts, it changes nothing.
- Putting an egg down where it was adds nothing to undo, and each spring starts with no swaps.
- Once the marsh has run on, it's only tested that the year's swaps are still remembered, and that each egg finds its very place. The stirring of the reeds is only tested too.

**The shore preserves every year.** Each year that's over has its row, and no row is ever changed. What goes into a row is only tested.

**A cuckoo makes no hopeless bet.** Every egg that she lays is within a calm host's limit of the clutch's average look, as she last saw it in that nest. When she chooses a nest, she finds one if any that she has seen and not used is that close. That she then goes and lays there, or else looks further, is only tested.

**A nest passes to a chick that was raised in it.** It goes to a stranger only if its host never raised a warbler. Any other heir hatched there in that host's years, either from a painted egg or in the latest year that had a warbler chick. She needn't be the host's own daughter. That her eggs take after the one that she hatched from, and that a painted chick goes first, is only tested.

**Every bird is a stranger, or came from one egg.** That egg hatched before her first year, and gave no other bird. She's of that egg's family, and none of this ever changes. That a cuckoo's daughter does come back, with eggs that take after the one that she hatched from, is only tested.

**A family that has died out never comes back.** It has died out exactly when none of its birds is in the marsh, none of its eggs is in a nest, and none of its chicks could still inherit a nest. Whatever the birds or the viewer then do, it gets no new bird or egg.

## What's only tested

- That a whole year is as blind to mothers as one host's turn is. The code that hands out the turns, says where the cuckoos are and has a host look again after the viewer's move could read a mother. So a test gives every egg another mother after every tick, while a viewer meddles, and expects each host to do just the same.
- That the bird who lays or eats an egg has come to that nest, and that each hatched egg leaves its chick. A test with the same viewer matches every new egg and every fate with its cause.
- That looking and following change nothing in the marsh. package.stet only lets the tools, the hand and the easel change it directly, but doesn't stop a card or a list from calling those. That a seed always gives the same history is tested on three seeds, with and without meddling.
- That marks don't pile up unseen. On a laid egg or a scribbled one, one brush's may overlap, but on average they lie no more than three deep. On a painted egg, some of each mark is clear of the other brushes' ink, in whatever order they were used. A laid egg's marks are all counted, even where one lies on another.
- That a careful painter can fool any host. One who tries strokes and undoes the bad ones comes within 30, the limit of a host at her strictest, for all eighteen hosts of one marsh. She comes within 100 for any memory that was tried, up to the most crowded.
- That the features are weighed rightly, and that the clutch which a host learns is her first full nest.
- What the birds do: who notices a cuckoo, how soon a host inspects her eggs, and which of the hopeful nests a cuckoo chooses. The figures below on daughters and forgeries are tested too.
- That the shore has each year's signatures and forgeries, however the viewer meddles.
- What cards and lists say of a bird: her years, eggs and daughters, and each egg's host and oddness. A test with the same viewer compares the years, eggs, hosts and oddness with what it saw happen.
- Which bird a tap finds, the marks, threads and dimming, that a list keeps its place, and that a panel's subject and the year labels stay in sight.
- The controls: that each tool does the same by keyboard as by mouse, that the easel holds just the strokes that were drawn, that moving the view never moves or drops an egg, that Show all is dimmed just on the first screen, that Undo swap and its keys only work with Swap and an empty hand, that its button is clear of the other controls, and that no time passes while the marsh is paused.
- That a tap does the same by finger as by mouse, and presses nothing that it brings up. Touch is Chromium's emulation of it.
- That an egg is swapped just if it's let go where a nest shows, by a drag or by the keys.
- That the header's buttons are in the window and clear of all others, by touch and by mouse, at every eighth width from 320 to 1,113.
- That the easel's advice can be followed. A test does what it says on all sorts of paintings, and expects the egg to change.
- The picture and the page's words. Tests open the page with a GPU, and look for eggs, marks, birds, chicks, ripples, the decoy and the shore. One zooms in on two swapped eggs and a held one, and looks for their speckles, blotches and scrawls. They use Chromium's software GPU, and it hasn't been run on a real one.

## Where the brief was silent

- A nest stays in the family. A host's heir is a warbler chick that hatched in her nest in her last year, or else in the latest of her years that had one. A stranger comes only if she raised none. The heir's mother is whoever laid that egg, and a painted chick takes over at once.
- A cuckoo makes no hopeless bet. She never lays an egg that's more than 190, a calm host's limit, from the average of the clutch as she last saw it in that nest. She can't read a host's memory, and doesn't know of a swap that came after her look. With no nest good enough, she looks further, and may leave with eggs unlaid.
- Three eggs a year is a cuckoo's ceiling, and she needn't reach it.
- A host's last look is final, so a decoy costs no eggs during the hatching.
- A first clutch is whatever fills the nest, so a young host can be taught a stranger's eggs. If the viewer leaves her none at all, she learns nothing until the next year.
- A host at home sees every cuckoo or decoy that stops near her nest, though she takes fright at most once in two and a half seconds. While she's away, she may miss one.
- A painted egg's mother is the viewer, and it hatches into a warbler.
- No two birds have the same name, so one that comes round again gets a numeral.
- A host's signature is the first egg that she lays in a year.
- One year stands for many, so each daughter is the fittest of five. A host's vary from the egg that she hatched from, which takes her about 40 points of oddness further from the forgery in her nest. A cuckoo's vary from halfway between her egg and her foster mother's, which brings her about 19 closer. She looks first into the nest that raised her.
- The marsh waits while an egg is in the viewer's hand, and while there are full clutches for a painter to copy. Eggs can't be moved or added once hatching starts.
- An egg that's swapped or slipped into a nest stirs the reeds, so its host looks over her whole clutch as soon as she can, as she does when she sees a cuckoo. It tells her nothing about any egg.

These are about painting:

- A painted egg only has marks that show, so no others are drawn or counted. Where one mark covers the middle of another brush's, or leaves it only a sliver, the finer one is left off or rubbed out, whichever came first. Speckles give way to scrawls, and both give way to blotches. Undo brings back what was rubbed out.
- A brush leaves no mark on top of one of its own, and a speckle or a blotch leaves none where the shell round it is already over three quarters ink.
- The limit of that rule is that a mark counts in full or not at all. One whose middle is clear counts even if much of it is covered, and so do one brush's marks that have run together. A scrawl isn't kept on a blotch, where it might have shown a little.
- Marks past the top of a scale count for no more on that scale, so a shell that's covered in blotches is no blotchier to a host than one with about twenty. They still weigh in where the marks crowd.
- An egg holds 1,200 marks at most. The easel says that it can take no more when it has that many, or when it's so inked over that no brush has room. A brush has room if it would leave a mark at three or more of about 150 places, so a stray mark may still find a gap.
- The easel's advice is the most useful change that can be made just then. It asks for no ink on an egg with no marks, and for no marks where there's no room. If that leaves nothing, it asks for speckles on a bare egg, and on any other says to undo or wipe it.

These are about undoing a swap:

- A fate is final, so an undo brings back no egg that has been thrown out, eaten or taken. If one of a swap's eggs is left, it goes back alone.
- A swap with none of its eggs left has nothing to undo. A press passes over it to the swap before, and the button is dimmed if there's none.
- An egg that goes back trades places with any that has come to its place since, whether that's a host's, a cuckoo's or a painted one.
- As with a swap, the reeds are stirred at each nest that an egg arrives in.
- The button is at the bottom of the window, and the hint and any panel make room for it.
- A host who has learned a swapped egg as part of her first clutch doesn't unlearn it.

These are about families:

- A chick could still become a bird while the host who raised it has her nest, and has raised no later brood of warblers. Until then, its family hasn't died out. Chicks have no names, so they have no cards or marks.
- A bird was raised by that year's host of the nest where her egg hatched, and a cuckoo's one year is the year after that.
- An ended egg's oddness is to the clutch that its host learned, even if she learned it after the egg had gone.
- A tap on an egg's shell goes to the egg, then one on a bird goes to her, and any other in a nest goes to the nearest of its four places. A tap on an empty place opens no egg's card.
- A warbler's thread runs through her signatures, from her mother's of the year that she hatched. A cuckoo's eggs are each joined to the egg that she came from, and a stranger's to her first.
- A year's label is left out while its row is behind the header, or a phone's hint or panel.
- An egg with no other to compare is in the middle of its card's picture. On the easel, it stays at the left.
- One panel shows at a time. A card or the easel covers an open list, which is where it was left when they close. Follow closes its card to show the list.
- The view only moves for a card or the easel if its subject would be hidden. It zooms out if the subject wouldn't fit, and doesn't chase a bird who then flies off. While a panel is open, the view can be pulled further, so that anything can be brought out from under it.

## How the forgeries fare

These are for seeds 1 to 15, run for 20 years each with no meddling.

| Laid by | Mean oddness to its host | Share that hatch |
|-|-:|-:|
| A stranger | 120 | 29% |
| Her daughter | 102 | 50% |
| Her granddaughter | 106 | 47% |
| Later generations | 121 | 40% |

Cuckoos who hatched in the marsh, taken together, are more than 10 closer than strangers. The gain comes in the first generation, and a long line's eggs are no closer than a stranger's, though more of them hatch. Fewer than one forgery in ten is over 190 to its host. Mean oddness is about 115 in every span of five years, and over 300 to a host picked at random. Each of the marshes has at least five forgeries a year, between an eighth and a half of them hatch, and it stays colorful.

## The code

It's all in site/src.

| Folder | What it has | Start with |
|-|-|-|
| rules | Looks, patterns, a host's mind, the ledger and lineage, with their claims | ledger.stet |
| marsh | The birds, the seasons, heredity, kin and the shore, with no GPU. The claims about a host's turn are in nesting.stet | marsh.stet |
| draw | The shaders. There are no images, and reeds, straws and feathers are all one kind of stroke | scene.stet |
| page | The tools, cards, lists and labels | tools.stet |

The page uses Stet's look, icons, dialog, tooltips, shortcuts, extra/gestures and extra/undo. It leaves out extra/zoomable, which scales a finished picture, where this one is drawn again at each zoom. Its buttons light Zoom out and Show all together, and here the view can move without zooming. Undo swap doesn't use extra/undo, as the easel does, since that brings back an earlier copy, and the birds have changed the marsh meanwhile. The page leaves out toasts because each notice belongs over a nest, and tabs because the tools change what the pointer does, and most have no panel. The lists aren't extra/data_table or extra/tree_view, since their rows are pictures and sentences in one fixed order, and a family's line would nest eighty deep.
