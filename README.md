# Whose Egg Is This

This is a living marsh to watch and meddle with, drawn in the browser by WebGPU. It shows how cuckoos and their hosts shape each other's eggs.

Warblers tend eighteen nests. Each of these *hosts* learns the look of her first clutch, and throws out eggs that stray too far from it. Four cuckoos gamble on the nests that their own eggs might match, and a daughter who hatches comes back with a better forgery. The sight of a cuckoo makes a host stricter, sometimes so strict that she throws out her own egg. A year lasts a minute, and leaves a row of eggs on the shore.

## Starting it

You need Stet, and a browser that has WebGPU.

    stet run     # serves the page at http://127.0.0.1:8080
    stet prove   # proves the claims
    stet test    # runs the tests, which takes up to half an hour, since many draw in software

Each visit gets a new marsh, unless the address has a seed. Nothing is saved, so a reload starts afresh.

## A first visit

In this visit, you fool a host and found a family. It's easiest in a window of about 1280 by 800.

1. Open http://127.0.0.1:8080/?seed=7, and press Pause at once. It's year 4.
2. Choose Paint, and tap the nest of blue eggs that's just above the middle of the window. The easel offers "Slip it into Erica’s nest".
3. Set Color to 78 and Depth to 75, and make no mark. The sliders run from 0 to 100 and start at 37 and 35, and an arrow key moves a slider by 1. The easel says "Oddness 107" and "She would keep it."
4. Slip it in. Its card opens, and says "Yours" and "It lies in Erica’s nest."
5. Press Hurry, and pause after nine seconds, as the eggs hatch. The nest has the caption "Your egg hatched!"
6. Hurry for four more seconds, into year 5, and pause. The card says "Laid in year 4. It hatched."
7. Press Follow. The list says "This family lives on.", and its one bird is Sorrel II.
8. Press Escape, and tap an egg in the same nest. Its host is "Sorrel II, hatched from your painted egg, in her first year".

There are four tools, and the field guide, at the top right, explains the picture and lists the keys.

- With **Look**, you tap an egg to learn whose it is and what becomes of it, or a bird to learn where she came from and how her eggs have fared.
- With **Decoy**, you fly a paper cuckoo over a nest, to make its host stricter.
- With **Swap**, you drag an egg onto one in another nest, and see whether either host notices.
- With **Paint**, you speckle, blotch and scrawl an egg, and slip it into a nest. Your eggs lists all that you've painted.

## What is proved, and what is only tested

It's proved that a host judges an egg only by its look and her suspicion, that every egg has one mother and one recorded fate, and that an egg's pattern never changes. So are the main rules about cuckoos, heirs, families and swaps. Each subject below lists its proved rules first, and then those that are only tested. A few of the finer points there have no test of their own.

The proofs stop at the marsh. They say nothing of what's drawn or written on the page, or of whether the page passes on the viewer's moves rightly and keeps one marsh for the whole visit. They take the program's own word for how a look is measured and which family an egg is in. They don't cover a step that stops with an error.

Tests cover the page instead. They open it, work its controls, read its words, and look for eggs, marks, birds and the shore in its picture. They use Chromium's software GPU and its emulation of touch, and the page hasn't been run on a real GPU. Other tests run the marsh for years with a viewer who never stops meddling, and compare its records with what they saw happen.

## The rules

### Eggs

An egg's *look* is seven figures, for its color, depth, ink, speckles, blotches, scrawls, and how far the marks crowd toward one end. The *ledger* is the record of every egg.

These rules are proved:

- Nothing ever changes an egg's pattern. Laid and painted eggs get their looks from their own marks, by the same measure.
- A new egg's mother is the bird who lays it, or the viewer if it's painted.
- An egg either lies in exactly one place in one nest, or has a fate. Every egg has a fate by the time the young fly.
- Whatever the birds or the viewer do, no egg drops out of the ledger, its mother never changes, and a fate is final.
- A host can only end an egg by throwing it out, a cuckoo by eating it, and a painter by taking it. An egg is only eaten or taken from a full nest, as a cuckoo's or a painted one takes its place.
- An egg only hatches after its host's last look, and a cuckoo's goes first. Its chick pushes out the rest of that nest's eggs, and no egg is pushed out otherwise.

These are only tested:

- The bird who lays or eats an egg has come to that nest, and each hatched egg leaves its chick.
- The features of a look are weighed rightly. Marks past the top of a scale count for no more on it, so a shell that's covered in blotches is no blotchier than one with about twenty. They still weigh in where the marks crowd.
- One brush's marks may overlap, on a laid egg or a scribbled one, but on average they lie no more than three deep. A laid egg's marks are all counted, even where one lies on another.

### Hosts

An egg's *oddness* is how far its look is from the one that a host remembers. Her *limit* is the most oddness that she puts up with, which is 190 when she's calm and 30 at her strictest.

These rules are proved:

- Her memory is the average look of the clutch that she learns, and never changes after that.
- When she finishes inspecting an egg in her nest, she throws it out exactly if its oddness is over her limit. One who hasn't yet learned a clutch keeps every egg.
- As hatching starts, every host takes a *last look* at all her eggs at once, by the same rule. No egg is thrown out in any other way, and none is laid, moved or thrown out after that, even if a decoy frightens her.
- Each step that she takes is the same whoever laid the eggs, so long as they look the same.
- More suspicion never saves an egg, and a closer match never does worse.
- However frightened she is, she keeps an egg that looks just as she remembers. However calm she is, she rejects one that's half the color scale away from that.
- Any cuckoo or decoy that she notices makes her stricter, unless she's as strict as she can be. With neither about, her suspicion never rises as she tends her nest.
- A swap, an undo or a painting changes neither her memory nor her suspicion.

These are only tested:

- A whole year is as blind to mothers as one step is. The code that hands out the turns could read a mother, so a test gives every egg another one after every tick.
- The clutch that she learns is whatever first fills her nest, so a young host can be taught a stranger's eggs. If the viewer leaves her none at all, she learns nothing until the next year.
- At home, she sees every cuckoo or decoy that stops near her nest, though she takes fright at most once in two and a half seconds. While she's away, she may miss one.
- She looks over her whole clutch as soon as she can after she sees a cuckoo, or after a swap, an undo or a painter brings an egg to her nest. That stirs the reeds, but tells her nothing about any egg.

### Cuckoos

These rules are proved:

- A cuckoo makes no hopeless bet. Every egg that she lays is within a calm host's limit of the clutch's average look, as she last saw it in that nest.
- When she chooses a nest, she finds one if any that she has seen and not used is that close.

These are only tested:

- She prefers a closer clutch and a calmer host, and goes and lays in the nest that she chose.
- She can't read a host's memory, and doesn't know of a swap that came after her look.
- With no nest good enough, she looks further, and may leave with eggs unlaid. Three eggs a year is her ceiling.
- She looks first into the nest that raised her.

### Heirs

A *stranger* is a bird who comes from outside the marsh.

These rules are proved:

- A nest goes to a stranger only if its host never raised a warbler. Any other heir hatched there in that host's years, either from a painted egg or in the latest year that had a warbler chick. She needn't be the host's own daughter.
- Every bird is a stranger, or came from one egg. That egg hatched before her first year, and gave no other bird. She's of that egg's family, and none of this ever changes.

These are only tested:

- A painted egg hatches into a warbler, who takes over the nest at once and lays eggs like the painting. Of two in one nest, the one whose egg was slipped in later takes it.
- A cuckoo's daughter comes back, and her one year is the year after she hatched.
- One year stands for many, so each daughter is the fittest of five. A host's vary from the egg that she hatched from, which takes her about 40 points of oddness further from the forgery in her nest. A cuckoo's vary from halfway between her egg and her foster mother's, which brings her about 19 closer.

### Families

A *family* is one stranger or one painted egg, with every bird and egg descended from it. Descent goes by who laid an egg, and never by the nest.

These rules are proved:

- A family has died out exactly when none of its birds is in the marsh, none of its eggs is in a nest, and none of its chicks could still inherit a nest. A warbler chick could while the host who raised it has her nest, and has raised no later brood of warblers.
- Whatever the birds or the viewer then do, it gets no new bird or egg.

These are only tested:

- Every card has a Follow button, which closes it and follows its family until Stop following or Escape. The family's birds and eggs are marked, a thread joins them down the shore, and a list tells their story.
- A warbler's thread runs through her signatures, from her mother's of the year that she hatched. A cuckoo's eggs are each joined to the egg that she came from, and a stranger's to her first.
- No two birds have the same name, so one that comes round again gets a numeral. Chicks have no names, so they have no cards or marks.

### The shore

It's proved that each year that's over has its row, and that no row is ever changed.

It's only tested that a row has that year's forgeries and signatures, however the viewer meddles. A host's *signature* is the first egg that she lays in a year.

### Swapping and undoing

These rules are proved:

- Until hatching starts, a swap exchanges what's in its two places, and moves no other egg.
- An undo finds the latest swap that still has an egg in a nest, and exchanges just what's now in its two places. The swaps before that one are still there to undo. With no such swap, or once hatching starts, it changes nothing.
- Neither a swap nor an undo ends an egg, and an undo makes none and brings none back.
- While no time passes for the birds, any run of swaps and then as many undos leaves every egg where it began.
- Putting an egg down where it was adds nothing to undo, and each spring starts with no swaps.

These are only tested:

- An egg is swapped just if it's let go where a nest shows, by a drag or by the keys. On a panel, a button or the hint, or outside the window, it goes back and leaves nothing to undo.
- The year's swaps are still remembered once the marsh has run on, back to the first, and each egg that's left finds its very place. It goes back alone if the other has met its fate, and it trades places with any egg that has come there since, whether a host's, a cuckoo's or a painted one.
- Undo swap, Ctrl+Z and Cmd+Z only work with Swap and an empty hand. The button is dimmed while an egg is in hand, or there's nothing to undo. It's at the bottom of the window, clear of the other controls, and the hint and any panel make room for it.

### Painting

It's proved that slipping in a painting adds just one egg, and changes just one place in a nest.

These rules are only tested:

- The easel holds just the strokes that were drawn, and its Undo brings back any marks that a stroke rubbed out.
- A painted egg only has marks that show, so no others are drawn or counted. Where one mark covers the middle of another brush's, or leaves it only a sliver, the finer one is left off or rubbed out, whichever came first. Speckles give way to scrawls, and both give way to blotches, even where a scrawl might have shown a little.
- A brush leaves no mark on top of one of its own, and a speckle or a blotch leaves none where the shell round it is already over three quarters ink.
- A mark counts in full or not at all. One whose middle is clear counts even if much of it is covered, and so do one brush's marks that have run together.
- An egg holds 1,200 marks at most. The easel says that it can take no more when it has that many, or when no brush has room. A brush has room if it would leave a mark at three or more of about 150 places, so a stray mark may still find a gap.
- The easel's advice is the most useful change that can be made just then. It asks for no ink on an egg with no marks, and for no marks where there's no room. If that leaves nothing, it asks for speckles on a bare egg, and on any other says to undo or wipe it.
- A careful painter can fool any host. One who tries strokes and undoes the bad ones comes within 30 for all eighteen hosts of one marsh, and within 100 for any memory that was tried, up to the most crowded.

### Cards and lists

These rules are only tested:

- A tap on an egg's shell goes to the egg, in a nest or on the shore, and then one on a bird goes to her. Any other in a nest goes to the nearest of its four places, and opens no egg's card if that's empty.
- Cards and lists give a bird's true years, eggs and daughters, and each egg's host and oddness. A bird was raised by that year's host of the nest where her egg hatched. An ended egg's oddness is to the clutch that its host learned, even if she learned it after the egg had gone.
- An egg with no other to compare is in the middle of its card's picture. On the easel, it stays at the left.
- One panel shows at a time. A card or the easel covers an open list, which is where it was left when they close.
- Looking and following change nothing in the marsh. package.stet says which modules may change it directly, but doesn't stop a card or a list from calling those.

### Time, the view and the controls

These rules are only tested:

- A seed always gives the same history, which is tried on three seeds, with and without meddling.
- No time passes while the marsh is paused. It also waits while an egg is in the viewer's hand, and while there are full clutches for a painter to copy.
- The view can be dragged and zoomed, and that never moves or drops an egg. Show all brings back the first screen, and is lit whenever the view is anywhere else.
- The view only moves for a card or the easel if its subject would be hidden. It zooms out if the subject wouldn't fit, and doesn't chase a bird who then flies off. While a panel is open, the view can be pulled further, so that anything can be brought out from under it.
- A year's label stays in sight, but is left out while its row is behind the header, or a phone's hint or panel.
- Each tool does the same by keyboard as by mouse. The arrows move a crosshair, and Enter taps.
- A tap does the same by finger as by mouse, and presses nothing that it brings up.
- The header's buttons are in the window and clear of all others, by touch and by mouse, at every eighth width from 320 to 1,113.

## How the forgeries fare

Tests check these figures, which are for seeds 1 to 15, run for 20 years each with no meddling.

| Laid by | Mean oddness to its host | Share that hatch |
|-|-:|-:|
| A stranger | 120 | 29% |
| Her daughter | 102 | 50% |
| Her granddaughter | 106 | 47% |
| Later generations | 121 | 40% |

Cuckoos who hatched in the marsh, taken together, are more than 10 closer than strangers. The gain comes in the first generation, and a long line's eggs are no closer than a stranger's, though more of them hatch. Fewer than one forgery in ten is over 190 to its host. Mean oddness is about 115 in every span of five years, and over 300 to a host picked at random. Each of the marshes has at least five forgeries a year, between an eighth and a half of them hatch, and it stays colorful.

## The code

It's all in site/src, and package.stet says which module may make each kind of change to the ledger.

| Folder | What it has | Start with |
|-|-|-|
| rules | Looks, patterns, a host's mind, the ledger and lineage, with their claims | ledger.stet |
| marsh | The birds, the seasons, heredity, kin, painting and the shore, with no GPU. The claims about a host's turn are in nesting.stet | marsh.stet, which lists its parts |
| draw | The shaders. There are no images, and reeds, straws and feathers are all one kind of stroke | scene.stet |
| page | The tools, the pointer, the keys, cards, lists and labels | tools.stet |

The page's tests share visit.tests, and first_visit.tests makes the visit above. marsh/seventh.tests names the birds of seed 7, and marsh/meddling.tests has the viewer who meddles.

The page uses Stet's look, icons, dialog, tooltips, shortcuts, extra/gestures and extra/undo. It leaves out these parts:

- extra/zoomable scales a finished picture, where this one is drawn again at each zoom. It also lights Zoom out and Show all together, and here the view can move without zooming.
- extra/undo serves the easel but not Undo swap, since it brings back an earlier copy, and the birds have changed the marsh meanwhile.
- Toasts don't fit, because each notice belongs over a nest. Nor do tabs, because the tools change what the pointer does, and most have no panel.
- extra/data_table and extra/tree_view don't fit the lists, whose rows are pictures and sentences in one fixed order. A family's line would nest eighty deep.
