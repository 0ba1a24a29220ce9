# Reviews

## 2027-01-09, at 0555563

Two bugs, and five things for the owner to decide. Every case begins on `/?seed=7`, paused as the page opens in year 4. Columns count from the left, and seats are numbered as in the tests.

### Bugs

**1. A host counts speckles that can't be seen, so two eggs that look the same get opposite verdicts.**

- Input: take up Paint, and tap Flax's nest, the tenth column's. Set Color to 88, Depth to 64 and Ink to 78. Scribble over the middle of the shell with Blotch. Then fill that patch with Scrawl until it's solid ink, which took 37 close strokes, each about two thirds of the egg's width. The easel says "Oddness 274", "She would throw it out" and "Add speckles". Now scribble with Speckle in the middle of the patch, so that none lands outside it.
- Right: the egg looks as it did, so her verdict stays. SPEC.md says that a host judges an egg only by its appearance and her suspicion.
- Seen: the oddness fell to 180, and the easel said "She would keep it". The egg was slipped in, and was still in her nest six seconds later. Neither picture of the egg shows a speckle. They can't be told apart by eye, and no pixel differs by more than 14 in 255. Scrawls alone hide most of them, and there the oddness fell from 199 to 105.

**2. An egg that's let go on an open card is swapped into a nest that the card hides, and can be lost for good.**

- Input: at 390 by 800, with Look, tap the lowest of Dill's eggs, at about (124, 242). Leave its card open, and take up Swap. Drag that egg onto the card's picture, and let go at about (236, 439). Unpause.
- Right: the egg goes back where it was. It was put down on a card, where no nest shows, and by the ticket, putting an egg down outside any nest isn't a swap.
- Seen: the egg vanished behind the card, and traded places with one in Flax's nest, which the card covers. Within three seconds, Flax had thrown it out, the other egg was gone too, and Undo swap was dimmed. A mouse does the same at 960 by 600, where letting go at (789, 350) puts the egg in Saffron's nest.

### For the owner to decide

README.md gives the first four as choices.

1. **Undo swap can take back a swap that the viewer meant to keep.** Swap one of Quince's eggs with one of Holly's (seats 27 and 51). Then swap one of Dill's with one of Erica's (28 and 32), as if by mistake. Run for one second, by when both of those are thrown out, and press Undo swap. It undoes the swap with Holly, says nothing of the one that it passed over, and there's no redo. In a running marsh, a bad swap can be past undoing in half a second.
2. **An undo can carry a painted egg to a host that it wasn't painted for.** Swap the lowest of Dill's eggs with one of Holly's. Slip a painting into Dill's nest, where it takes the place of Holly's egg. Take up Swap and undo, and the painting is in Holly's nest. The ticket only speaks of trading with an egg that a host has laid.
3. **Follow closes its card,** though case 3 of the ticket has the card still open afterward.
4. **A host who has learned nothing keeps any egg.** In year 5, move each egg out of Thistle's nest, the second column's, as soon as there's room elsewhere, until the warblers sit tight. That took 33 moves. She then hatched a blank painted egg.
5. **Of two painted eggs that hatch in one nest, only the later takes it over.** The earlier one's family has died out by the spring. README.md and the field guide promise the nest to any painted egg that hatches.

### What was tried, and held

- The proved rules, outside the page: twelve seeds for twelve years each, with swaps, undos, paintings and the decoy at random. No mother, pattern or fate changed, and runs of up to twenty swaps came undone with no mind changed. Every forgery could be found on the shore, and every card and thread could be made. One marsh ran for 1,000 years.
- On the page: ten odd seeds in the address, the easel left open over four springs, Ctrl+Z, Escape and the arrows inside the field guide, a lost GPU with a list open and an egg in hand, 250 random steps, and layouts at 390 by 800 and 667 by 375. In a copy that opened at year 404, frames were no slower than at year 4, with drawing off.
- Not tried: a real GPU, a real phone, or letting go of an egg outside the window.

### What the proofs let through

Three slips were planted in a copy, and `stet prove` passed with all of them: the marsh forgets its swaps whenever it runs, no cuckoo's daughter ever comes back, and Follow undoes a swap. README.md now says that those things are only tested.

## 2027-01-09, a second look, at c698c66

Five more bugs, and four things for the owner to decide. The two bugs above are still open. This review drove the built page in a plain Chromium, by touch and by mouse. Every case begins on `/?seed=7`, paused as the page opens in year 4, unless it says otherwise. A test's tab shows bugs 1 and 3 too, after `tab.add_touch_screen()`, which no test calls.

### Bugs

**1. On a phone, a tap on an egg also presses whatever its card puts under the finger.**

- Input: on a touch screen at 390 by 800, with Look, tap each of these once, with Escape between them: Rowan's egg at (335, 329), the signature at (140, 642), and the one at (36, 558). Then hurry to year 5, pause, and tap the signature at (187, 685), in year 1's row.
- Right: each egg's card opens and stays, as it does for a mouse at the same places. README.md says "Tap any egg, in a nest or on the shore, to learn whose it is".
- Seen: Rowan's egg shows no card, however often it's tapped, since the same tap presses Close. The next two open the cards of Yarrow and Pansy, the birds, and not of the eggs. The last starts following Hazel's family and opens its list, and the egg's card is gone. On the first screen, 4 of the 63 eggs go wrong. In year 5, 7 of the 8 signatures in year 1's row start a following. At 390 by 664 it was 4 of 76, and at 844 by 390 none of 143.

**2. An egg that's let go outside the window is swapped into a nest that's out of sight, and can be lost for good.** It's like the first review's bug 2, but needs no card.

- Input: with a mouse at 700 by 800, take up Swap. Drag Dill's egg from (279, 242) out past the window's right edge, and let go at (738, 317). Unpause.
- Right: the egg goes back where it was. No nest shows there, and by the ticket, putting an egg down outside any nest isn't a swap.
- Seen: it traded places with one of Thyme's, whose nest is off the screen. In about half a second both eggs were thrown out, and Undo swap was dimmed. At 1280 by 800, after one Zoom in, a drag from (568, 250) to (1464, 534) swaps Erica's egg with Saffron's in the same way.

**3. On a small tablet, or some phones held sideways, the field guide can't be opened.**

- Input: open the page on a touch screen at 744 by 1133, or at 740 by 360.
- Right: all of the header's buttons are in the window. Without a keyboard, that button is the only way to the guide.
- Seen: Field guide runs from x = 748 to 792, wholly past the edge, and no drag brings it in. It stays there at every width from 705 to 800. So at 768 less than half of it shows, and at 720 more than half of Hurry is gone too. The figures will vary a little with the font.

**4. The easel asks for darker ink when the Ink slider can do nothing.**

- Input: take up Paint, and tap Pansy's nest, the sixth column's. Set Color to 5 and Depth to 77, and make no mark yet. Do as the easel says.
- Right: its advice is a change that brings the egg closer. Here that has to be a mark.
- Seen: it says "Use darker ink" and "Oddness 90" with Ink at 0, 40, 89 and 100 alike. Over 300 seeds, a blank egg of the right color and depth gets advice about its ink for 476 of 5,400 hosts.

**5. A tap on an empty place in a nest opens no card.** This one is slight.

- Input: after bug 2, pause, take up Look, and tap (279, 242), where Dill's egg was. She has three left.
- Right: README.md says that any other tap in a nest goes to the nearest egg.
- Seen: nothing opens.

### For the owner to decide

1. **The brushes stop working at 1,200 marks, and nothing says so.** Paint for Cicely, the first column's host, with Color 60, Depth 26 and Ink 71. Scribble over the whole shell with Speckle six times, at ten strokes each. The easel says "She would throw it out" and "Add blotches", but Blotch now leaves no mark. Neither README.md nor the field guide gives the limit.
2. **A host doesn't see marks past the top of a scale.** With the same dyes, cover the shell with Blotch until little of it shows, and add seven strokes of Scrawl and four of Speckle. The egg is dark brown and Cicely's are pale green, but its oddness is 58 and she would keep it. This is the reverse of the first review's bug 1, since these marks show and aren't counted.
3. **On a phone, the decoy frightens a host before it's been flown.** At 390 by 800, tap Dill's egg at (124, 242), close its card, tap Decoy, and unpause. The decoy starts at the last tap, so twelve seconds later her suspicion is 100%, against 36% without it.
4. **On a phone held sideways, the easel hides its own controls.** At 844 by 390, the brushes, sliders and verdict are all below the panel's edge, "Slip it into Dill's nest" lies over the egg's point, and the panel covers the zoom buttons.

### What was tried, and held

- On the page: Ctrl+Z with Caps Lock on and with a Cyrillic layout, Cmd+Z, and the right button pressed during a drag. After 120 paintings in one nest, Your eggs scrolled to its end, and over the next thirteen years the heap stayed near 10 MB, at 60 frames a second with drawing off. No error reached the console. The easel was opened at twelve sizes, from 320 by 568 to 2560 by 1080.
- Outside the page: over 300 seeds, the picture of what a host remembers was never more than 10 from her memory. In ten marshes, one nest was flooded with paintings each spring for six years, and every card and thread could still be made.
- Not tried: a real GPU, a real phone, or any browser but Chromium. Touch was Chromium's emulation of it.
