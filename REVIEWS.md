# Reviews

## 2027-01-09, at 0555563

Two bugs, and five things for the owner to decide. Every case begins on `/?seed=7`, paused as the page opens in year 4. Columns count from the left, and seats are numbered as in the tests.

### Bugs

**1. A host counts speckles that can't be seen, so two eggs that look the same get opposite verdicts.**

- Input: take up Paint, and tap Flax's nest, the tenth column's. Set Color to 88, Depth to 64 and Ink to 78. Scribble over the middle of the shell with Blotch. Then fill that patch with Scrawl until it's solid ink, which took 37 close strokes, each about two thirds of the egg's width. The easel says "Oddness 274", "She would throw it out" and "Add speckles". Now scribble with Speckle in the middle of the patch, so that none lands outside it.
- Right: the egg looks as it did, so her verdict stays. SPEC.md says that a host judges an egg only by its appearance and her suspicion.
- Seen: the oddness fell to 180, and the easel said "She would keep it". The egg was slipped in, and was still in her nest six seconds later. Neither picture of the egg shows a speckle. They can't be told apart by eye, and no pixel differs by more than 14 in 255. Scrawls alone hide most of them, and there the oddness fell from 199 to 105.

**2. An egg that's let go on an open card is swapped into a nest that the card hides, and can be lost for good.**

- Input: at 390 by 800, with Look, tap the lowest of Dill's eggs, at about (124, 242). Leave its card open, and take up Swap. Drag that egg onto the card's picture, and let go at about (236, 439). Unpause.
- Right: the egg goes back where it was. It was put down on a card, where no nest shows, and by the ticket, putting an egg down outside any nest isn't a swap.
- Seen: the egg vanished behind the card, and traded places with one in Flax's nest, which the card covers. Within three seconds, Flax had thrown it out, the other egg was gone too, and Undo swap was dimmed. A mouse does the same at 960 by 600, where letting go at (789, 350) puts the egg in Saffron's nest.

### For the owner to decide

README.md gives the first four as choices.

1. **Undo swap can take back a swap that the viewer meant to keep.** Swap one of Quince's eggs with one of Holly's (seats 27 and 51). Then swap one of Dill's with one of Erica's (28 and 32), as if by mistake. Run for one second, by when both of those are thrown out, and press Undo swap. It undoes the swap with Holly, says nothing of the one that it passed over, and there's no redo. In a running marsh, a bad swap can be past undoing in half a second.
2. **An undo can carry a painted egg to a host that it wasn't painted for.** Swap the lowest of Dill's eggs with one of Holly's. Slip a painting into Dill's nest, where it takes the place of Holly's egg. Take up Swap and undo, and the painting is in Holly's nest. The ticket only speaks of trading with an egg that a host has laid.
3. **Follow closes its card,** though case 3 of the ticket has the card still open afterward.
4. **A host who has learned nothing keeps any egg.** In year 5, move each egg out of Thistle's nest, the second column's, as soon as there's room elsewhere, until the warblers sit tight. That took 33 moves. She then hatched a blank painted egg.
5. **Of two painted eggs that hatch in one nest, only the later takes it over.** The earlier one's family has died out by the spring. README.md and the field guide promise the nest to any painted egg that hatches.

### What was tried, and held

- The proved rules, outside the page: twelve seeds for twelve years each, with swaps, undos, paintings and the decoy at random. No mother, pattern or fate changed, and runs of up to twenty swaps came undone with no mind changed. Every forgery could be found on the shore, and every card and thread could be made. One marsh ran for 1,000 years.
- On the page: ten odd seeds in the address, the easel left open over four springs, Ctrl+Z, Escape and the arrows inside the field guide, a lost GPU with a list open and an egg in hand, 250 random steps, and layouts at 390 by 800 and 667 by 375. In a copy that opened at year 404, frames were no slower than at year 4, with drawing off.
- Not tried: a real GPU, a real phone, or letting go of an egg outside the window.

### What the proofs let through

Three slips were planted in a copy, and `stet prove` passed with all of them: the marsh forgets its swaps whenever it runs, no cuckoo's daughter ever comes back, and Follow undoes a swap. README.md now says that those things are only tested.
