# Whose Egg Is This

A marsh of eighteen nests, drawn in the browser by WebGPU. Each warbler learns the look of her first clutch, and throws out eggs that stray too far from it. Four cuckoos look into the nests and gamble on the ones that their own eggs might match. The sight of a cuckoo makes a host stricter, sometimes so strict that she throws out her own egg. A year lasts a minute, and leaves a row of its signatures and forgeries on the shore.

- **Look.** Tap any egg, in a nest or on the shore, to learn whose it is and what becomes of it.
- **Decoy.** Fly a paper cuckoo over a nest. Its host will be harder to fool, and may turn on her own clutch.
- **Swap.** Drag an egg onto one in another nest, and see whether either host notices.
- **Paint.** Speckle, blotch and scrawl an egg by hand, and slip it into a nest. If it hatches, its chick takes over that nest and lays eggs like yours.

Drag and zoom to get closer, or to walk down the shore. Each visit gets a new marsh, and `/?seed=7` always gets the same one. Nothing is saved.

    stet run     # serves it at http://127.0.0.1:8080
    stet prove   # proves the claims
    stet test    # runs the tests, which takes a few minutes, since many draw the page in software

## The rules, and what's proved

Every egg is in a ledger, which the birds and the viewer can only change through a few operations. These are proved of all of them:

- **A host judges an egg only by its appearance and her suspicion.** Only her judgment can throw an egg out. It does so exactly when her mind refuses the egg's look, and her mind holds only a memory and a suspicion. So two eggs that look the same get the same verdict, whoever laid them.
- **Every egg has one mother and one recorded fate.** An egg either lies in exactly one place in one nest, or has a fate. No egg is lost, its mother never changes, and a fate is final. Every egg of an earlier year has one.
- **An egg's pattern stays fixed when it's moved.** A swap exchanges two places, and no operation changes a pattern.

These are proved of a host's mind:

- Once she has learned a clutch, her memory never changes.
- Seeing a cuckoo makes her stricter, unless she's as strict as she can be. More suspicion never saves an egg, and a closer match never does worse.
- She keeps an egg that looks just as she remembers, however frightened she is. Once she has learned, she rejects one from half the color scale away, however calm she is.

The ledger checks on every call that an egg is laid in an empty place, and that the nests are empty before a year turns. That the marsh always gets those right is only tested, with a viewer who meddles at random.

## What's only tested

- That an egg's look is measured rightly from its marks, and that a memory is the average of the clutch. Laid and painted eggs are measured by the same code, from the marks that are drawn.
- That each egg is judged by its own nest's host, and is entered in the ledger under the bird who laid it.
- What the birds do: who sees a cuckoo, where a cuckoo lays, what hatches, and who inherits a nest. In five runs of twenty years, between an eighth and a half of the forgeries hatch, and the marsh stays colorful.
- That the shore has each year's signatures and forgeries.
- The picture and the page's words. Tests open the page with a GPU, and look for eggs, marks, birds, chicks, ripples, the decoy and the shore. They use Chromium's software GPU, and it hasn't been run on a real one.

## Where the brief was silent

- A first clutch is whatever fills the nest, so a young host can be taught a stranger's eggs.
- A painted egg's mother is the viewer, and it hatches into a warbler.
- A host's signature is the first egg that she lays in a year.
- One year stands for many. Each daughter is the fittest of five variations on the egg that she hatched from. That brings a cuckoo's daughter about 8 points of oddness closer to her foster mother, and takes a host's daughter about 35 further from the forgery in her nest.
- Forgeries don't get better over the years. In 15 marshes of 20 years, a cuckoo's egg has a mean oddness to its host of about 160 in every span of five years. Its oddness to a host picked at random is over 300.
- The marsh waits while an egg is in the viewer's hand, and while there are full clutches for a painter to copy. Eggs can't be moved or added once hatching starts.

## The code

It's all in site/src.

| Folder | What it has | Start with |
|-|-|-|
| rules | Looks, patterns, a host's mind and the ledger, with every claim | ledger.stet |
| marsh | The birds, the seasons, heredity and the shore, with no GPU | marsh.stet |
| draw | The shaders. There are no images, and reeds, straws and feathers are all one kind of stroke | scene.stet |
| page | The tools, panels and labels | tools.stet |

The page uses Stet's look, icons, dialog, tooltips, shortcuts, extra/gestures, extra/undo and extra/zoomable's buttons. It leaves out the rest of extra/zoomable, which scales a finished picture, where this one is drawn again at each zoom. It leaves out toasts because each notice belongs over a nest, and tabs because the tools change what the pointer does, and most have no panel.
