# Four Inks, One Parrot

This is a print shop to watch and to meddle with, in a browser. It shows how a poster is made from four inks, and how work that takes four different routes is brought together again without a jam.

A macaw poster is cut into 24,300 tiles. A prism divides each tile into cyan, magenta, yellow and black pieces, which ride four belts of different lengths. Early pieces wait in a rack for their partners, so the slowest belt sets the pace. A full set goes through the press and flies to its place on the sheet. Heavy ink is wet, and smears the poster unless a long belt or a dryer has dried it. Each finished poster is hung in a gallery, and the shop goes on to another kind of macaw.

[Starting it](#starting-it) · [A first poster](#a-first-poster) · [The controls](#the-controls) · [What's proved](#whats-proved) · [What's only tested](#whats-only-tested) · [Its limits](#its-limits) · [The code](#the-code)

## Starting it
You need Stet, and Node 22.15 or later. Run this command in the project's folder, and then open http://127.0.0.1:8080.

    stet run

Your browser has to have WebGPU, as a recent Chrome does. Without that, the page says "This page needs WebGPU." It has only been tried in Chromium with a software GPU, and never on a real GPU or a real phone.

The shop opens 52 seconds into its first poster. If your device asks for less motion, it opens paused.

## A first poster
1. **Print a poster that smears.** Turn off the Parrot switch, and press Straight, which makes the belts too short to dry the ink. Press 10×, and watch "Smeared" climb. When "Printed" passes 20,000, press 1×. About half a minute later, this message appears. Press Pause within 12 seconds, before the poster is carried off.

   > Scarlet macaw printed in 3:46, with 4,335 smeared tiles.

2. **Dry the ink.** Press + on each of the four belts' cards, so that each belt has two dryers.
3. **Reprint it clean.** Press Reprint, and the smeared tiles fly to the spoils bin. Press 10×, and in a few seconds the poster is finished again.

   > Scarlet macaw printed in 4:37, without a smear. 4,335 tiles were spoiled.

Those figures are from a shop that was changed right at 0:52. Yours will differ a little if it has run on before you press Straight.

## The controls
- **To reroute a belt,** drag one of its knobs, or the belt itself. Winding, Straight and Tangled lay all four, and Tangled does so at random.
- **To add a dryer,** click a belt, where a ring shows the place, or press + on its card. You can slide a dryer along, or click it to take it away. It holds back only the wet pieces, so the others overtake them.
- **To mend smears,** press Reprint or the key r, which pulls them all off the sheet to be printed again. A click on one smear pulls just its patch.
- **To have smears pulled as they land,** use the Auto-pull switch or the key a, at any time.
- **To resize the rack,** from 20 bays to 1,000, use its slider or its knob.
- **To shoo the parrot,** click it or its sign. It now and then sits on a belt and slows that to a crawl, unless the Parrot switch keeps it on its perch.
- **To see the separations,** zoom in on the halftone dots, or click an ink's name to see the poster without it.
- You can also pause the shop, or speed it up. The `?` button lists the keys, which can zoom and pan too.

## What's proved
These rules hold for any changes to the belts, the dryers and the rack's size, and for any pulls or flips of Auto-pull, at any moment. Times are by the shop's clock.

### From the gate to the press
The claims are in site/src/rules.
- **A tile prints only with its own four pieces,** one of each ink.
- **Each piece is used once.** Once its tile has passed the gate, a piece is in exactly one place: on its way, in its tile's bay, or in its printed tile. A printed tile is never changed or printed again.
- **The gate releases a tile only with a bay reserved for it,** and a shelf there is kept empty for each of its pieces until that arrives.
- **The gate is open just when a tile is waiting and the rack has room,** which means that fewer tiles are on their way than the rack's size.
- **Shrinking the rack turns no tile out of its bay,** and bays beyond the new size take no new tiles. Only a shrinking can leave more tiles on their way than the rack's size. The gate then waits, and within 64 seconds they're down to that size.
- **Nothing blocks the press.** Every tile is printed within 64 seconds of passing the gate. Until the poster is done, either the gate is open or some piece is on its way. This rests on two limits of the world: a belt can crawl but never stops, and dryers hold one piece for two turns at most.
- **A piece goes by its own ink.** It starts with the wetness that's given for that ink, moves at the pace of that ink's belt, and reaches the press as wet as its trip left it. Only that belt's dryers take it, and only while it's wet enough to smear.

### From the press to the gallery
The claims are in rules/sheet.stet, and in the shop's belt.stet, ledger.stet, job.stet, job/ and shop.stet.
- **Each of the 24,300 cells has exactly one tile** that's still to pass the gate, on its way or on the sheet. Every other tile that has passed the gate is in the bin, once.
- **Each printed tile is pasted once, in its own cell,** within 67 seconds of passing the gate. The cell is blank until then. Nothing is pasted over.
- **The counts are true.** "Printed" counts the filled cells. "Smeared" counts those whose tile had a piece that was too wet, and so does a hung poster's figure. An ink is marked as smeared just when its own piece was too wet.
- **A poster is done just when every cell is filled,** and then no piece or tile is still queued or on its way.
- **A shop that's left alone finishes every poster,** as long as the clock runs. Only a pull adds to a poster's tiles, and until the poster is done, the gate never goes more than 67 seconds without letting one through. With Auto-pull on, this is only partly proved, as is [said below](#auto-pulls-counts-and-memory).
- **Only whole posters are hung up,** within 14 seconds of being finished. Nothing can be pulled from one after the first 12 of those, when it's carried off. The next poster starts with a blank sheet and an empty bin.
- **The rack keeps the size that you chose,** from one poster to the next, and the gate goes by it.
- **A belt takes up to two dryers,** and they're never so close that a piece could pass both at once and miss a turn.
- **No tile passes a gate that looks shut.** The gate is set wide open whenever one goes through.

### Reprints
The claims are in those files and shop/patch.stet.
- **Reprint pulls every smeared tile, and a click just one patch,** given the cell that was clicked. The patch has every smeared tile that's joined to that one side to side, and no other, so corners don't join it, and nor do the sheet's opposite edges. Neither changes a piece or a tile that's on its way.
- **A crisp tile never comes off the sheet, and a pulled one never goes back.** Only a tile that has landed with a smear is ever in the bin, and only a pull puts it there. Its cell is blank at once, so "Printed" and "Smeared" each fall by one.
- **Reprints queue ahead of first prints, and behind earlier reprints.** Those that are pulled together, by you or by Auto-pull, are in the order in which their spoiled tiles passed the gate. The gate takes tiles in the queue's order.
- **A reprint is a new tile,** with four pieces of its own, which start as wet as its cell's first ones did. It gets its number as it passes the gate, so the numbers can go beyond 24,300. Every rule above holds for it, so it can smear and be pulled again.

### Auto-pull
The claims are in those files and shop/auto_pull.stet.
- **It starts off, and only you flip it,** so it keeps its setting from one poster to the next. While it's off, only your own pulls add to the bin.
- **It takes only smeared tiles, as they land,** and each is in the bin once. It never takes one that was already on the sheet, and flipping it leaves the reprints that are queued.
- **While it's on, it leaves a new smear only in a cell that it remembers pulling.** It forgets those cells with each flip, and each new poster. Until it forgets, it pulls 24,300 tiles at most.

### The pointer and the signs
The claims are in shop/belt.stet and page/free_space.stet.
- **Dragging a belt picks the knob that's nearest along it,** or the earlier in a tie, given how far along the belt the knobs and the pointer are.
- **A place that's found for a sign is within the bounds, and covers no earlier sign.**

Apart from those two, the proofs stop short of the page that shows and controls the shop. They hold as long as the program doesn't crash or hang. The work from the gate to the sheet is proved to do neither, for billions of years. Moving the parrot and the belts, starting a new poster and pulling tiles have no such proof.

## What's only tested
Tests open the page on a software GPU, read what's written on it, including the counts above, and look for each kind of thing in the picture. They also work the controls, and check that the page keeps the clock running.

Other tests make random changes to the whole shop, and check it against separate books, with a queue and patches of their own. They do so while the parrot is on a belt, among a poster's last tiles, while it lies on the table, and across the change to the next. They pull tiles and flip Auto-pull at random too.

### Ink
- **A piece starts as wet as its ink is heavy in the drawn picture,** to within 50 in 1,000. For each kind of macaw, the tests check every cell against the shapes as they're blended, and every thirteenth against each ink of the poster on the page.
- **A cell on the edge between two shapes may differ,** since the wetness is taken at its very middle, and the picture blends the two. The sun's rim and rays, and a feather's shaft and dark rim, count as edges too.
- Two dryers dry any piece. The tests also cover how quickly ink dries, and how bad a smear is.
- In the proofs, a piece is just its tile's number, its ink and its wetness. The patch of picture that's drawn on it, and on the poster, is looked up from the artwork.

### The floor
- A belt's pace goes by its length and the parrot, and the four belts are in the order of their inks.
- A belt is a smooth curve through its knobs. A bend that would leave the floor is flattened, with no new corner, so that the belt's whole width stays on. So the middle of each dryer, and of a parrot on a belt, is on the canvas with the whole shop in view.
- Dragging a belt finds how far along it the knobs and the pointer are, and moves just the knob that's picked.
- Tangled's knobs are at least 6 floor units apart, and newly laid belts come to rest.
- A dryer stands clear of its belt's ends, and at least a twentieth of the belt's length from the other dryer.
- The gate is seen to shut again when it has to wait.
- The parrot visits the belts in turn, and goes home between them. Its perch is clear of even the largest rack, and so is the bird once it has settled there.
- The bin is clear of the rack, the perch and the poster.
- The gallery keeps four posters, and a fifth replaces the oldest. Each has its time and its smears written under it.

### What a pull shows
- Pulling works in a pause, and a smear in a hidden ink counts.
- A pulled tile flies to the spoils bin, even in a pause, and its cell is tinted until its reprint lands. The bin has a sign once there's a spoil in it.
- "Tiles a second" counts tiles as they land, so a pull leaves it alone.
- A finished poster lies on the table for 12 seconds. A pull in that time makes it unfinished, and "Time" goes on from where it stopped. When it's finished again, it's announced again, with the number of spoiled tiles, and gets a new 12 seconds.

### Auto-pull's counts and memory
- It takes a tile just as if you had pulled that one, at any speed. The tile counts in "Tiles a second" and "Spoiled", but not in "Printed" or "Smeared", and its belt's card still says "Smearing". If it was the poster's last, the poster isn't finished or announced until the reprint has landed.
- **It pulls each cell only once while the belts stay as they are.** If that cell smears again, the smear is left on the sheet, where Reprint or a click can pull it. Besides a flip or a new poster, only a change to a belt's delay or its dryers makes it forget, and the parrot's visits don't. Finishing every poster with the switch on rests on that, and on the belts coming to rest.
- With the switch off, posters have the same times and smears as before it was added.

### The order for clicks
Where things overlap, a click or a tap goes to the first of these. A double click counts as one.
1. **The parrot's sign, or the parrot** while it's off its perch. That's any part of the bird as it's drawn, or within 6 floor units of its middle. Such a click changes no belt, dryer, rack or sheet. Clicks go through the other signs.
2. **The nearest knob,** if the pointer is right on it, within 3 floor units.
3. **The nearest dryer** whose ring the pointer is in. There a finger takes whichever has the nearer middle, that dryer or a knob, and the knob in a tie.
4. **A knob that a finger narrowly misses.**
5. **The nearest belt,** and last the sheet, in the cell that's under the pointer. The cursor shows whether that can be pulled.

On its perch the parrot takes no clicks, but they don't reach a dryer or a belt beneath it. The shortest wording of its sign, "Shoo!", doesn't come up in the tests' browser.

### Signs and messages
These rules are for any window from 320 pixels wide.
- With the whole shop in view, no sign covers another or is cut off, and each belt's card is whole. A sign also keeps off the gate's lamps and the poster. The tests cover what the proof leaves out, which is measuring the signs, giving the bounds and drawing each in its place.
- Where there's no room, a sign moves a little, is shortened or is left out, but the gate's, the rack's, the bin's and the parrot's always stay. The gallery's signs give the smears only if there's room for all of them to, and otherwise just the times.
- Messages, such as a poster's announcement, lie over the top of the floor. With up to three at once, each is whole, and none covers a card or a control, nor the poster on the table while the whole shop is in view. Their letters shrink where there's little room.
- A window that's 520 pixels high or less scrolls, and the messages go with the floor. There they're also hidden while the help is open.

## Its limits
- Nothing is saved, so a reload starts afresh.
- The heap in the bin looks full at about 36,000 tiles, though its sign goes on counting. Each spoiled tile takes a little memory until its poster is hung.
- A belt may pass over the bin, and hide it.
- A message can hide part of the floor until it goes, or is closed.
- A key that's held down flips its switch at each repeat.
- A belt's two dryers can mostly overlap.
- In a pause, the parrot stays behind when its belt is moved.
- A ready-made layout replaces your own, with no undo.
- Only a pointer places a single knob or dryer, or pulls a single patch. A keyboard can lay all four belts in a ready-made way, add and remove dryers, and pull every smear.

## The code
It's in site/src. Run its proofs with `stet prove`, and its tests with `stet test`, which needs Chromium. A module's own tests are beside it, and need no browser.

| Folder | What it has |
|-|-|
| rules | The gate, the trips, the rack, the press and the sheet, in whole numbers. Start with line.stet |
| art | The macaws, which are painted from feathers and leaves, and their separation into inks |
| shop | The floor plan, the belts, the print job with its ledger of tiles, Auto-pull, and the parrot with its figure. clicks.stet has the order for clicks |
| scene | The shaders. painter.stet draws the shop in order |
| page | The page's state, controls, pointer, signs and messages |
| tests/whole_shop | Tests that run the whole shop with no browser, by subject. meddling.tests has the random changes |
| tests/browser | Tests that open the page, by subject. readme.tests follows the example above |
| tests/helpers | What the tests share. shops.tests runs a shop, looking.tests reads the page, and playing.tests works its controls |

The page uses Stet's look, icons, dialog, toasts, tooltips, shortcuts and extra/gestures. From extra/zoomable it takes the zoom's rules and its buttons, but not the `Zoomable` frame, which enlarges markup. The canvas has to be drawn again at each scale to show the dots, and needs the drags for its belts.
