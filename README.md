# Four Inks, One Parrot

A print shop, seen from above and drawn by WebGPU. A macaw poster is cut into 24,300 tiles. A prism divides each tile into cyan, magenta, yellow and black pieces, which ride four belts of different lengths. Early pieces wait in a rack for their partners, and a full set goes through the press and flies to its place on the sheet. The last four finished posters are hung up with their times and their smears, and the shop goes on to another kind of macaw.

    stet run    # builds it, and serves it at http://127.0.0.1:8080

## What you can do
- **Reroute a belt** by dragging its knobs. Dragging the belt itself moves the knob that's nearest along it, or the earlier in a tie. The slowest belt sets the pace. A belt is a smooth curve through its knobs, and a bend that would leave the floor is flattened, so that its whole width stays on. Tangled lays all four at random, with their knobs at least 6 floor units apart.
- **Add a dryer** by clicking a belt, slide it along, or click it to take it away. Heavy ink is wet, and smears the poster unless a long belt or a dryer has dried it. A dryer holds back only the wet pieces, so the others overtake them. A belt takes two at most, since two dry any piece. Each stands clear of the belt's ends, and at least a twentieth of the belt's length from the other, and a ring shows where.
- **Pull smeared tiles, and print them again.** Reprint, or the key r, pulls all that are on the sheet. A click on one pulls its patch: the smeared tiles that are joined to it side to side.
- **Have smears pulled as they land,** by the Auto-pull switch or the key a.
- **Resize the rack,** from 20 bays to 1,000. That's how many tiles can be on their way at once. If a shrinking leaves more than that, the gate waits until there are fewer.
- **Shoo the parrot,** by a click on it or on its sign. It now and then sits on a belt and slows it to a crawl. A switch keeps it on its perch, which is clear of even the largest rack.
- **Zoom in** to see the halftone dots, or click an ink's name to see the poster without it.
- Pause, or speed up. The `?` button lists the keys, which can also zoom and pan.

Where things overlap, a click or a tap goes to the first of these. A double click counts as one.
1. **The parrot's sign, or the parrot** while it's off its perch. That's any part of the bird as it's drawn, or within 6 floor units of its middle. Clicks go through the other signs.
2. **The nearest knob,** if the pointer is right on it, within 3 floor units.
3. **The nearest dryer** whose ring the pointer is in. There a finger takes whichever has the nearer middle, that dryer or a knob, and the knob in a tie.
4. **A knob that a finger narrowly misses.**
5. **The nearest belt,** and last the sheet.

On its perch the parrot takes no clicks, but they don't reach a dryer or a belt beneath it.

With the whole shop in view, in any window from 320 pixels wide, no sign covers another or is cut off, and each belt's card is whole. A sign also keeps off the gate's lamps and the poster. Where there's no room it moves a little, is shortened or is left out, but the gate's, the rack's, the bin's and the parrot's always stay. The gallery's signs give the smears only if there's room for all of them to, and otherwise just the times.

Messages, such as a poster's announcement, lie over the top of the floor. In any window from 320 pixels wide, each is whole, and none covers a card or a control, nor the poster on the table while the whole shop is in view. Their letters shrink where there's little room. A window that's 520 pixels high or less scrolls, and they go with the floor. There they're also hidden while the help is open.

## Reprints
- Pulling works in a pause, and a smear in a hidden ink counts. It never touches a crisp tile, or one that hasn't landed. Corners don't join a patch, nor do the sheet's opposite edges.
- A pulled tile's cell is blank at once, and is tinted until its reprint lands. "Printed" and "Smeared" each fall by one. "Tiles a second" counts tiles as they land, so it doesn't.
- The tile flies to the spoils bin, even in a pause. The bin has a sign once there's a spoil in it, and each poster starts with an empty one.
- The cell gets a new tile, as wet as its first. Reprints queue at the gate ahead of all first prints, and behind earlier reprints. Those that are pulled together go in the order in which their spoiled tiles passed the gate.
- From there a reprint is like any tile, and can smear and be pulled again. Tiles are numbered as they pass the gate, so the numbers can go beyond 24,300.
- A finished poster lies on the table for 12 seconds. A pull in that time makes it unfinished, and "Time" goes on from where it stopped. When it's finished again, it's announced again, with the number of spoiled tiles, and gets a new 12 seconds. Nothing can be pulled once it's being carried.

## Auto-pull
- The switch is off when the page opens, and keeps its setting from one poster to the next. It can be flipped at any time.
- While it's on, a tile that lands smeared is pulled as it lands, just as if you had pulled that one tile. Tiles that land together queue in the order in which they passed the gate. The speed makes no difference.
- Such a tile counts in "Tiles a second" and "Spoiled", but not in "Printed" or "Smeared". Its belt's card still says "Smearing". If it was the poster's last, the poster isn't finished or announced until the reprint has landed.
- Turning it on leaves the smears that are on the sheet, and turning it off leaves the reprints that are queued.
- **It pulls each cell only once while the belts stay as they are.** If that cell smears again, the smear is left on the sheet, where Reprint or a click can pull it. Changing a belt's delay or its dryers, or turning the switch off and on, lets it pull every cell once more. The parrot's visits don't.

## Its limits
- Nothing is saved, so a reload starts afresh.
- The heap in the bin looks full at about 36,000 tiles, though its sign goes on counting. Each spoiled tile takes a little memory until its poster is hung.
- The gallery keeps four posters, and a fifth replaces the oldest.
- A belt may pass over the bin, and hide it.
- A message can hide part of the floor until it goes, or is closed.
- A key that's held down flips its switch at each repeat.
- A belt's two dryers can mostly overlap.
- In a pause, the parrot stays behind when its belt is moved.
- A ready-made layout replaces your own, with no undo.
- Only a pointer places a single knob or dryer, or pulls a single patch. A keyboard can lay all four belts in a ready-made way, add and remove dryers, and pull every smear.

## Its rules
These are **proved,** for any changes to the belts, the dryers and the rack's size, and any pulls or flips of Auto-pull, at any moment. Times are by the shop's clock.

From the gate to the press, in site/src/rules:
- **A tile prints only with its own four pieces,** one of each ink.
- **Each piece is used once.** Once its tile has passed the gate, a piece is in exactly one place: on its way, in its tile's bay, or in its printed tile. A printed tile is never changed or printed again.
- **The gate releases a tile only with a bay reserved for it,** and a shelf there is kept empty for each of its pieces until that arrives. Shrinking the rack turns no tile out of its bay, and bays beyond the new size take no new tiles.
- **The gate is open just when a tile is waiting and the rack has room,** which means that fewer tiles are on their way than the rack's size. Only shrinking the rack can leave more than that. The gate then waits, and within 64 seconds they're down to the new size.
- **Nothing blocks the press.** Every tile is printed within 64 seconds of passing the gate. Until the poster is done, either the gate is open or some piece is on its way. This rests on two limits of the world: a belt can crawl but never stops, and dryers hold one piece for two turns at most.
- **A piece goes by its own ink.** It starts with the wetness that's given for that ink, moves at the pace of that ink's belt, and reaches the press as wet as its trip left it. Only that belt's dryers take it, and only while it's wet enough to smear.

From the press to the gallery, in rules/sheet.stet, and in the shop's ledger.stet, job.stet and shop.stet:
- **Each of the 24,300 cells has exactly one tile** that's still to pass the gate, on its way or on the sheet. Every other tile that has passed the gate is in the bin, once.
- **Each printed tile is pasted once, in its own cell,** within 67 seconds of passing the gate. The cell is blank until then. Nothing is pasted over.
- **A crisp tile never comes off the sheet, and a pulled one never goes back.** Only a tile that has landed with a smear is ever in the bin, and only a pull puts it there.
- **The counts are true.** "Printed" counts the filled cells. "Smeared" counts those whose tile had a piece that was too wet, and so does a hung poster's figure. An ink is marked as smeared just when its own piece was too wet.
- **A poster is done just when every cell is filled,** and then no piece or tile is still queued or on its way.
- **A shop that's left alone finishes every poster,** as long as the clock runs. Only a pull adds to a poster's tiles, and until the poster is done, the gate never goes more than 67 seconds without letting one through. With Auto-pull on, this is only partly proved, as is said below.
- **Only whole posters are hung up,** within 14 seconds of being finished. Nothing can be pulled from one after the first 12 of those. The next poster starts with a blank sheet and an empty bin.
- **The rack keeps the size that you chose,** from one poster to the next, and the gate goes by it.
- **A belt takes up to two dryers,** and they're never so close that a piece could pass both at once and miss a turn.
- **No tile passes a gate that looks shut.** The gate is set wide open whenever one goes through. That it shuts again is only tested.

For reprints, in those files and shop/patch.stet:
- **Reprint pulls every smeared tile, and a click just one patch,** given the cell that was clicked. The patch has every smeared tile that's joined to that one side to side, and no other. Neither changes a piece or a tile that's on its way.
- **Reprints queue ahead of first prints, and behind earlier reprints.** Those of one pull are in the order in which their spoiled tiles passed the gate, and the gate takes tiles in the queue's order.
- **A reprint is a new tile,** with a number and four pieces of its own, so all the rules from the gate to the press hold for it. Its pieces start as wet as its cell's first ones did.

For Auto-pull, in those files and shop/auto_pull.stet:
- **It takes only smeared tiles, as they land,** and each is in the bin once. It never takes one that was already on the sheet.
- **While it's on, it leaves a new smear only in a cell that it remembers pulling.** It forgets those cells with each flip, and each new poster. Until it forgets, it pulls 24,300 tiles at most.
- **Tiles that it pulls together queue behind earlier reprints,** in the order in which they passed the gate.
- **While it's off, only your own pulls add to the bin.** It starts off, and only you flip it.

It's only tested that Auto-pull also forgets when a belt's delay or its dryers change, that it forgets at no other time, and that newly laid belts come to rest. Finishing every poster with the switch on rests on the last two.

For the pointer and the signs, in shop/belt.stet and page/free_space.stet:
- **Dragging a belt picks the nearest knob,** or the earlier in a tie, given how far along the belt the knobs and the pointer are. Working those out, and moving that knob, are only tested.
- **A place that's found for a sign is within the bounds, and covers no earlier sign.** Measuring the signs, giving the bounds, drawing each in its place, and that the four that must stay always find one, are only tested.

Apart from those two, the proofs stop short of the page that shows and controls the shop. They hold as long as the program doesn't crash or hang. The work from the gate to the sheet is proved to do neither, for billions of years. Moving the parrot and the belts, starting a new poster and pulling tiles have no such proof.

These are **only tested:**
- That a piece starts as wet as its ink is heavy in the drawn picture, to within 50 in 1,000. For each kind of macaw, site/src/wetness.tests checks every cell against the shapes as they're blended, and every thirteenth against each ink of the poster on the page. **A cell on the edge between two shapes may differ,** since the wetness is taken at its very middle, and the picture blends the two. The sun's rim and rays, and a feather's shaft and dark rim, count as edges too.
- How quickly ink dries, and how bad a smear is.
- A belt's pace, given its length and the parrot, and that the four belts are in the order of their inks.
- That a poster stays in the gallery until four more have been hung, and the time and the smears that are written under it.
- Which cell is under the pointer, and the cursor there. That a pull leaves "Tiles a second" alone, and that a poster which is finished again is announced again and lies for all of its 12 seconds.
- That a tile which Auto-pull takes counts in "Tiles a second", has its card say "Smearing" and holds back the announcement, at any speed. That with the switch off, posters have the same times and smears as before it was added.
- That the bin is clear of the rack, the perch and the poster, and that Tangled's knobs are 6 apart.
- The order for clicks, and that a click on the parrot or its sign changes no belt, dryer, rack or sheet. The sign's shortest wording, "Shoo!", doesn't come up in the tests' browser.
- That a belt stays on the floor and has no new corner, and so that the middle of each dryer, and of a parrot on a belt, is on the canvas with the whole shop in view.
- That messages are whole and cover nothing that they shouldn't, with up to three at once.
- The parrot's comings and goings, that it's clear of the rack once it has settled at home, the controls, and that the page keeps the clock running.
- All that's drawn or written on the page, including that it shows the counts above. Tests open it on a software GPU and look for each kind of thing in the picture. In the rules, a piece is just its tile's number, its ink and its wetness. The patch of picture that's drawn on it, and on the poster, is looked up from the artwork.

site/src/meddling.tests also makes random changes to the whole shop, and checks it against separate books: while the parrot is on a belt, among a poster's last tiles, while it lies on the table, and across the change to the next. It pulls tiles and flips Auto-pull at random too, and checks them against a queue and patches of its own.

It hasn't been run on a real GPU.

## The code
It's in site/src. Run its tests with `stet test`, and its proofs with `stet prove`.

| Folder | What it has |
|-|-|
| rules | The gate, the trips, the rack, the press and the sheet, in whole numbers. Start with line.stet |
| art | The macaws, which are painted from feathers and leaves, and their separation into inks |
| shop | The floor plan, the belts, the print job with its ledger of tiles, Auto-pull, the parrot with its figure, and what a pointer finds |
| scene | The shaders. painter.stet draws the shop in order |
| page | The page's state, controls, pointer, signs and messages |

The page uses Stet's look, icons, dialog, toasts, tooltips, shortcuts and extra/gestures. From extra/zoomable it takes the zoom's rules and its buttons, but not the `Zoomable` frame, which enlarges markup. The canvas has to be drawn again at each scale to show the dots, and needs the drags for its belts.
