# Four Inks, One Parrot

A print shop, seen from above and drawn by WebGPU. A macaw poster is cut into 24,300 tiles. A prism divides each tile into cyan, magenta, yellow and black pieces, which ride four belts of different lengths. Early pieces wait in a rack for their partners, and a full set goes through the press and flies to its place on the sheet. Finished posters are hung up with their times, and the shop goes on to another kind of macaw.

    stet run    # builds it, and serves it at http://127.0.0.1:8080

## What you can do
- **Reroute a belt** by dragging its knobs. The slowest belt sets the pace.
- **Add a dryer** by clicking a belt, slide it along, or click it to take it away. Heavy ink is wet, and smears the poster unless a long belt or a dryer has dried it. A dryer holds back only the wet pieces, so the others overtake them.
- **Resize the rack,** from 20 bays to 1,000. That's how many tiles can be on their way at once, apart from any that a shrinking has left in the extra bays.
- **Shoo the parrot,** which now and then sits on a belt and slows it to a crawl. A switch keeps it on its perch.
- **Zoom in** to see the halftone dots, or click an ink's name to see the poster without it.
- Pause, or speed up. The `?` button lists the keys.

## Its rules
These are **proved,** in site/src/rules, for any changes to the belts, the dryers and the rack's size, at any moment:
- **A tile prints only with its own four pieces,** one of each ink.
- **Each piece is used once.** Once its tile has passed the gate, a piece is in exactly one place: on its way, in its tile's bay, or in its printed tile. A printed tile is never changed or printed again.
- **The gate releases a tile only with a bay reserved for it,** and a shelf there is kept empty for each of its pieces until that arrives. Asked for the next tile, the gate refuses only if no bay is free or no tile is left. Shrinking the rack turns no tile out: the extra bays take no new ones.
- **The rack's size limits the tiles on their way.** There are never more of them than that size, plus those that are still in the extra bays after a shrinking. The gate doesn't wait for those, so the total can be over the size for up to 64 seconds after the rack last shrank, and never for longer.
- **Nothing blocks the press.** Every tile is printed within 64 seconds of passing the gate, by the shop's clock. Until the poster is done, either the gate is open or some piece is on its way. This rests on two limits of the world: a belt can crawl but never stops, and dryers hold one piece for three turns at most.

It's also proved that the tiles cover the picture's cells once each, and that a belt has at most three dryers.

These are **only tested:**
- That the shop keeps asking the gate for tiles, and pastes each printed tile in its cell, so that whole posters get finished.
- How long a belt takes, how ink dries and smears, the parrot's comings and goings, and the controls.
- All that's drawn or written on the page. Tests open it on a software GPU and look for each kind of thing in the picture. In the rules, a piece is just its tile's number, its ink and its wetness. The patch of picture that's drawn on it, and on the poster, is looked up from the artwork.

It hasn't been run on a real GPU, and nothing is saved when the page is closed.

## The code
It's in site/src. Run its tests with `stet test`, and its proofs with `stet prove`.

| Folder | What it has |
|-|-|
| rules | The gate, the trips, the rack and the press, in whole numbers. Start with line.stet |
| art | The macaws, which are painted from feathers and leaves, and their separation into inks |
| shop | The floor plan, the belts, the print job and the parrot |
| scene | The shaders. painter.stet draws the shop in order |
| page | The page's state, controls and pointer |

The page uses Stet's look, icons, dialog, toasts, tooltips, shortcuts and extra/gestures. From extra/zoomable it takes the zoom's rules and its buttons, but not the `Zoomable` frame, which enlarges markup. The canvas has to be drawn again at each scale to show the dots, and needs the drags for its belts.
