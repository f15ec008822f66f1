# Reviews

## 2027-01-09, of 0b0a1fe
I found five bugs, all in what's shown or in the controls. None loses a tile or gives a wrong count. Points are in floor units.

### Bugs, worst first
1. **A belt can run off the canvas, and take its dryer and the parrot out of reach.**
   - Input: open the page at 1440 by 900. Drag the black belt's first knob, at (41, 102), to the yard's bottom right corner, (100, 107). Drag its middle knob, at (66, 85), to the bottom left one, (34, 107). Play until the parrot comes to that belt, at about 3:06.
   - Right: the dryer and the parrot can be seen and clicked. README.md and the help say that a dryer can be slid or clicked away, and that a click sends the parrot home.
   - Seen: the belt goes 22 units past the floor's bottom edge. The card says "1 dryer", and a sign says "The parrot is on the black belt. Shoo it!", but neither is on the canvas. Zooming out and panning down do nothing. None of 2,000 Tangled layouts left the floor.
2. **On a small phone, the announcement hides two belts' cards just when they're needed.**
   - Input: at 320 by 568, press Straight and let the poster finish, with its 4,315 smears. At 1×, tap the cyan card's + to mend the line before Reprint.
   - Right: a dryer is added. README.md says that each card is whole in any window from 320 pixels wide, and the help says to dry the ink first.
   - Seen: the announcement lies over the cyan and magenta cards, and takes the tap. Unless it's closed, it stays for 10 of the 12 seconds in which the poster can be mended. It's also over those cards' + buttons at 360 by 560 and 375 by 553.
3. **A key that's held down flips its switch again and again.**
   - Input: hold a, or p, until it repeats.
   - Right: one press is one flip, so that you know how the switch has been left.
   - Seen: with three repeats of a, Auto-pull went on, off, on and off. Likewise p pauses and plays at each repeat.
4. **A belt's two dryers can stand on top of each other.**
   - Input: open the page, press Straight and "Add a black dryer", and drag the new dryer onto the old one.
   - Right: it stops beside the other. README.md says that each "stands clear of the belt's ends and of the other".
   - Seen: their middles are about 4 units apart, and each is 14 across, so most of one covers the other.
5. **In a pause, the parrot is left behind when its belt moves.**
   - Input: open the page, pause at 1:04 with the parrot on the magenta belt, and press Straight.
   - Right: it's drawn on the magenta belt, which moves in a pause too.
   - Seen: it sits at the far edge of the black belt, under the sign "The parrot is on the magenta belt".

### For the owner to decide
**Auto-pull leaves smears while it's on.** The ticket says that a tile which lands smeared is pulled. README.md makes an exception for a cell that smears again on the same belts, so that every poster is finished, and asks whether you want it. If the line is left wet, the exception takes in every smear, so the switch costs time and tiles and mends nothing. With Straight, one dryer on each belt, 1,000 bays and the parrot at home, the first poster ends at 3:31 with 4,704 smears if the switch is off. If it's on, it ends at 4:14 with 4,704 smears and 4,704 spoiled. To see it, open the page and press Straight and a. The switch goes on looking the same while "Smeared" climbs, and only the help says why.

### Tried, with nothing found
- Two random sessions on the page in Chromium, each of 350 steps and 23 minutes of shop time: dryers, layouts, rack sizes from 20 to 1,000, shooing, Reprint, patches and Auto-pull. After each step, the four figures and the bin's sign matched a Shop that was run outside the browser.
- The signs, the cards and the controls in 280 windows from 320 pixels wide, with four posters hung, a sign on the bin, and the parrot on each belt in turn.
- Three knobs in one corner, the parrot's flights over 300 tangles, losing the GPU, turning the window while zoomed in, and the key a with the focus on the slider, a switch or a button.
- Not tried: a real GPU or a real phone.
