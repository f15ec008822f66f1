# Reviews

## 2027-01-09, of 0b0a1fe
I found five bugs, all in what's shown or in the controls. None loses a tile or gives a wrong count. Points are in floor units.

### Bugs, worst first
1. **A belt can run off the canvas, and take its dryer and the parrot out of reach.**
   - Input: open the page at 1440 by 900. Drag the black belt's first knob, at (41, 102), to the yard's bottom right corner, (100, 107). Drag its middle knob, at (66, 85), to the bottom left one, (34, 107). Play until the parrot comes to that belt, at about 3:06.
   - Right: the dryer and the parrot can be seen and clicked. README.md and the help say that a dryer can be slid or clicked away, and that a click sends the parrot home.
   - Seen: the belt goes 22 units past the floor's bottom edge. The card says "1 dryer", and a sign says "The parrot is on the black belt. Shoo it!", but neither is on the canvas. Zooming out and panning down do nothing. None of 2,000 Tangled layouts left the floor.
2. **On a small phone, the announcement hides two belts' cards just when they're needed.**
   - Input: at 320 by 568, press Straight and let the poster finish, with its 4,315 smears. At 1×, tap the cyan card's + to mend the line before Reprint.
   - Right: a dryer is added. README.md says that each card is whole in any window from 320 pixels wide, and the help says to dry the ink first.
   - Seen: the announcement lies over the cyan and magenta cards, and takes the tap. Unless it's closed, it stays for 10 of the 12 seconds in which the poster can be mended. It's also over those cards' + buttons at 360 by 560 and 375 by 553.
3. **A key that's held down flips its switch again and again.**
   - Input: hold a, or p, until it repeats.
   - Right: one press is one flip, so that you know how the switch has been left.
   - Seen: with three repeats of a, Auto-pull went on, off, on and off. Likewise p pauses and plays at each repeat.
4. **A belt's two dryers can stand on top of each other.**
   - Input: open the page, press Straight and "Add a black dryer", and drag the new dryer onto the old one.
   - Right: it stops beside the other. README.md says that each "stands clear of the belt's ends and of the other".
   - Seen: their middles are about 4 units apart, and each is 14 across, so most of one covers the other.
5. **In a pause, the parrot is left behind when its belt moves.**
   - Input: open the page, pause at 1:04 with the parrot on the magenta belt, and press Straight.
   - Right: it's drawn on the magenta belt, which moves in a pause too.
   - Seen: it sits at the far edge of the black belt, under the sign "The parrot is on the magenta belt".

### For the owner to decide
**Auto-pull leaves smears while it's on.** The ticket says that a tile which lands smeared is pulled. README.md makes an exception for a cell that smears again on the same belts, so that every poster is finished, and asks whether you want it. If the line is left wet, the exception takes in every smear, so the switch costs time and tiles and mends nothing. With Straight, one dryer on each belt, 1,000 bays and the parrot at home, the first poster ends at 3:31 with 4,704 smears if the switch is off. If it's on, it ends at 4:14 with 4,704 smears and 4,704 spoiled. To see it, open the page and press Straight and a. The switch goes on looking the same while "Smeared" climbs, and only the help says why.

### Tried, with nothing found
- Two random sessions on the page in Chromium, each of 350 steps and 23 minutes of shop time: dryers, layouts, rack sizes from 20 to 1,000, shooing, Reprint, patches and Auto-pull. After each step, the four figures and the bin's sign matched a Shop that was run outside the browser.
- The signs, the cards and the controls in 280 windows from 320 pixels wide, with four posters hung, a sign on the bin, and the parrot on each belt in turn.
- Three knobs in one corner, the parrot's flights over 300 tangles, losing the GPU, turning the window while zoomed in, and the key a with the focus on the slider, a switch or a button.
- Not tried: a real GPU or a real phone.

## 2027-01-09, second review, of f3d2870
I looked where the first review didn't, above all at where a click or a finger lands. I found two more bugs, and have two questions. None loses a tile or gives a wrong count. All were seen on the built site in Chromium, and points are in floor units.

### Bugs, worst first
1. **A click on the parrot's tail or wing tips doesn't shoo it, and can add a dryer instead.**
   - Input: open the page at 1440 by 900, and press Straight. At 1:05, with the parrot on the magenta belt, click its red tail at (88.3, 58.3).
   - Right: it flies home, and no belt changes. The help says "Click it to send it home", and README.md says that where things overlap, a click goes to the parrot first.
   - Seen: the parrot stays, magenta still takes 50.0 s, and the black belt goes from one dryer to two. With the belts left Winding, clicks on the bird at (79, 70.5) and (83, 74.5) do nothing, while one at (72, 66) shoos it. About half of its length is like this.
2. **On a phone, a finger on the very middle of a dryer takes hold of a knob instead.**
   - Input: on a touch screen at 375 by 667, open the page and press Straight. Put a finger on the middle of the yellow dryer, at (77, 55.6), and slide it along the belt to (52, 59.6). Then start again, and tap the middle of each dryer.
   - Right: the dryer slides, and a tap takes it away, as README.md and the help say. A knob comes first only where the two overlap, and the nearest one is 9 units off, outside the dryer's ring.
   - Seen: the slide drags the belt's last knob back, which loops the belt and takes its delay from 3.9 s to 6.6 s. Taps on the cyan, magenta and yellow dryers do nothing. The tap fails on all four dryers at 320 by 568, on two at 390 by 664, and on one at 390 by 800. It works after zooming in.

### For the owner to decide
- **A click on the "Shoo it!" sign can take a dryer away, and spoil the poster.** The sign is an orange pill that looks like a button, but a click goes through it to whatever is beneath. Open the page at 1440 by 900, touch nothing until the parrot lands at 1:04, and click the middle of its sign. The parrot stays, and the yellow belt loses its only dryer, with no message. That poster ends with 5,531 smears, and without the click it has none. This keeps to README.md's order for clicks, which leaves signs out. But it's the first thing that the shop asks of a newcomer, so should the sign shoo the parrot?
- **Tangled often lays a belt over the spoils bin.** In 461 of 2,000 tangles, a belt's middle line crosses the bin. In one that I looked at, the belts hid most of it, including the end where the heap starts. README.md only has the bin clear of the rack, the perch and the poster.

### Tried, with nothing found
- The signs and controls on a touch screen, where the buttons are larger, in 121 windows from 320 pixels wide. Above 700 pixels, a card's + can reach 3 pixels past the card, which doesn't show.
- A pinch that starts among the knobs and dryers, a canceled touch, the zoom buttons to both limits, and the help at 320 by 568.
- The key a with Caps Lock, with the help open, and just after the focused button is disabled.
- Shooing the parrot at every tick of its first outings. It always got home, within 5 seconds.
- The real clock at 1× and 10×, which both kept time with drawing off. Pulling 19,677 tiles at once took under 0.1 s.
- Over an hour of shop time on the page with Auto-pull on, in which the JavaScript heap stayed at 14 to 17 MB. Two hours outside the browser, with a new layout for each poster. Racks of 20, 40 and 100 bays.
- Not tried: a real GPU, a real phone, or any browser but Chromium.
