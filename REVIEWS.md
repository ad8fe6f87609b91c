# Reviews

## 2027-01-09, at 222e202
I found three bugs. None loses a rider or gives a wrong figure, and no proved rule failed.

I tried:
- The built page in Chromium, by mouse, keys and touch, on a desktop and on phones either way up. That included Undo in the middle of a drag, keys under the help, quick edits and flips under an open report, five long lines, and 600 random steps.
- Trials of 600 random layouts, with both sizes of car. Every one ended, with a fate for everyone.
- 120 sessions of 60 random edits, flips, Undos and Redos, under the audit in journeys.tests, and 24 hours of the opening layout.
- Every pair of two-station lines that can be added to the opening layout.

I had no real GPU or phone, so the pictures were drawn in software, and the touches were Chromium's own emulation.

### Bugs
1. **A third line can be refused at a place that has only two.**
   - Input: on the opening page, draw Violet: Alder Hill, Millfield, Union Square, Exchange. That's README.md's relief line. Then begin Silver at Alder Hill, and pick Northgate.
   - Right answer: Northgate is added. README.md says that there can be three lines at one place, and Silver would be Alder Hill's third and Northgate's second.
   - What it did: it said "There's no room for another platform at Alder Hill." It refuses Weavers, University and Beacon in the same way, but takes Millfield, so there is room. Of 41,760 pairs of two-station lines that keep to README.md's limits, 269 had the second refused, at Alder Hill, Northgate or Weavers.
2. **An interrupted touch on a slider leaves the report waiting, and the move can't be undone by itself.**
   - Input: on a phone of 390 by 800, tap Pause and Compare. Drag the slider "Stairs at Exchange" from 14 to 42, and have the touch canceled instead of lifted, as a phone does for a call or a system gesture. I sent `touchCancel` by the DevTools protocol.
   - Right answer: the drag is over. Either the stairs go back, or the move is one step of Undo and the trial runs, as README.md says that it does after any change.
   - What it did: the stairs stayed at 42, Undo was disabled, and the report said "The trial will run when you let go", with no finger down. It stayed so after 15 seconds, after reopening the report, and after "Keep as Before". Dragging Millfield's stairs freed it, and then one Undo took back both moves.
3. **On a small phone held sideways, the map's names are printed over each other.**
   - Input: open the page at 740 by 360, or at 667 by 375.
   - Right answer: the names can be read. README.md says that the whole-map view has room for every platform and name.
   - What it did: at 740 by 360, the map is 105 pixels tall. Weavers runs into Union Square, Cathedral into Old Market, and Alder Hill into Millfield, and the names hide much of the track. No names overlap at 844 by 390, 375 by 553 or 360 by 640.

### For the owner to decide
- **Should a car with room look full?** A small car with 13 aboard has exactly the red of a full one, and so does a usual car with 17. Only its glow and floor are a little fainter. The ticket says that it turns red at 14. On the opening page, Green's red car at University has 17.
- **May a line of small cars carry more than 14 just after a flip?** README.md says so, and the ticket doesn't. Flip Red as the page opens, and a car has more than 14 for 13 seconds. At the worst moment that I tried, it was 26. The panel shows loads over 14 for about 70 seconds, above a legend that says "Full at 14".
- **Should someone whom a full car shut out always count as left behind?** If small cars are switched off after a train's doors have shut, README.md says that they don't. At one such stop on Red, 44 were counted without the flip, and none with it. A trial has no flips, so its figures aren't touched.
- **Are 200 steps of Undo enough?** README.md gives no limit, and each press of an arrow key on a slider is a step. Close Red, and press the arrows 200 times on a staircase, which is under three lengths of a platform. Undo can then no longer bring Red back.

## 2027-01-09, a second review, at 627e792
I found three more bugs. The first puts figures in the wrong columns of the report, and the others are about following a rider on a phone. None loses a rider, and no proved rule failed. The code hasn't changed since the review above, so its bugs and questions are still open.

I looked where that review didn't. I tried:
- Picking and following a rider at over a dozen sizes of screen, pinching, and scrolling the panel from a slider.
- Reports on a line that's drawn again from either end, on no lines at all, and on every move of one pace from the opening layout.
- Strokes through places that are refused, Home, End and the page keys on a slider, the keyboard's focus after a button goes, and light and high-contrast themes.
- Losing the connection before the first trial, and crashing the browser's GPU process. The page recovered from both.
- 100 random layouts at 60 to 360 frames a second, where a trial has 10. No car was overfull, and everyone got out.
- README.md's figures for a long morning, at 60 frames a second, on eight crowds. Red left 217 to 273 behind a minute, where it says about 220, and 17 to 39 with its exits well placed, where it says about 35.

The bugs were all seen on the built page in Chromium. Again there was no real GPU or phone, so the pictures were drawn in software, and the touches were emulated.

### Bugs
1. **When a line is drawn again from its other end, the report turns only some of Before's rows.**
   - Input: on the opening page, in the morning, press Compare and close Red. Draw Red again: Stadium, Old Market, Exchange, Union Square, Millfield. Read Red's stretches in the report.
   - Right answer: Before's row for Alder Hill → Millfield is 0.6, 2.0, 2.0, 4.7, 15.4, as it is if the new line goes on to Alder Hill. README.md says that "Before's cars are turned to match, so that a column is the same car of the train".
   - What it did: that row was 15.4, 4.7, 2.0, 2.0, 0.6, just below Before's row for Millfield → Union Square, which was 2.6, 5.8, 8.6, 10.3, 16.3. So the same packed car is at the left in one row and at the right in the other, and the crush seems to change ends at Millfield. Nothing warns of it. Millfield → Alder Hill is backward too, and so are both of Stadium's rows if the new line leaves out Stadium instead.
2. **On many phones, tapping a rider in a close-up doesn't follow them.**
   - Input: on a phone of 375 by 667, pause, and tap Millfield's platform. Once the view has settled, tap a rider on it.
   - Right answer: the rider is followed, and their card opens. README.md and the help both say to click a platform to look closer, and then a rider.
   - What it did: nothing, in 15 taps across the crowded platform. It's the same at 360 by 800 and 390 by 550, while the same taps work at 390 by 800 and 390 by 664. On those upright phones, pressing "Zoom in" once more gets round it. Held sideways, at 667 by 375 or 740 by 360, no tap picked a rider even at the closest zoom.
3. **On a phone held sideways, the rider's card hides the rider, or is cut off.**
   - Input: at 844 by 390, tap "Follow a rider". Then do the same at 667 by 375.
   - Right answer: the rider and their card can both be seen, as README.md's "follow them and see what each door cost" needs.
   - What it did: at 844 by 390, the camera keeps the rider behind the card, so neither they nor their ring can be made out. It's the same at 800 by 360. At 667 by 375 and 740 by 360, the rider can be seen, but the card runs off the bottom of the screen and doesn't scroll. That loses the bars' caption, and the rider's three weights, which are also the only key to the bars' colors.

### For the owner to decide
- **Should a pinch that begins on a station move its stairs?** At 390 by 800, on the whole map, put one finger on Millfield's stairs and another beside the platform, and spread them. The map doesn't zoom, and the stairs go from 38 to 4. A pinch that begins on the ring at Docks starts a line instead. A test asks that a second finger be ignored, but here both were down before either moved.
- **Should a stroke open its line when one of its places was refused?** Drag through Orchard, Docks and Cathedral, and let go. Orchard to Docks opens, and no message is left to say why Cathedral is missing. A stroke through a place that has three lines opens a line that skips it, in the same way.
- **Should the report mark tiny differences as better or worse?** Moving Blue's stairs at Northgate from 60 to 61 gives "+10 worse" for left behind, and moving Green's at University from 8 to 9 gives "+0.3 s worse" for the average journey. The figures are repeatable, but a trial has just one crowd, and nothing says how large a difference has to be to mean something.
- **Does the panel have to work in a high-contrast theme?** With forced colors, as on Windows, its diagram shows no staircases or passages at all, and the legend has no colors. The map is unchanged.
