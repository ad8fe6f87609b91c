# Reviews

## 2027-01-09, at 222e202
I found three bugs. None loses a rider or gives a wrong figure, and no proved rule failed.

I tried:
- The built page in Chromium, by mouse, keys and touch, on a desktop and on phones either way up. That included Undo in the middle of a drag, keys under the help, quick edits and flips under an open report, five long lines, and 600 random steps.
- Trials of 600 random layouts, with both sizes of car. Every one ended, with a fate for everyone.
- 120 sessions of 60 random edits, flips, Undos and Redos, under the audit in journeys.tests, and 24 hours of the opening layout.
- Every pair of two-station lines that can be added to the opening layout.

I had no real GPU or phone, so the pictures were drawn in software, and the touches were Chromium's own emulation.

### Bugs
1. **A third line can be refused at a place that has only two.**
   - Input: on the opening page, draw Violet: Alder Hill, Millfield, Union Square, Exchange. That's README.md's relief line. Then begin Silver at Alder Hill, and pick Northgate.
   - Right answer: Northgate is added. README.md says that there can be three lines at one place, and Silver would be Alder Hill's third and Northgate's second.
   - What it did: it said "There's no room for another platform at Alder Hill." It refuses Weavers, University and Beacon in the same way, but takes Millfield, so there is room. Of 41,760 pairs of two-station lines that keep to README.md's limits, 269 had the second refused, at Alder Hill, Northgate or Weavers.
2. **An interrupted touch on a slider leaves the report waiting, and the move can't be undone by itself.**
   - Input: on a phone of 390 by 800, tap Pause and Compare. Drag the slider "Stairs at Exchange" from 14 to 42, and have the touch canceled instead of lifted, as a phone does for a call or a system gesture. I sent `touchCancel` by the DevTools protocol.
   - Right answer: the drag is over. Either the stairs go back, or the move is one step of Undo and the trial runs, as README.md says that it does after any change.
   - What it did: the stairs stayed at 42, Undo was disabled, and the report said "The trial will run when you let go", with no finger down. It stayed so after 15 seconds, after reopening the report, and after "Keep as Before". Dragging Millfield's stairs freed it, and then one Undo took back both moves.
3. **On a small phone held sideways, the map's names are printed over each other.**
   - Input: open the page at 740 by 360, or at 667 by 375.
   - Right answer: the names can be read. README.md says that the whole-map view has room for every platform and name.
   - What it did: at 740 by 360, the map is 105 pixels tall. Weavers runs into Union Square, Cathedral into Old Market, and Alder Hill into Millfield, and the names hide much of the track. No names overlap at 844 by 390, 375 by 553 or 360 by 640.

### For the owner to decide
- **Should a car with room look full?** A small car with 13 aboard has exactly the red of a full one, and so does a usual car with 17. Only its glow and floor are a little fainter. The ticket says that it turns red at 14. On the opening page, Green's red car at University has 17.
- **May a line of small cars carry more than 14 just after a flip?** README.md says so, and the ticket doesn't. Flip Red as the page opens, and a car has more than 14 for 13 seconds. At the worst moment that I tried, it was 26. The panel shows loads over 14 for about 70 seconds, above a legend that says "Full at 14".
- **Should someone whom a full car shut out always count as left behind?** If small cars are switched off after a train's doors have shut, README.md says that they don't. At one such stop on Red, 44 were counted without the flip, and none with it. A trial has no flips, so its figures aren't touched.
- **Are 200 steps of Undo enough?** README.md gives no limit, and each press of an arrow key on a slider is a step. Close Red, and press the arrows 200 times on a staircase, which is under three lengths of a platform. Undo can then no longer bring Red back.
