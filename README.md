# Move Down the Platform

Subway riders board the car nearest their eventual exit, so moving one staircase changes the crush on trains many stations away. This is a small city where you can watch that happen. It's written in Stet, and drawn by WebGPU.

    stet run    # serves it at http://127.0.0.1:8080

Each dot is a rider, colored by what they mind most. A car is cool while it has seats, amber once people stand, and red when it's full. One with a single place left looks as red as a full one. The gold fans on a platform show where people have lately chosen to wait.

- **Drag a staircase or the end of a passage,** on the map or in the diagram beside it, where the arrow keys move it too. Everyone who's bound for it stands out, and those still waiting move down their platforms. A platform can have a second staircase too.
- **Draw a line** through any of the city's fifteen places, or close one. Lines that meet get a passage.
- **Run a line with small cars,** by the switch in its panel, to see that the exits matter more. Small cars on Red take those who give up in a morning's trial from 83 to 131. With Red's exits well placed too, only 6 do.
- **Click a platform** to look closer, and then **a rider** to follow them and see what each door cost.
- **Change the hour,** from the morning rush to a match at the stadium, or fill the city with one kind of rider.
- **Compare** the layout that you've drawn with an earlier one, on the very same riders, to see what your move did. Dragging Red's stairs at Exchange to the far end takes those who give up in a morning's trial from 83 to 44.

The Red line opens with one end packed, and once a long morning has settled, it leaves about 220 people behind each minute. With its exits well placed, it leaves about 35. Those are one crowd's figures, and they vary: twelve crowds gave 198 to 275, and 15 to 40. A second line beside it, from Alder Hill to Exchange, does about as well. Someone who's left by two trains counts twice.

## The rules
These are proved in site/src/rules, unless the program panics or hangs. The proofs stop at the page: it's only tested that your edits reach the rules, and that the map, the panel and the report show what the rules say.

**Choosing a door**
- **Each rider picks the door with the lowest cost by their own weights.** The cost is the walk now, the walk later to the nearest exit, and the crowd, as the rider saw them when they chose. Nobody passes up a door that's better in one way and worse in none.
- **Everyone who's waiting chose their door for their exits as those are now,** whether that's a passage, a staircase or two.
- **Riders judge the crowd on their own side of the platform,** by its queues and by how full each car has lately been. Someone who chooses again doesn't count themselves. How "lately" is worked out, and the rounding of loads and of where a rider stands, are only tested.
- **People come down both staircases.** Odd-numbered riders take one, and even-numbered riders the other. That riders are numbered in turn, and that a platform has at most two staircases, are only tested.

**At a stop,** time is counted in beats. In one beat, one person can pass each door.
- **People get off before others get on,** door by door. Nobody boards by a door while anyone is still due off by it, and those people get off one each beat. No train skips a stop, or carries anyone past theirs.
- **A queue boards in the order that it formed,** among those who have reached the door. Someone who chooses the same door again keeps their place.
- **The busiest door decides how long a train stands.** A stop has exactly as many beats as people passed that door, and the train can't move until every door has shut. A door only shuts when nobody is due off by it, and either nobody is ready to board or the car is full. That a stop takes 1.3 seconds, and 0.3 more for each beat, is only tested.

**Cars**
- **No car exceeds its capacity,** which is 18, or 14 for a small one. But when you switch a line to small cars, a car with more than 14 aboard stays a usual one until it's down to 14.
- **Each line runs the cars that its switch says,** on the map and in a trial. With the switch on, nobody boards a car that has 14 or more. A newly drawn line has usual cars.
- **Flipping the switch changes that line's cars, and nothing else in the layout.** It puts nobody on or off a train. That a layout with no small cars runs as it did before there were any is only tested.

**Counting people**
- **Everyone who entered is in a station, on a train or counted out,** through any change to the lines. This is proved of the totals, which are counted from the people who are there. It's only tested that everyone who has a route is let in, that nobody is in two places, and that everyone gets out in the end.
- **Nobody is counted out without a cause.** There are four:
  - They're at their destination. That nobody's destination or weights change on the way is only tested.
  - Full cars have left them behind three times. That the limit is three, and that one full car counts just once, are only tested.
  - The line or the passage that they were in has gone. That this only happens when a line is closed is only tested.
  - When they planned afresh, the open lines had no way to get them there from that station.
- **Those who arrived, gave up and were cut off add up to those counted out.** Whoever goes up the stairs is counted by the cause that sent them there, and only as arrived at their own destination. A change to the lines adds only to those cut off.

**Comparing two layouts.** A trial runs each layout on one crowd, and a report gives the results.
- **Both layouts get the same crowd.** Nobody else comes down the stairs, and nobody comes at the wrong place or moment.
- **In each layout, those who arrived, gave up and had no route add up to those who set out.**
- **A report is only made from a trial of the layouts, time of day and kind of rider that it's asked for.** If both layouts ran alike, it gives the same figures for both. That equal layouts do run alike is only tested.
- **The riders picked for the average journey are exactly those who arrived in both layouts.**
- **Within Before, and within Now, a column is the same car all down a line's rows.** Which lines have Before's rows turned is only tested.
- The figures themselves are only tested: who counts as arrived, gave up or no route, how many were left behind, the times and the averages, which side is Before, and which is better.

The rest is only tested too: that routes are the quickest, how riders divide between lines and keep to them, who plans afresh and when, where platforms are built, that tracks are smooth, the limits on lines and that a line within them finds ground, that trains keep apart, the wear, Undo, that every drag ends, and picking and following a rider on screens of each size. site/src/rules/journeys.tests follows every rider through crowded days, generated edits and flips, and keeps its own record of why each one left, and of who had to plan afresh. site/src/rules/outcome.tests counts each figure of a trial again from what an onlooker could see, on generated layouts. The tests in site/src/app.tests look in the picture for tracks, platforms, stairs, passages, fans, cars, doors and riders.

Some things aren't proved, but are checked as it runs, and panic if they're false: that a ride ends on its own line, that there's a way out at its end, that nobody walks on toward a passage that has gone, that a platform has a staircase and room for another way, that a bend can be laid, that a drafted line can be built, and that everyone in a trial is counted exactly once.

    stet prove --thorough
    stet test --thorough --scripts

## The other rules
- A rider takes the quickest route, where a ride to the next station counts 2 and a change 3. Where lines are equally quick, from the street or at a change, riders divide about evenly between them, whatever the crowds.
- Someone who will change settles on their next line before choosing a door, and chooses it for that passage. They keep to that line for as long as it's among the quickest.
- A rider chooses a door on reaching a platform, and again if their exit is moved or a full car leaves them behind. Those at the back of a queue choose first, and whoever changes doors joins the back of the new one.
- After three full cars on one platform a rider gives up, and is counted out.
- The crowd at a door is its queue, counted twice, plus how full that car has lately been on leaving.
- A rider gets off by the door that they got on by.
- "Off before on" is a rule for each door, so someone may board while their car's other door is still emptying.
- A door shuts at the first beat that nobody uses it, and doesn't open for a latecomer, who waits for the next train. If their car had room, they aren't counted as left behind.
- A train slows or stops short of the one ahead. That isn't counted in its time at a platform.
- Closing a line counts out everyone on it or in its passages, whether by its button, Undo or Redo. Undo brings back the line, and not the people.
- Anyone else whose journey needed that line plans afresh: at once on a platform, at the far end of a passage, or on getting off where they meant to. A journey needed it if, by the next line that they'd settled on, it's now slower or can't be made.
  - They take the quickest route by any line at that station, and another line's platform counts as a change. In a tie, they keep to the line that they were waiting for or making for.
  - Only if no route is left do they make for the stairs. Anyone who's already making for the street carries on.
- Opening a line or moving a way sends nobody who's waiting to another platform.
- There can be five lines, and three at one place. A line can't call anywhere twice, or turn back on itself.
- A line's platforms lie within 80 paces of their places, across the map and down it, if they all fit there. Otherwise they take the best free ground anywhere in the whole-map view, and their passages are longer. No two platforms overlap. A line is only refused for lack of ground if the whole map is built up, and then in different words from a fourth line's. No layout that we've tried has come to that.
- Both tracks of a line bend smoothly, with no corner. Two platforms may be too cramped for that if their ends are under 100 paces apart, where a platform is 80 long, and they're far out of line. The tracks between those go round in a loop, as on one long line in several hundred. Far more rarely, so do those of a line that didn't fit near its places.
- A drag that's interrupted, as by a call, ends as if it had been let go. A way stays where it is, that's one step of Undo, and a trial runs. A stroke opens its line. There's one limit: if the browser turns a slider's drag into a scroll and the way goes on moving, that can be two steps of Undo.
- A finger that lands first on a way or a ring holds it, even in a pinch.
- Undo keeps 200 steps.
- Undo and Redo are off while a line is being drawn. Going back to the last place but one takes the last off.
- A stroke opens its line without any place that was refused.
- Those who are counted out have arrived, given up or been cut off. Cut off means left with no route, or removed with a closed line or passage, even on the way to the stairs. Anyone else is counted as they go up the stairs.
- The whole-map view has room for every platform and name that any lines could have, between the controls above and below it. So it doesn't move when a line is opened. On a small phone held sideways, it's so small that some names run together.
- A tap or a click on a rider follows them in a close-up or any closer, on every screen. On the whole map of a phone, a tap on a platform looks closer.
- The view keeps a followed rider near its middle at any pace, clear of the controls and of their card. Where the map is too small for both, the card lies over the panel, and it scrolls if it has to. If the panel is below the map, an open report lies over the card until it's scrolled away.
- The panel's diagram isn't made for forced colors, as in a high-contrast theme.
- A reload starts the same morning again, with nothing saved.

## Small cars
Each line has a switch in its panel, "Small cars". A small car holds 14 riders, where a usual one holds 18. It has the same eight seats, two doors and length. On the map it's slimmer, and has white ends.

- The switch can be flipped at any time, and the line stays open. It's off when the page opens, and on a newly drawn line.
- A small car is full at 14. Routes, the cost of a door and the time that a stop takes follow the rules above.
- **A car with more than 14 aboard can't be made small at once,** since no car may exceed its capacity, and nobody may be put off without a cause. It stays a usual car until it's down to 14, and until then it's full: it's red, and takes nobody on. Every other change of size is immediate, even while paused.
- Being left behind goes by whether the car is full as it leaves. So if it gains room after a door has shut, by a flip or because an overfull car went on emptying by its other door, those at the shut door wait for the next train, as a latecomer does.
- Those two rules, for a car with over 14 after a flip and for who's left behind then, are settled and stand.
- A flip moves nobody, and riders learn the new loads train by train. So the panel may show loads over 14 for a while.
- The switch is part of the layout. One flip is one step of Undo, and changes no other line's cars. A closed line that Undo brings back has the cars that it had, and "Keep as Before" keeps them.
- The report says which lines have small cars in Before and in Now, and colors each side's loads by that side's cars.
- The legend's "Full at" follows the line that the panel shows. It's 18 while a line is being drawn, or if there's none.

## Comparing two layouts
"Compare", or the key C, opens and closes a report on two layouts. **Now** is the one that's drawn, without any half-drawn line. **Before** is the opening layout until you press "Keep as Before", and Undo and Redo never change it.

- Each layout starts empty, with no loads learned. People set out for 150 seconds at one time of day, and it runs on, by the rules above, until everyone is out.
- The time of day is the map's when the report is opened. Picking another there is for the trial alone. "Only loners" and the like apply.
- Both layouts get the very same people, even those whom only one can carry. Each sets out at the same moment, between the same two different places, with the same weights, walking pace and way of settling ties.
- The same layouts, time of day and kind of rider always give the same figures. Layouts that look the same are the same, whichever of a platform's staircases was built first.
- The report counts who set out, arrived, gave up or had no route, and each time that a full car left someone behind, to the end of the trial.
- The average journey is from coming down the stairs to going up them. It covers only those who arrived in both layouts, so that losing riders can't pass for speed.
- For each stretch and direction of a line, it has each car's average load on leaving, and how long trains stood at the station that they left, over the trains that left in those 150 seconds. Stretches match by their line's color and their two stations.
- On each line, all of Before's rows are turned end for end, or none is. They're turned if more than half of the stretches that both layouts share come the other way along the line, as when it's drawn again from its other end. Now's rows are never turned.
- A difference is Now less Before, as they're shown, and is marked better or worse. A car's load isn't marked, since a fuller car may have relieved a packed one. A figure with nothing to measure is a dash, and so is its difference.
- A trial has one crowd, so a small difference may be chance.
- It runs again after any change to either layout, or to the trial's time of day or riders. For a drag, that's on the drop. Until it's done, it says so, and shows no figures.
- Comparing changes nothing on the map, and loses no half-drawn line.

## The code
It's all in site/src. rules/ has the subway, with no page in it: start with choice.stet, boarding.stet and subway.stet. routes.stet and course.stet say which way a rider goes, and leaver.stet and turnstile.stet say who may be counted out. crowd.stet, trial.stet, outcome.stet and report.stet compare two layouts. scene/ has the shaders, and views/ has the markup. The files beside app.stet hold the page's state, and take its input. Of those, comparison.stet runs each layout's trial in a worker, so that the page keeps drawing.

The page uses Stet's look, tabs, dialog, tooltips, shortcuts, icons, undo, gestures and zoom buttons, and a data table for the report's totals. It leaves these:
- extra/zoomable's frame, which scales a finished picture, where this one is drawn afresh at each zoom.
- extra/data_table for the line's diagram and the report's stretches, which are drawings of platforms and cars, with nothing to sort or filter.
- widgets/range_slider, whose two thumbs can't pass each other as a platform's ways have to.
- widgets/toasts, since a stroke can be refused many times, and one line of status is calmer.
- extra/panes, since the diagram and the report each have one right width.
