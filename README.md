# Move Down the Platform

Subway riders board the car nearest their eventual exit, so moving one staircase changes the crush on trains many stations away. This is a small city where you can watch that happen, by drawing lines and dragging stairs. It's written in Stet, and drawn by WebGPU.

## Running it

    stet run

Then open http://127.0.0.1:8080 in a browser that has WebGPU.

Each dot is a rider, colored by what they mind most. A car is cool while it has seats, amber once people stand, and red when it's full or has a single place left. The gold fans on a platform show where people have lately chosen to wait.

The Red line opens with one end packed. To see what moving one staircase does about that:

1. Press "Compare", and pick "Morning" in the report that opens.
2. In the panel's diagram of Red, drag the striped staircase at Exchange to the right-hand end, and let go.
3. Read the report, which has these rows among others.

| Riders | Before | Now | Difference |
|-|-|-|-|
| Arrived | 1,926 | 1,965 | +39 better |
| Gave up | 83 | 44 | −39 better |
| Left behind | 433 | 314 | −119 better |

Lower down, it shows the crush easing three stations back. From Alder Hill to Millfield, the packed car's average load falls from 15.4 to 13.4, and the one at the other end rises from 0.6 to 4.3.

There's more to try:
- Drag a staircase or the end of a passage on the map, or move it in the diagram by the arrow keys. Everyone who's bound for it stands out. A platform can have a second staircase too.
- Draw a line through any of the fifteen places, or close one.
- Click a platform to look closer, and then a rider to follow them and see what each door cost.
- Change the hour, from the morning rush to a match at the stadium, or fill the city with one kind of rider.
- Give Red small cars, and 131 give up in the morning's report. With its exits well placed too, only 6 do.
- Let a long morning settle. Red leaves about 220 people behind each minute, or about 35 with its exits well placed, and a second line from Alder Hill to Exchange does about as well. Those are one crowd's figures, and they vary: twelve crowds gave 198 to 275, and 15 to 40.

## What is proved, and what is only tested

    stet prove --thorough
    stet test --thorough --scripts

**The proofs** cover how a rider chooses a door, what happens at a stop, what a car holds, how people are counted, and that a comparison is fair. Each of those subjects has a list below that's marked "Proved". Its rules hold for every input, unless the program panics or hangs.

**Every other rule is only tested.** So are these things, which lie just beyond the proofs:
- Your edits reach the rules, and the map, the panel and the report show what the rules say.
- What a rider goes by, such as a car's recent load and where they stand, is worked out and rounded correctly.
- Everyone who has a route is let in, keeps their destination and weights, is never in two places, and gets out in the end.
- The report's counts, times and averages are right, and so are which side is Before and which is better.

**A few things are checked as it runs,** and it panics if they're false. A ride must end on its own line, with a way out, and nobody may walk on toward a passage that has gone. A platform must have a staircase and room for another way. It must be possible to lay each bend, and to build a drafted line. Everyone in a trial must be counted exactly once.

## The rules
A *way* is a staircase or one end of a passage. A *layout* is all that's drawn: the lines, their ways and the size of their cars.

### Choosing a door
Proved:
- Each rider picks the door with the lowest cost by their own weights. The cost is the walk now, the walk later to the nearest exit, and the crowd, as the rider saw them when they chose. Nobody passes up a door that's better in one way and worse in none.
- The crowd at a door is its queue, counted twice, plus how full that car has lately been on leaving. Riders judge it on their own side of the platform, and don't count themselves.
- Everyone who's waiting chose their door for their exits as those are now, whether that's a passage, a staircase or two.
- Someone who chooses the same door again keeps their place. Whoever changes doors joins the back of the new queue.
- Where a platform has two staircases, odd-numbered riders come down one, and even-numbered riders the other.

Only tested:
- A rider chooses on reaching a platform, and again if their exit is moved or a full car leaves them behind. Those at the back of a queue choose first.
- Riders are numbered in turn, and a platform has at most two staircases.

### At a stop
Time at a stop is counted in beats. In one beat, one person can pass each door.

Proved:
- People get off before others get on. Nobody boards by a door while anyone is still due off by it, and those people get off one each beat.
- A queue boards in the order that it formed, among those who have reached the door.
- A door only shuts when nobody is due off by it, and either nobody is ready to board or the car is full.
- The busiest door decides how long a train stands. A stop has exactly as many beats as people passed that door, and the train can't move until every door has shut.
- No train skips a stop, or carries anyone past theirs.

Only tested:
- A stop takes 1.3 seconds, and 0.3 more for each beat.
- A rider gets off by the door that they got on by. Each door works by itself, so someone may board while their car's other door is still emptying.
- A door shuts at the first beat that nobody uses it. It doesn't open for a latecomer, who waits for the next train.
- Someone is left behind only if their car is full as it leaves, and each such car counts once. If it gains room after their door has shut, by a flip of "Small cars" or by emptying at its other door, they just wait as a latecomer does.
- After three full cars on one platform, a rider gives up.
- A train slows or stops short of the one ahead. That isn't counted in its time at a platform.

### Cars
Each line's panel has a switch, "Small cars", which can be flipped at any time while the line runs.

Proved:
- No car exceeds its capacity, which is 18, or 14 for a small one.
- Each line runs the cars that its switch says, on the map and in a trial. A newly drawn line has usual cars.
- With the switch on, nobody boards a car that has 14 or more. A car with more than 14 aboard stays a usual one until it's down to 14.
- A flip changes that line's cars, and nothing else in the layout. It puts nobody on or off a train.

Only tested:
- The page opens with usual cars on every line.
- A small car has the same eight seats, two doors and length, and the same rules for routes, doors and stops. On the map it's slimmer, and has white ends.
- A car that's too full to be small yet counts as full, and is red. Every other change of size is immediate, even while paused.
- A flip moves nobody, and riders learn the new loads train by train. So the panel may show loads over 14 for a while.
- The legend's "Full at" goes by the line that the panel shows. It's 18 while a line is being drawn, or if there's none.

### Counting people
Proved:
- Everyone who entered is in a station, on a train or counted out, through any change to the lines. This is proved of the totals, which are counted from the people who are there.
- Nobody is counted out without one of four causes. They're at their destination, or they've given up after too many full cars, or the line or the passage that they were in has gone, or no open line could get them there from the station where they planned afresh.
- Those who arrived, gave up and were cut off add up to those counted out. Whoever goes up the stairs is counted by the cause that sent them there, and only as arrived at their own destination. A change to the lines adds only to those cut off.

Only tested:
- Cut off means left with no route, or removed with a line or a passage, even on the way to the stairs.
- People are only removed when a line is closed, whether by its button, Undo or Redo. That removes everyone on it or in its passages. Anyone else is counted out as they go up the stairs.

### Comparing two layouts
"Compare", or the key C, opens and closes a report on a *trial*, which runs two layouts on one crowd. *Now* is the layout that's drawn, without any half-drawn line. *Before* is the opening layout until you press "Keep as Before".

Proved:
- Both layouts get the same crowd. Nobody else comes down the stairs, and nobody comes at the wrong place or moment.
- A report is only made from a trial of the layouts, time of day and kind of rider that it's asked for. If both layouts ran alike, it gives the same figures for both.
- In each layout, those who arrived, gave up and had no route add up to those who set out.
- The riders picked for the average journey are exactly those who arrived in both layouts, so that losing riders can't pass for speed.
- Within Before, and within Now, a column is the same car all down a line's rows.

Only tested:
- Each layout starts empty, with no loads learned. People set out for 150 seconds at one time of day, and it runs on until everyone is out.
- The crowd includes those whom only one layout can carry. Each rider goes between two different places, and has the same weights, walking pace and way of settling ties in both layouts.
- The time of day is the map's when the report is opened, and picking another there is for the trial alone. "Only loners" and the like apply.
- The same layouts, time of day and kind of rider always give the same figures. Layouts that look the same are the same, whichever of a platform's staircases was built first.
- The trial runs again after any change to either layout, or to its time of day or riders. For a drag, that's when it ends. Until the trial is done, the report says so, and shows no figures.
- Comparing changes nothing on the map, and loses no half-drawn line. Undo and Redo never change Before.

### Reading the report
- The report counts riders to the end of the trial. Someone who's left behind by two trains counts twice, as they do in the panel. A journey is timed from coming down the stairs to going up them.
- For each stretch and direction of a line, it has each car's average load on leaving, and how long trains stood at the station that they left. Those cover the trains that left while people were setting out. Stretches match by their line's color and their two stations.
- Before's rows on a line are turned end for end if more than half of the stretches that both layouts share come the other way along it, as when it's drawn again from its other end. Now's rows are never turned.
- It says which lines have small cars in Before and in Now, and colors each side's loads by that side's cars.
- A difference is Now less Before, as they're shown, and is marked better or worse. A car's load isn't marked, since a fuller car may have relieved a packed one. A figure with nothing to measure is a dash, and so is its difference.

### Routes
- A rider takes the quickest route, where a ride to the next station counts 2 and a change 3. Where lines are equally quick, from the street or at a change, riders divide about evenly between them, whatever the crowds.
- Someone who will change settles on their next line before choosing a door, and chooses it for that passage. They keep to that line for as long as it's among the quickest.
- Opening a line or moving a way sends nobody who's waiting to another platform.
- When a line is closed, whoever needed it plans afresh: at once on a platform, at the far end of a passage, or on getting off where they meant to. They needed it if, by the next line that they'd settled on, their journey is now slower or can't be made.
- They then take the quickest route by any line at that station, where another line's platform counts as a change. In a tie, they keep to the line that they were waiting for or making for. Only if no route is left do they make for the stairs, and anyone who's already making for the street carries on.

### Drawing a line
- There can be five lines, and three at one place. A line can't call anywhere twice, or turn back on itself. Lines that meet get a passage.
- Going back to the last place but one takes the last off. A stroke across the map opens its line without any place that was refused.
- A line's platforms lie within 80 paces of their places, across the map and down it, if they all fit there. Otherwise they take the best free ground anywhere in the whole-map view, and their passages are longer. No two platforms overlap.
- A line is only refused for lack of ground if the whole map is built up, and then in different words from a fourth line's. No layout that we've tried has come to that.
- Both tracks of a line bend smoothly, with no corner. Two platforms may be too cramped for that if they're far out of line and their ends are under 100 paces apart, where a platform is 80 long. The tracks between those go round in a loop, as on one long line in several hundred. Far more rarely, so do those of a line that didn't fit near its places.

### Dragging and Undo
- A finger that lands first on a way or a ring holds it, even in a pinch.
- A drag that's interrupted, as by a call, ends as if it had been let go. A way stays where it is, and a canceled stroke opens its line.
- A whole drag is one step of Undo, and so is a flip of "Small cars". Undo keeps 200 steps.
- Undo brings back a closed line with the cars that it had, but not its people.
- Undo and Redo are off while a line is being drawn.

### Looking at the map
- The whole-map view has room for every platform and name that any lines could have, between the controls above and below it. So it doesn't move when a line is opened.
- A tap or a click on a rider follows them in a close-up or any closer, on every screen. On the whole map of a phone, a tap on a platform looks closer.
- The view keeps a followed rider near its middle at any pace, clear of the controls and of their card. Where the map is too small for both, the card lies over the panel, and it scrolls if it has to.

## Limits
- Nothing is saved, so a reload starts the same morning again.
- A trial has one crowd, so a small difference may be chance.
- If the browser turns a slider's drag into a scroll and the way goes on moving, that can be two steps of Undo.
- On a small phone held sideways, the whole map is so small that some names run together.
- If the panel is below the map, an open report lies over a rider's card until it's scrolled away.
- The panel's diagram isn't made for forced colors, as in a high-contrast theme.

## The code
It's all in site/src.
- rules/ has the subway and all of the proofs, with no page in it. Start with choice.stet, boarding.stet and subway.stet.
  - platform.stet has the queues, fan.stet says where people stand in them, and departure.stet records the trains that have left.
  - routes.stet and course.stet say which way a rider goes, and leaver.stet and turnstile.stet say who may be counted out.
  - plan.stet has a layout, which the code calls a `Plan`, and opening.stet has the first one. survey.stet says whether a line may be built, ground.stet finds room for it, and edit_history.stet keeps the steps of Undo.
  - trial.stet says what's compared, crowd.stet picks the people, outcome.stet runs one layout, and report.stet sets two outcomes side by side.
- The files beside app.stet hold the page's state, and take its input. editor.stet says how a drag ends, and comparison.stet runs each layout in a worker, so that the page keeps drawing.
- scene/ has the shaders, and views/ has the markup. The colors and sizes that views share are named in site/style.css.

Tests sit beside what they test, and share rules/helpers.tests and page_helpers.tests. Those in app.tests look at the picture itself. rules/journeys.tests audits every rider through crowded days and generated edits, and rules/outcome.tests counts each figure of a trial again from what an onlooker could see. Those slow models and the spec functions repeat the code on purpose, so that one slip can't change both. Don't merge them with it.

The page uses Stet's look, tabs, dialog, tooltips, shortcuts, icons, undo, gestures and zoom buttons, and a data table for the report's totals. It leaves out these parts:
- extra/zoomable's frame scales a finished picture, where this one is drawn afresh at each zoom.
- extra/data_table doesn't suit the line's diagram or the report's stretches, which are drawings of platforms and cars, with nothing to sort or filter.
- widgets/range_slider has two thumbs that can't pass each other, as a platform's ways have to.
- widgets/toasts would be noisy, since a stroke can be refused many times, and one line of status is calmer.
- extra/panes isn't needed, since the diagram and the report each have one right width.
