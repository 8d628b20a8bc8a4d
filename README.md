# Landing the Winged Horses

This is a game for one player, in a browser. You keep a hilltop inn that has one landing meadow and
a sky full of tiring geese, horses and dragons. You draw each one's way in, and try to house them
all before they tire. Big wings leave a wake of rough air that sinks, spreads and slides with the
wind, and a small flier can't land through it.

An evening takes a minute or two. It ends with the guests' reviews, and with a ribbon drawing of
every flight, which you can save. There are five evenings, and one more that's made from the date.

## Starting it

You need Stet, and node 22.15 or later. Run this in the project's folder, and open
http://127.0.0.1:8080.

    stet run --watch

Stet's pages are experimental, and this one has been tried only in Chromium.

## Landing your first mount

1. Choose **First Lanterns**. A horse called Thistledown flies in from the top right, and the wind
   blows from the left.
2. Within ten seconds, press on Thistledown and hold. Time stands still while you draw.
3. Drag to a spot a little beyond the windsock, level with the round meadow, and then straight left
   to the meadow's middle. You cross its edge where it's green, in line with the wind.
4. The forecast says how the path will end, such as "Lands in 13 s ★★★★★". Let go.
5. Thistledown lands, and the panel says that the stalls are "1 of 3 taken".

To do steps 2 to 4 with the keyboard, press N, Left and Enter.

A dragon and a goose come next. Keep the goose out of the dragon's wake, by going round it, going
over it or waiting for it to fade.

## The rules

| | Crosswind limit | Wake limit | Its own wake | Tires in |
|-|-|-|-|-|
| Goose | 4 kn | 15 | 10, gone in 4 s | 45 s |
| Horse | 7 kn | 35 | 45, gone in 12 s | 50 s |
| Dragon | 12 kn | 70 | 100, gone in 22 s | 60 s |

Lengths and heights are in the map's units. The map is 960 across, and the meadow's radius is 62.
Time moves in ticks, twenty to the second. These seven rules always hold.

1. A mount aborts its landing when the crosswind or wake where it is exceeds its shown limit.
2. Wakes come only from paths that were really flown, and always fade.
3. Each stall holds one animal.
4. Every arrival is eventually housed or diverted.
5. No order gives strength back, and no mount stays aloft longer than the table says.
6. No mount loses more height in a tick than half of what it flies in that tick.
7. Forecasts, with their warnings, come true at every level and pace.

### Paths

- A mount follows the path that you give it. With no path it circles, as it does after an abort or
  a path that doesn't land, and you can give it a new one.
- Time stands still while you draw a path, and Escape drops it.
- A drag that stays within 12 of its mount is a tap, which selects the mount and keeps its path.
- A path that ends on the meadow finishes with a straight *last run* to the middle, from where the
  pointer last crossed the edge. One that starts over the meadow and never leaves it is all last
  run, from the mount to the middle, wherever the pointer wandered.
- A line that's drawn for about 4,800 stops short of the pointer, and is judged by where it stops.
- A mount whose path ends at the map's edge may turn round outside it for a few seconds. Its card
  and the keys still work.

### Coming down

- A path that ends on the meadow is an *approach* only if its length, as it will be flown to the
  middle, is at least twice the mount's height when it's given. That's its real height, whatever
  its level. An approach that's under way stays one, even if its mount is tapped.
- On a shorter path the mount is too high to land, and the forecast says so. It flies the path and
  then circles, which is no abort. The keyboard's first offer and the example that the first evening
  shows are always long enough.
- Except on its glide, a mount makes for its level, climbing 24 a second and sinking 12. The last
  tick of a path can be less than a whole stride, and then rule 6 may make it sink less.
- The glide is one straight slope to the middle of the meadow, from whatever height the mount has,
  and ignores the level. A horse or a dragon starts it with 300 to go, and a goose with 210. On an
  approach that's no longer than that, it starts at once.
- A goose above 105 can't wait that long and keep rule 6. It starts its glide as soon as what's left
  is twice its height, so a High one starts with 280 to go. Until then it heeds any order of level.

### Wakes, crosswind and aborts

- Only an approach can abort. A wake can abort any part of it, and a crosswind only its last run.
  The meadow's edge is green where the selected mount can bear the crosswind.
- Readings are whole numbers, and one that equals its limit is borne. A tailwind does no harm.
- A wake is a trail of swirls, which are left at the height that was flown. It's gold while it's
  above Middle, white at Middle, and bluer as it sinks.
- A mount feels the roughest swirl that it's in, and never its own. Mounts don't collide.

### Orders

The selected mount's card has a button for each level and each pace.

| Level | Key | Sign | Height | | Pace | Key | Sign | Speed | Uses strength |
|-|-|-|-|-|-|-|-|-|-|
| Low | 1 | ▼ | 60 | | Slow | 4 | « | three quarters | as usual |
| Middle | 2 | | 100 | | Steady | 5 | | the kind's own | as usual |
| High | 3 | ▲ | 140 | | Swift | 6 | » | five quarters | twice as fast |

- A mount arrives at Middle and Steady. An order is given at once, even while paused or drawing. It
  keeps the mount's path and any that's being drawn, and lasts through Escape, new paths, calls off
  and aborts. Repeating the order that a mount already has does nothing.
- Pace changes neither a mount's limits nor its wake's strength.
- "Tires in" is the time left at the present pace, and the bar under a name on the map is the
  strength left. Both turn red when less than three tenths of that strength is left.

### Forecasts and warnings

- While a path is drawn, everyone else's forecast is compared with what it would be if that path
  were dropped. It "Spoils Puddle's landing" if Puddle would have landed and now won't, for any
  reason, and "Costs Puddle a star" if Puddle lands with fewer stars, however many fewer. The map
  and the card both give the warning, and the path can still be given.
- A warning names the first to have arrived of those spoiled, or else of those who lose a star, and
  counts all the others who are hurt, as in " (+2 more)".
- An order gets the same warning, compared with just before it. That shows for three seconds on the
  evening's clock, or until the next order, path, call off or selection.
- An order that's given while a path is drawn is judged with that path, and its warning shows beside
  the path's own if they differ. If the path is then dropped, the order is judged without it.
- The forecast of a path that ends in circling says whose wake will cost a star, unless that star is
  already lost.

### Stalls and stars

- A mount that lands is housed in the next stall. One is diverted when it tires, even on its
  approach, when you send it on from its card, or when the last stall is taken. If two land or tire
  on the same tick, the one that arrived first is settled first.
- A housed guest gives five stars, less one for each of the following, but never fewer than two.
  - It aborted, however many times.
  - It met a wake over half its limit on any drawn path, up to and including the tick that ends the
    path. So an abort for wake costs two stars, and a wake that's met with no path costs nothing.
  - It had a crosswind over half its limit at touchdown.
  - It used over half its time, which goes by the clock whatever its pace.
- A guest who was sent on gives two stars, a tired one gives one, and one who found no room gives no
  rating.
- The evening's rating is the mean, rounded down to a tenth. The browser keeps each evening's best
  as soon as the last guest is settled, and a best stands even if the rules change.

### The keyboard

- N selects the next mount, the arrows shape its approach, Enter flies it and C calls it off. P
  pauses, and H hurries. The keyboard has no free-hand paths.
- While a path is shaped with the keys, a fresh Enter flies it even if one of the panel's buttons
  has the focus. Space presses the button.
- A key that closes a dialog does nothing more, however long it's held.
- Keys go by the character that's typed, and not by their place on the keyboard.

### The map and the panel

- Selecting a mount brings its whole card into view, and it stays whole while the path is drawn. The
  map never moves for this, and Pause is always in sight. On a short upright screen the map is a
  little narrower than the window, to leave them room.
- The second half of a double click never sends a mount on or gives an order.
- The advice, "Paused" and the keys' hint go in a strip below the map, so they hide nothing on it.
  The strip is kept even when it's empty, so the map never moves or changes size for a caption.
- A name on the map carries the signs of its mount's orders, and a line joins it to the mount. It
  moves aside for other names, and for mounts where there's room.
- With reduced motion, the demo behind the menu stands still, but an evening runs as usual.

### Leaving, and the report

- Leave asks first while any guest is aloft or still to come, and a double click on it doesn't
  answer the question. Time stands still meanwhile, and the game's keys do nothing. A path that's
  being shaped with the keys waits, and one that's still being dragged is dropped. A reload drops
  the evening.
- The report's buttons don't ask. For its first second, by the real clock, Next evening, Again and
  Menu are unavailable, and a press that begins then does nothing, however late it ends. Save
  picture and the reviews work at once. The fifth evening and the daily one have no Next evening.
- In the ribbon drawing, on the page and when saved, every name is whole, inside the frame, and
  clear of the other names and words. A line joins it to where its ribbon begins. Where there's
  room, it moves aside for the mounts' outlines and for the marks of aborts and diversions, but it
  may lie over another guest's ribbon.

## What's proved

`stet prove` checks these for any guests, weather and paths, however long the evening, give or take
rounding. They're about the game's rules, and not about what the page shows. They say nothing of a
step that panics.

The proofs take four things on trust, which are only tested. The first is how a drawn line becomes a
path, including whether a spot is on the meadow and where the last run begins. The second is how
long a path is, and how much of it is left. The third is where a tick of flying takes a mount,
including its speed, and that it gets to its level. The last is how far the wind carries the air,
how much of it is crosswind, and how rough a swirl is at a given place.

With those taken as right, the following is proved.

- **Aborts.** At every tick, each mount aloft feels the air where it is. It aborts if it's on an
  approach and the wake is over its limit, or if it's on the last run and the crosswind is, and
  never otherwise. Each abort records its true cause and place. No mount is housed in air that's
  over its limits. The wake that's felt is the roughest of anyone else's swirls, and is blamed on
  the mount that left it.
- **Wakes.** The sky starts with no wake. Four times a second every mount aloft leaves a swirl where
  it is, even after an abort, and no swirl starts anywhere else. Drawing a path stirs no air. A
  swirl moves just as far as the air does, and lasts until it fades.
- **Fading.** A swirl starts at its kind's full strength, is weaker with each second, and is gone in
  22 seconds. Any wake that's felt is from another mount that has been aloft in the last 22 seconds,
  and is no stronger than that one's fresh wake.
- **Stalls.** No two guests have the same stall, every stall that's given out exists, and nobody is
  diverted for lack of room while one is empty. A housed mount is on the ground in the middle of the
  meadow. One that ends its approach without aborting is housed, unless the stable is full.
- **Everyone is settled.** A guest appears when it's due, tires only once its strength is used up,
  and is sent on only when the player says so. Once the stable is full, anyone aloft is diverted by
  the next tick. Each guest is housed or diverted by the time that it would tire, and after that
  nothing about it changes. So an evening is over within a minute of its last arrival.
- **The player's moves.** Giving a path, giving an order or sending on works on any mount aloft, and
  on no other. None of them moves it, or touches another guest.
- **Approaches.** A new path to the meadow is no approach if it's shorter than twice the mount's
  height. Any other path is taken as it is, including the approach that the mount is already on.
  A path that ends on the meadow is always either an approach or marked as too high. That the
  forecast's words follow that mark is only tested.
- **Orders.** A mount arrives at Middle and Steady. An order sets its level or its pace, and leaves
  the other, its path and its strength alone. No path, call off, abort or passing of time changes
  its orders.
- **Strength.** A tick at Swift uses up two ticks of strength, and any other uses one. Nothing gives
  any back, and whatever its orders, no mount stays aloft longer than its kind's time.
- **Coming down.** Only the sums for one tick's height are proved, from heights of up to 140. That a
  mount really flies at those heights is only tested, and so rule 6 as a whole is too.
  - Making for a level keeps rule 6.
  - On an approach, a mount makes for its level while there's more than 300 to go, or 210 for a
    goose. But a goose may be held down to half of what's left.
  - After that it keeps to the straight line to the middle of the meadow, whatever its level.
  - On an approach, a mount that's no higher than half of what's left stays so, and keeps rule 6.
- **Warnings.** Given the stars that each guest will land with before and after a change, there's a
  warning just when someone else loses a landing or a star. It names the first who's spoiled, or
  else the first to lose a star, and counts all the rest. Making those forecasts, choosing which two
  to compare, and the words are only tested.
- **Names.** No name is put in a box that overlaps another's, on the map or in the ribbon drawing.
  Telling whether two boxes overlap is only tested, as is that every name gets one. The browser
  measures the map's words, and narrows the drawing's if they wouldn't fit their boxes.
- **Reviews.** A guest remembers the roughest wake that it has met on any drawn path, even one that
  it aborted, and none that it met without a path. If that's over half its limit, it doesn't give
  five stars. A housed guest gives at least two stars, and a diverted one at most two.

One rule is checked as the page runs: a path that has been flown to the ground can't be given out
again. Only a bug in the page could try that.

## What's only tested

`stet test` checks these on examples and on generated cases. Its page tests need Chromium.

- **Figures.** Tests check the tables above, and the rates of climbing and sinking.
- **The air.** On generated evenings, every reading of crosswind and wake is compared with a plain
  model at every tick. That covers how a swirl drifts, sinks, spreads and weakens toward its edge.
- **Paths.** Generated approaches, given early or late, are flown with no jump, and end in a
  straight run from where the pointer crossed the edge. Under generated redrawings over the meadow,
  a path that never leaves it is one straight run, "Path doesn't end on the meadow" is never said of
  a path that does, and a last run aborts just when its air is over a limit.
- **Coming down.** Rule 6 holds under those redrawings, and under generated runs of paths, taps,
  calls off and orders. Under such runs, each height on an approach is also compared with a plain
  model. The keyboard's first offer and the first evening's example are long enough from generated
  places and heights.
- **Forecasts.** They come true, and so do their warnings, on generated evenings at every level and
  pace, and under the redrawings.
- **Stars.** Examples check the rest of the stars, the reviews and the rating.
- **The green edge.** It's green only where the mount won't abort for crosswind, and thick only
  where it won't complain of it. The green stops about a degree short at each end. It goes by the
  path as it's drawn so far, so it can shift as the path grows.
- **Whole evenings.** The five evenings end with known figures when they're flown straight in, with
  their geese and without them. An automatic player fills all the stalls on each of the five, and on
  eighteen daily ones. `slow/daily-evenings.sh` takes about ten minutes on four cores, and shows
  that for every day from 2027 to 2042. The player needs more than one go on a few days in a
  hundred. Later years aren't checked.
- **Names.** Every name finds room on the map, all through Midsummer Fair and with its sixteen
  mounts in heaps. In the ribbon drawing, every name has a box that's inside the frame and clear of
  the other words, on the five evenings, on every day from 2027 to 2036, and with sixteen guests in
  generated heaps. On those evenings and days, each is also near its own ribbon. The saved picture
  is painted by the same code, and its names aren't read back.
- **The controls.** Tests play the page by mouse, touch and keys, and follow the first landing
  above. They try held keys, double clicks, interrupted drags, the orders' buttons, Leave's
  question, presses in the report's first second, saving, reduced motion and the change of date.
  After every event, the selected mount has to be aloft, and the report may show only once everyone
  is settled.
- **What the page shows.** Tests read back each kind's figures and limits on the cards and in the
  help, and how long a warning shows. They check that the side view and a ribbon show a goose's
  steeper slope. They sample the pixels of the green edge, the wakes, the stalls, a name's sign and
  bar, the warnings, and the ribbons and their names. They check where the selected card, Pause and
  each caption are on fifteen windows, from 320 by 568 and 568 by 320 up.

No test covers how a card looks under the pointer, the line from a name on the map to its mount, or
other keyboard layouts.

## The code

It's all in site/src.

- The rules have no vars or views, and start at evening.stet.
- The page's state is in a few small files. game.stet has the evening and the player's moves, and
  screens.stet, clock.stet, dialogs.stet and warnings.stet have the rest.
- app.stet is the top of the views, and paint/ draws on the canvases.
- Tests are filed by subject. The rules' tests share helpers.tests and moves.tests, and the page's
  share player.tests. autoplayer.tests is the automatic player.
- Claims, spec functions and the tests' plain models, such as air_model.tests and boxes.tests,
  repeat some of the code on purpose. If they shared it, one slip would change both.

The page uses Stet's look, icons, dialog, toasts and shortcuts. It leaves extra/data_table, since
the mounts and reviews are cards that nobody sorts or filters, and extra/gestures, since the map
doesn't pan or zoom.
