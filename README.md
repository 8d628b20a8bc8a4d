# Landing the Winged Horses

A hilltop inn has one landing meadow and a sky full of tiring geese, horses and dragons. You draw
each one's approach, while the wakes of the big ones sink, spread and slide across the small ones.
An evening takes a minute or two, and ends with a ribbon drawing of every flight, which you can
save, and the guests' reviews. There are five evenings, and one more that's made from the date.

It's a web page written in Stet, whose pages are experimental. It has been tried only in Chromium.

    stet run --watch    # serves it at http://127.0.0.1:8080
    stet test           # the page tests need Chromium
    stet prove

## Playing

- **Drag from a mount to the meadow,** and cross the meadow's edge where it's green. Time stands
  still while you draw, and a forecast says how the path will end. Escape drops it.
- **Give the selected mount a level and a pace** with the six buttons on its card. If a path or an
  order hurts someone else's landing, the map and the card say whose.
- A mount with no path circles until it tires. To be rid of one sooner, select it and send it on.
- With the keyboard, N selects a mount, the arrows shape its approach, and Enter flies it. C calls
  it off, 1 to 3 set its level, 4 to 6 set its pace, P pauses and H hurries.

## The rules

| | Crosswind limit | Wake limit | Its own wake | Tires in |
|-|-|-|-|-|
| Goose | 4 kn | 15 | 10, gone in 4 s | 45 s |
| Horse | 7 kn | 35 | 45, gone in 12 s | 50 s |
| Dragon | 12 kn | 70 | 100, gone in 22 s | 60 s |

1. A mount aborts its landing when the crosswind or wake where it is exceeds its shown limit.
2. Wakes come only from paths that were really flown, and always fade.
3. Each stall holds one animal.
4. Every arrival is eventually housed or diverted.
5. No order gives strength back, and no mount stays aloft longer than the table says.
6. No mount loses more height in a tick than half of what it flies in that tick.
7. Forecasts, with their warnings, come true at every level and pace.

### Orders

| Level | Key | Sign | Height | | Pace | Key | Sign | Speed | Uses strength |
|-|-|-|-|-|-|-|-|-|-|
| Low | 1 | ▼ | 60 | | Slow | 4 | « | three quarters | as usual |
| Middle | 2 | | 100 | | Steady | 5 | | the kind's own | as usual |
| High | 3 | ▲ | 140 | | Swift | 6 | » | five quarters | twice as fast |

- A mount arrives at Middle and Steady. An order is given at once, even while paused or drawing. It
  keeps the mount's path and any that's being drawn, and lasts through Escape, new paths, calls off
  and aborts. Repeating the order that a mount already has does nothing.
- Except on its glide, a mount makes for its level, climbing 24 a second and sinking 12. The last
  tick of a path can be less than a whole stride, and then rule 6 may make it sink less.
- The glide is one straight slope to the middle of the meadow, from whatever height the mount has,
  and ignores the level. A horse or a dragon starts it with 300 to go, and a goose with 210. On an
  approach that's no longer than that, it starts at once.
- A goose above 105 can't wait that long and keep rule 6. It starts its glide as soon as what's left
  is twice its height, so a High one starts with 280 to go. Until then it heeds any order of level.
- Pace changes neither a mount's limits nor its wake's strength. "Tires in" is the time left at the
  present pace, the bar under its name is the strength left, and the star for time goes by the clock.
- A wake is left at the height that was flown. It's gold while it's above Middle, white at Middle,
  and bluer as it sinks.

### Whom it hurts

- While a path is drawn, everyone else's forecast is compared with what it would be if that path
  were dropped. It "Spoils Puddle's landing" if Puddle would have landed and now won't, for any
  reason, and "Costs Puddle a star" if Puddle lands with fewer stars, however many fewer.
- The warning names the first to have arrived of those spoiled, or else of those who lose a star,
  and counts all the others who are hurt, as in " (+2 more)". The path can still be given.
- An order gets the same warning, compared with just before it. That shows for three seconds on the
  evening's clock, or until the next order, path, call off or selection.
- An order that's given while a path is drawn is judged with that path, and its warning shows beside
  the path's own if they differ. If the path is then dropped, the order is judged without it.

### What the brief left open

- A path that ends on the meadow is an approach only if its length, as it will be flown to the
  middle, is at least twice the mount's height when it's given. That's its real height, whatever
  its level, and the meadow's radius is 62. An approach under way stays one, also when its mount is
  tapped.
- A path that starts over the meadow and never leaves it is one straight last run, from the mount to
  the middle, wherever the pointer wandered. It's measured like any other, and if it's an approach,
  crosswind and wake count on all of it. A drag that stays within 12 of its mount is a tap.
- A line that's drawn for about 4,800 stops short of the pointer, and is judged by where it stops.
- A mount flies a path that's too short making for its level, and then circles, which is no abort.
  The forecast says that it's too high to land. The keyboard's first offer and the coach's example
  are always long enough.
- Only an approach can abort. A wake can abort any part of it. A crosswind counts only on the last
  straight run, from where the pointer last crossed the meadow's edge to its middle, or from the
  mount if the path never leaves the meadow.
- A wake counts in the review on any drawn path, up to and including the tick that ends it. One
  that's met with no path costs nothing. The forecast of a path that ends in circling says whose
  wake will cost a star, unless that star is already lost.
- Readings are whole numbers, and one that equals its limit is borne. A tailwind does no harm.
- A mount feels the roughest swirl that it's in, and never its own. Mounts don't collide.
- A mount whose path ends at the map's edge may turn round outside it for a few seconds. Its card and
  the keys still work.
- A mount that aborts makes for its level and circles, and can be given a new path.
- A mount is diverted when it tires, even on its approach, when it's sent on, or when the last stall
  is taken. If two land or tire on the same tick, the one that arrived first is settled first.
- A housed guest gives five stars, less one each for any abort, a wake over half its limit on any
  drawn path, a crosswind over half its limit at touchdown, and using over half its time, but never
  fewer than two. So an abort for wake costs two. A guest who was sent on gives two, a tired one
  gives one, and one who found no room gives no rating. The evening's rating is the mean, rounded
  down to a tenth, and the browser keeps the best as soon as the last guest is settled. Bests that
  were earned under earlier rules are kept.
- Selecting a mount brings its whole card into view, and it stays whole while the path is drawn. The
  map never moves for this, and Pause is always in sight. On a short upright screen the map is a
  little narrower than the window, to leave them room.
- The advice, "Paused" and the keys' hint go in a strip below the map, so they hide nothing on it.
  The strip is kept even when it's empty, so the map never moves or changes size for a caption.
- A name on the map carries the signs of its mount's orders, and a line joins it to the mount. It
  moves aside for other names, and for mounts where there's room.
- In the ribbon drawing, on the page and when saved, every name is whole, inside the frame, and clear
  of the other names and words. A line joins it to where its ribbon begins, and it moves aside for
  outlines and knots where there's room.
- Leave asks first while any guest is aloft or still to come. Time stands still meanwhile, and the
  game's keys do nothing. A path that's being shaped with the keys waits, and one that's still being
  dragged is dropped. A reload drops the evening.
- The report's buttons don't ask. For its first second, by the real clock, Next evening, Again and
  Menu are unavailable, and a press that begins then does nothing, however late it ends. Save picture
  and the reviews work at once.
- A key that closes a dialog does nothing more, however long it's held.
- While a path is shaped with the keys, a fresh Enter flies it even if one of the panel's buttons has
  the focus. Space presses the button.
- Keys go by the character that's typed, and not by their place on the keyboard.
- The keyboard has no free-hand paths.

## What's proved

These hold for any guests, weather and paths, however long the evening, give or take rounding.
They're about the game's rules, and not about what the page shows. They say nothing of a step that
panics.

The proofs take four things on trust, which are only tested:

- how a drawn line becomes a path, including whether a spot is on the meadow and where the last run
  begins
- how long a path is, and how much of it is left
- where a tick of flying takes a mount, including its speed, and that it gets to its level
- how far the wind carries the air, how much of it is crosswind, and how rough a swirl is at a given
  place

With those taken as right, this is proved:

- **Aborts.** At every tick, each mount aloft feels the air where it is. It aborts if it's on an
  approach and the wake is over its limit, or if it's on the last run and the crosswind is, and never
  otherwise. Each abort records its true cause and place. No mount is housed in air that's over its
  limits. The wake that's felt is the roughest of anyone else's swirls, and is blamed on the mount
  that left it.
- **Wakes.** The sky starts with no wake. Four times a second every mount aloft leaves a swirl where
  it is, even after an abort, and no swirl starts anywhere else. Drawing a path stirs no air. A swirl
  moves just as far as the air does, and lasts until it fades.
- **Fading.** A swirl starts at its kind's full strength, is weaker with each second, and is gone in
  22 seconds. Any wake that's felt is from another mount that has been aloft in the last 22 seconds,
  and is no stronger than that one's fresh wake.
- **Stalls.** No two guests have the same stall, every stall that's given out exists, and nobody is
  diverted for lack of room while one is empty. A housed mount is on the ground in the middle of the
  meadow. One that ends its approach without aborting is housed, unless the stable is full.
- **Everyone is settled.** A guest appears when it's due, tires only once its strength is used up,
  and is sent on only when the player says so. Once the stable is full, anyone aloft is diverted by
  the next tick. Each guest is housed or diverted by the time that it would tire, and after that
  nothing about it changes. So an evening is over within a minute of its last arrival.
- **The player's moves.** Giving a path, giving an order or sending on works on any mount aloft, and
  on no other. None of them moves it, or touches another guest.
- **Approaches.** A new path to the meadow is no approach if it's shorter than twice the mount's
  height. Any other path is taken as it is, including the approach that the mount is already on.
  A path that ends on the meadow is always either an approach or marked as too high. That the
  forecast's words follow that mark is only tested.
- **Orders.** A mount arrives at Middle and Steady. An order sets its level or its pace, and leaves
  the other, its path and its strength alone. No path, call off, abort or passing of time changes
  its orders.
- **Strength.** A tick at Swift uses up two ticks of strength, and any other uses one. Nothing gives
  any back, and whatever its orders, no mount stays aloft longer than its kind's time.
- **Coming down.** Only the sums for one tick's height are proved, from heights of up to 140. That a
  mount really flies at those heights is only tested, and so rule 6 as a whole is too.
  - Making for a level keeps rule 6.
  - On an approach, a mount makes for its level while there's more than 300 to go, or 210 for a
    goose. But a goose may be held down to half of what's left.
  - After that it keeps to the straight line to the middle of the meadow, whatever its level.
  - On an approach, a mount that's no higher than half of what's left stays so, and keeps rule 6.
- **Warnings.** Given the stars that each guest will land with before and after a change, there's a
  warning just when someone else loses a landing or a star. It names the first who's spoiled, or else
  the first to lose a star, and counts all the rest. Making those forecasts, choosing which two to
  compare, and the words are only tested.
- **Names.** No name is put in a box that overlaps another's, on the map or in the ribbon drawing.
  Telling whether two boxes overlap is only tested, as is that every name gets one. The browser
  measures the map's words, and narrows the drawing's if they wouldn't fit their boxes.
- **Reviews.** A guest remembers the roughest wake that it has met on any drawn path, even one that
  it aborted, and none that it met without a path. If that's over half its limit, it doesn't give
  five stars. A housed guest gives at least two stars, and a diverted one at most two.

One rule is checked as the page runs: a path that has been flown to the ground can't be given out
again. Only a bug in the page could try that.

## What's only tested

- The figures in the tables above, and the rates of climbing and sinking.
- The readings: how much of the wind is crosswind, and how a swirl drifts, sinks, spreads and
  weakens toward its edge. On generated evenings, each is compared with a plain model at every tick.
- How a drawn line becomes a route, and how it's flown. Generated approaches, given early or late,
  are flown with no jump, and end in a straight run from where the pointer crossed the edge.
- That a path that never leaves the meadow is one straight run. Under generated redrawings over the
  meadow, "Path doesn't end on the meadow" is never said of a path that does, forecasts come true, a
  last run aborts just when its air is over a limit, and rule 6 holds.
- That no mount loses more height in a tick than half of what it flies, under generated runs of
  paths, taps, calls off and orders. Under such runs, each height on an approach is also compared
  with a plain model.
- That the keyboard's first offer and the coach's example are long enough, from generated places and
  heights.
- That forecasts come true, and their warnings too, on generated evenings at every level and pace.
- How the five evenings end when they're flown straight in with no orders, and that without their
  geese they end as they did before geese put off their glide.
- That every name finds room on the map, all through the Fair and with its sixteen mounts in heaps.
- That every name in the ribbon drawing has a box, inside the frame and clear of the other words, on
  the five evenings, every day from 2027 to 2036, and with sixteen guests in generated heaps. On those
  evenings and days, each is also near its own ribbon. The saved picture is painted by the same code,
  and its names aren't read back.
- That the meadow's edge is green only where the mount won't abort for crosswind, and thick only
  where it won't complain of it. The green stops about a degree short at each end. It goes by the
  path as it's drawn so far, so it can shift as the path grows.
- That all the stalls can be filled, on each of the five evenings and on eighteen daily ones.
  `slow/daily-evenings.sh` takes about ten minutes on four cores, and shows it for every day from
  2027 to 2042. Its player needs more than one go on a few days in a hundred. Later years aren't
  checked.
- The rest of the stars, and the reviews.
- That the side view and a ribbon's shape show a goose's later, steeper slope.
- The page: mouse, touch and keys, held keys, interrupted drags, screens of several sizes, the change
  of date, each kind's figures and limits on the cards and in the help, sample pixels of the green
  edge, the wakes, the stalls, a name's sign, a warning, the ribbons and their names, saving, the
  orders' buttons, how long a warning shows, the place of the selected card and of Pause, each
  caption's place on fifteen windows from 320 by 568 and 568 by 320 up, Leave's question, keys that
  are held to close a dialog, and presses in the report's first second. After every event in those
  tests, the selected mount has to be aloft, and the report may show only once everyone is settled.

These have no test: how a card under the pointer looks, the bar under a name on the map and the line
from it to its mount, two different warnings showing at once, other keyboard layouts, and that the
second half of a double click doesn't send a mount on, give an order or confirm Leave.

## The code

It's all in site/src. The rules have no vars or views, and start at evening.stet. game.stet has the
page's state, app.stet is the top of its views, and paint/ draws on the canvases.

The page uses Stet's look, icons, dialog, toasts and shortcuts. It leaves extra/data_table, since
the mounts and reviews are cards that nobody sorts or filters, and extra/gestures, since the map
doesn't pan or zoom.
