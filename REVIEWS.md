# Reviews

## 2027-01-09, at 8e0a90c

Two small bugs, both seen on the page in Chromium. Places are in map units, where the meadow's
middle is (480, 390).

### 1. A path that ends on the meadow is told that it doesn't, if its mount is over the meadow

Each case starts one second into First Lanterns, with Thistledown at (895, 42).

- **Landing.** Drag it through (680, 390) to the middle, and wait 11.5 s. It's on its last run, and
  its card says "Lands in 1 s ★★★★★". Drag it straight to the middle again.
  - *Right:* it still lands. The path ends on the meadow, and is three times as long as the horse is
    high. The same redrawing lands from 120 out, and README.md gives no other test than length.
  - *Seen:* "Path doesn't end on the meadow". On letting go the landing is lost. The horse climbs
    away and circles, and no stall is taken.
- **At full height.** Drag it to (550, 390), wait 10.25 s, and drag it to the middle, which rightly
  says "Too high to land: draw a longer way in". Half a second later it's over the meadow. Drag it
  to the middle again.
  - *Right:* "Too high to land" again, which README.md promises for any shorter path.
  - *Seen:* "Path doesn't end on the meadow".
- **After an abort,** which is where most players will meet it. Drag it through (480, 190) to the
  middle, and let it abort for crosswind. A quarter of a second later, drag it to the middle.
  - *Right:* a forecast that's true, and says what to do.
  - *Seen:* "Path doesn't end on the meadow", over a dotted path that ends on the meadow's middle.

A test in route.tests means a line that never leaves the meadow to be no approach, so the owner may
want the first case refused. The words are false either way, and neither the help nor README.md says
that a path has to leave the meadow and come back.

### 2. Holding Enter on "Keep playing" flies the path that was waiting

One second into First Lanterns, press N, and then Left sixteen times. The path that's being shaped
says "Will abort: crosswind 8 kn, limit 7". Click Leave, and answer "Keep playing" with Enter, held
until it repeats once.

- *Right:* the evening is as it was, with the path still being shaped and time standing still.
  README.md says that such a path waits, and a held Escape does leave it alone.
- *Seen:* the path is given and the clock runs. Escape no longer drops it, and Thistledown aborts.
  Holding Enter on the help's Close also gives the path.

### For the owner to decide

- While a path is shaped with the keys, Enter flies it even when a button has the focus. Tab to Slow
  and press Enter, and the path is given at Steady, with no order. Should Enter press the button?

### What was tried, and held

- 400 random plays of the five evenings in Chromium, with paths, taps, calls off and orders. Every
  abort had its cause, and no limit was passed without one. No stall was shared, nobody outstayed
  their time, and rule 6 held at every tick. Some 6,000 forecasts came true, no green edge gave a
  crosswind abort, and the keyboard's first offer was always long enough.
- Three of the five evenings and today's, played to the end with the keys. Each card's last forecast
  matched the visitors' book, and each rating was the mean. Bests outlasted a worse evening and a
  reload.
- Thirteen long, Slow paths at once in Midsummer Fair, where a key took about a tenth of a second.
- Ten windows from 320 by 568 to 1920 by 1080. The selected card was whole, and Pause was in sight.
- Double clicks down the cards and on Leave, quick taps on two orders, letting go off the map, keys
  behind the help, and keys with Shift, Ctrl and capitals.

Not tried: other browsers, a real touch screen, and `slow/daily-evenings.sh`.

## 2027-01-09, at 894ad68

A second look, where the review above didn't go. Two more small bugs, both seen in Chromium, and both
in what's shown. The code hasn't changed, so the two above still stand.

### 1. On a phone held sideways, the first evening's advice hides the mount that it's about

In a window of 667 by 375, play First Lanterns. After a second, drag Thistledown through (680, 390)
to the middle, and wait for Old Cinder.

- *Right:* the dragon can be seen, since a new player has to find it and drag from it.
- *Seen:* "Old Cinder leaves a huge wake…" lies in a dark box over the bottom fifth of the map. The
  dragon is a faint smudge under that from second 14 to second 33, which is most of the time that it
  has for a five-star landing. It can still be dragged, if the player guesses where it is.
- At 844 by 390 it's covered for 17 s. At 568 by 320 it's 23 s, and the box takes over a third of the
  map, with the stalls and the dragon's name. There "Paused. You can still draw." also covers the
  forecast of a path that ends in the south, though the card still has it.

### 2. On some daily evenings, the ribbon drawing writes one guest's name over another's

Set the date to 2027-01-27, play that day's evening, and let it run out.

- *Right:* all twelve names can be read, as on other days.
- *Seen:* "Brimstone" is written over "Smoulder" at the left edge, and "Smoulder" can't be read. The
  saved picture is the same.
- Names overlap on 6 of the 334 days from 2027-01-09. The others are 08-06, 09-04, 09-05, 10-06 and
  10-10. They don't on the five evenings.

### For the owner to decide

- The report comes up with Again just where Hurry was, and Next evening where Pause was, on all six
  windows that were tried. A click on Hurry that's a quarter of a second late throws away the drawing
  and the reviews for good, though the best is kept. README.md says that these buttons don't ask.
  Should they wait a moment, or be somewhere else?
- A mount whose path ends in a corner turns round off the map. Drag Thistledown through (826, 134) to
  (946, 14), and it's outside for 3 s. At Swift it goes too far to be grabbed, so a pause there leaves
  only the keys. Should it turn inside the map?
- A tap 18 pixels from the last one, straight after it, counts as a double click even on another
  button. So a quick change from Low to Middle, or from Steady to Swift, can be ignored.
- With a Russian or Greek keyboard, N selects nothing. With a French one, the orders' keys need Shift.

### What was tried, and held

- `slow/daily-evenings.sh` passes, and does for 2043 to 2048 too.
- Emulated touch: a long press, a thumb resting on the panel, and a second finger on the
  panel's buttons, or swiping, in the middle of a drag.
- About 1,900 random drags with orders, on four windows from 320 by 568 to 1280 by 720. The map and
  the card always gave the same words, those stayed on the map, and the card stayed whole, also with
  two warnings at once.
- Two tabs finishing different evenings keep both bests, and a worse rating in one spares the other's.
  A picture is still saved if Next evening is pressed straight after.
- The daily evening's date in Thai, Persian and Arabic locales, and in time zones from −11 to +14.
- Double clicks on the menu's and the report's buttons, a held Enter with Pause, Hurry or an order in
  focus, keys after the focused card has gone, reduced motion, and ten minutes of the menu's demo.

Not tried: other browsers, a real touch screen, and a screen reader.
