# Reviews

## 2027-01-09, at 8e0a90c

Two small bugs, both seen on the page in Chromium. Places are in map units, where the meadow's
middle is (480, 390).

### 1. A path that ends on the meadow is told that it doesn't, if its mount is over the meadow

Each case starts one second into First Lanterns, with Thistledown at (895, 42).

- **Landing.** Drag it through (680, 390) to the middle, and wait 11.5 s. It's on its last run, and
  its card says "Lands in 1 s ★★★★★". Drag it straight to the middle again.
  - *Right:* it still lands. The path ends on the meadow, and is three times as long as the horse is
    high. The same redrawing lands from 120 out, and README.md gives no other test than length.
  - *Seen:* "Path doesn't end on the meadow". On letting go the landing is lost. The horse climbs
    away and circles, and no stall is taken.
- **At full height.** Drag it to (550, 390), wait 10.25 s, and drag it to the middle, which rightly
  says "Too high to land: draw a longer way in". Half a second later it's over the meadow. Drag it
  to the middle again.
  - *Right:* "Too high to land" again, which README.md promises for any shorter path.
  - *Seen:* "Path doesn't end on the meadow".
- **After an abort,** which is where most players will meet it. Drag it through (480, 190) to the
  middle, and let it abort for crosswind. A quarter of a second later, drag it to the middle.
  - *Right:* a forecast that's true, and says what to do.
  - *Seen:* "Path doesn't end on the meadow", over a dotted path that ends on the meadow's middle.

A test in route.tests means a line that never leaves the meadow to be no approach, so the owner may
want the first case refused. The words are false either way, and neither the help nor README.md says
that a path has to leave the meadow and come back.

### 2. Holding Enter on "Keep playing" flies the path that was waiting

One second into First Lanterns, press N, and then Left sixteen times. The path that's being shaped
says "Will abort: crosswind 8 kn, limit 7". Click Leave, and answer "Keep playing" with Enter, held
until it repeats once.

- *Right:* the evening is as it was, with the path still being shaped and time standing still.
  README.md says that such a path waits, and a held Escape does leave it alone.
- *Seen:* the path is given and the clock runs. Escape no longer drops it, and Thistledown aborts.
  Holding Enter on the help's Close also gives the path.

### For the owner to decide

- While a path is shaped with the keys, Enter flies it even when a button has the focus. Tab to Slow
  and press Enter, and the path is given at Steady, with no order. Should Enter press the button?

### What was tried, and held

- 400 random plays of the five evenings in Chromium, with paths, taps, calls off and orders. Every
  abort had its cause, and no limit was passed without one. No stall was shared, nobody outstayed
  their time, and rule 6 held at every tick. Some 6,000 forecasts came true, no green edge gave a
  crosswind abort, and the keyboard's first offer was always long enough.
- Three of the five evenings and today's, played to the end with the keys. Each card's last forecast
  matched the visitors' book, and each rating was the mean. Bests outlasted a worse evening and a
  reload.
- Thirteen long, Slow paths at once in Midsummer Fair, where a key took about a tenth of a second.
- Ten windows from 320 by 568 to 1920 by 1080. The selected card was whole, and Pause was in sight.
- Double clicks down the cards and on Leave, quick taps on two orders, letting go off the map, keys
  behind the help, and keys with Shift, Ctrl and capitals.

Not tried: other browsers, a real touch screen, and `slow/daily-evenings.sh`.
