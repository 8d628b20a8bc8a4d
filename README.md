# Landing the Winged Horses

A hilltop inn has one landing meadow and a sky full of tiring geese, horses and dragons. You draw
each one's approach, while the wakes of the big ones sink, spread and slide across the small ones.
An evening takes a minute or two, and ends with a ribbon drawing of every flight, which you can
save, and the guests' reviews. There are five evenings, and one more that's made from the date.

It's a web page written in Stet, whose pages are experimental. It has been tried only in Chromium.

    stet run --watch    # serves it at http://127.0.0.1:8080
    stet test           # the page tests need Chromium
    stet prove

## Playing

- **Drag from a mount to the meadow,** and cross the meadow's edge where it's green. Time stands
  still while you draw, and a forecast says how the path will end. Escape drops it.
- A mount with no path circles until it tires. To be rid of one sooner, select it and send it on.
- With the keyboard, N selects a mount, the arrows shape its approach, and Enter flies it. P pauses
  and H hurries.

## The rules

| | Crosswind limit | Wake limit | Its own wake | Tires in |
|-|-|-|-|-|
| Goose | 4 kn | 15 | 10, gone in 4 s | 45 s |
| Horse | 7 kn | 35 | 45, gone in 12 s | 50 s |
| Dragon | 12 kn | 70 | 100, gone in 22 s | 60 s |

1. A mount aborts its landing when the crosswind or wake where it is exceeds its shown limit.
2. Wakes come only from paths that were really flown, and always fade.
3. Each stall holds one animal.
4. Every arrival is eventually housed or diverted.

The brief left these open, and they were decided so:

- A wake counts all along a path that ends on the meadow. A crosswind counts only on the last
  straight run, from the meadow's edge to its middle. A circling mount has no landing to abort.
- Readings are whole numbers, and one that equals its limit is borne. A tailwind does no harm.
- A mount feels the roughest swirl that it's in, and never its own. Mounts don't collide.
- A mount that aborts climbs and circles, and can be given a new path.
- A mount is diverted when it tires, even on its approach, when it's sent on, or when the last stall
  is taken.
- A housed guest gives five stars, less one each for any abort, a wake over half its limit, a
  crosswind over half its limit, and using over half its time, but never fewer than two. A guest who
  was sent on gives two, a tired one gives one, and one who found no room gives no rating. The
  evening's rating is the mean, rounded down to a tenth, and the browser keeps the best.

## What's proved

These hold for any guests, weather and routes.

- **Aborts.** At every tick, each mount aloft feels the air where it is. None is still landing after
  that if the air is over its limits, and none is ever housed in such air. Feeling the air aborts a
  landing in just those cases. The wake that's felt is the roughest from anyone else's swirls.
- **Wakes.** The sky starts with no marks, and gains one only where a mount aloft is at that tick.
  Giving a route changes nothing in the sky. Every swirl comes from a mark, moved by the air's drift
  since, and every mark has its swirl until it fades. A swirl never grows stronger with age, and is
  gone in 22 seconds.
- **Stalls.** No two guests have the same stall, every stall that's given out exists, and nobody is
  diverted for lack of room while one is empty.
- **Everyone is settled.** Each step moves the clock on, each guest is housed or diverted by the
  time that it would tire, and after that nothing about it changes.
- A housed guest gives at least two stars, and a diverted one at most two.

## What's only tested

- The geometry that feeds those rules: how much of the wind is crosswind, how a swirl drifts, sinks,
  spreads and weakens toward its edge, that flying leaves marks at all, how a drawn line becomes a
  route, how it's flown, and where the last run begins.
- That forecasts come true, on generated evenings.
- That all the stalls can be filled on each of the five evenings. The daily one isn't checked so.
- The rest of the stars, and the reviews.
- The page: mouse, touch and keys, interrupted drags, the figures and limits on the cards, sample
  pixels of the map and the ribbons, and saving.

## The code

It's all in site/src. The rules have no vars or views, and start at evening.stet. game.stet has the
page's state, app.stet is the top of its views, and paint/ draws on the canvases.

The page uses Stet's look, icons, dialog, toasts and shortcuts. It leaves extra/data_table, since
the mounts and reviews are cards that nobody sorts or filters, and extra/gestures, since the map
doesn't pan or zoom.
