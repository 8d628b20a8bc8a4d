import ./boxes { expect_apart_within }
import ./evening { Evening }
import ./helpers { booking, run_to }
import ./nights { season }
import ./orders { Level, Pace }
import ./vector { toward }

// The zoom of the map in a window of 1280 by 800, in one of 390 by 800, and the most that it gets.
const zooms = [1.0, 1.95, 2.1]

// The page measures each name. These letters are wider than those of any usual font.
fn bearers_in(evening: Evening, zoom: F64) -> List<Bearer> {
  var bearers = List<Bearer>()
  for id, guest in evening.guests {
    if not guest.is_flying() { continue }
    width = F64(words_for(guest).char_count()) * 10.0 * zoom
    bearers.push(bearer_of(id, guest.booking.kind, guest.flight.place.position, width, zoom))
  }

  bearers
}

// Every mount has its tag, whole and on the map, and each is clear of the others.
fn expect_readable_on_map(tags: [Tag], bearers: [Bearer]) {
  expect tags.map(tag => tag.bearer) == bearers
  expect tags.all(tag => tag.area.half == tag.bearer.half)
  expect_apart_within(tags, (-0.001, -0.001, 960.001, 800.001))
}

test "a name has a sign for any order but Middle and Steady" {
  (level, pace, words): (Level, Pace, Text) = each(
    (:middle, :steady, "Quill"),
    (:low, :steady, "Quill ▼"),
    (:middle, :swift, "Quill »"),
    (:high, :slow, "Quill ▲«"),
  )
  var guest = Guest(booking(:goose, 0, 0.0, name: "Quill"))
  guest.flight.take_order(:level(level))
  guest.flight.take_order(:pace(pace))
  expect words_for(guest) == words
}

test "forty seconds into the Fair, the thirteen names are apart, near their mounts, and still" {
  zoom = zooms[each(0..3)]
  var evening = season[4].begin()
  run_to(edit evening, 40)
  evening.order(12, :level(:high))
  evening.order(12, :pace(:slow))
  bearers = bearers_in(evening, zoom)
  tags = place_names(bearers, [], [])
  expect tags.size == 13
  expect_readable_on_map(tags, bearers)
  expect tags.all(tag => tag.area.distance_to(tag.bearer.position) < 75.0 * zoom)
  expect place_names(bearers, [], tags) == tags
}

test "all through the Fair, the names are apart even with signs, and they seldom jump" {
  zoom = zooms[each(0..3)]
  var evening = season[4].begin(), tags = List<Tag>(), shown = 0, jumps = 0, intruding = 0
  while not evening.is_over() {
    evening.step()
    for id in 0..evening.guests.size {
      evening.order(id, :level(:low))
      evening.order(id, :pace(:slow))
    }

    bearers = bearers_in(evening, zoom)
    next = place_names(bearers, [], tags)
    expect_readable_on_map(next, bearers)
    shown += next.size
    intruding += next.count(tag => over_meadow.overlaps(tag.area))
    jumps += next.count(
      tag => tags.any(old_tag => old_tag.bearer.id == tag.bearer.id and old_tag.slot != tag.slot)
    )
    tags = next
  }

  // A name keeps its slot for over a second, on average.
  expect shown / jumps > 20

  // Hardly ever is one over the meadow.
  expect intruding * 100 < shown
}

test "all sixteen names of the Fair find room, wherever their mounts are heaped" (
  heaps: ((u8, u8), (u8, u8)),
  spread: u8,
) {
  var bearers = List<Bearer>()
  for id, guest in season[4].begin().guests {
    (x, y) = if id % 2 == 0 { heaps.0 } else { heaps.1 }
    heap = Vector { x: F64(x) * 4.1 - 43.0, y: F64(y) * 3.5 - 43.0 }
    position = heap + toward(F64(id) * 137.5) * F64(spread)
    width = F64(guest.booking.name.size + 3) * 21.0
    bearers.push(bearer_of(id, guest.booking.kind, position, width, 2.1))
  }

  expect_readable_on_map(place_names(bearers, [], []), bearers)
}

test "a lone name is just below its mount, unless that's to be kept clear" {
  bearer = bearer_of(0, :goose, Vector { x: 200.0, y: 200.0 }, 60.0, 1.0)
  below = place_names([bearer], [], [])[0].area
  expect below.middle.distance_to(Vector { x: 200.0, y: 238.5 }) < 0.001
  expect not place_names([bearer], [below], [])[0].area.overlaps(below)
}
