// How a mount comes down: the room that it needs, its glide, the rule that it never dives, and last
// runs that are drawn over the meadow.
import ./evening { Evening }
import ./field
import ./flight { Flight }
import ./forecast { forecast }
import ./helpers {
  alone_at, booking, bring_in, brought_in, calm, east_by, flying_to, height_of, lone, route_through,
  run_to, run_to_tick, with_order,
}
import ./kinds { Kind }
import ./moves { Move, Spot, make_move }
import ./nights { season }
import ./orders { Level, Pace }
import ./reviews { stars_from }
import ./route { Finish, Sketch }
import ./vector { Vector, toward }
import ./verdicts { verdict_on }
import ./wake { Place }
import ./wind { Weather }

// Room to come down

test "a horse that's drawn straight in from 70 out stays at 100, and then circles" {
  var evening = alone_at(:horse, east_by(70.0))
  bring_in(edit evening, 0)
  while evening.guests[0].has_route() {
    evening.step()
    expect height_of(evening) == 100.0
  }

  expect evening.guests[0].flight.place.position == field.meadow
  run_to(edit evening, 30)
  horse = evening.guests[0]
  expect horse.is_flying() and horse.aborts.is_empty() and evening.stalls_taken == 0
  expect horse.flight.place.position.distance_to(field.meadow).is_near(295.0, 8.0)
}

test "a horse at 100 lands from 200 out or more, on any bearing, though it's tapped at every tick" {
  (distance, lands) = each((199.0, false), (199.999, false), (200.0, true), (201.0, true))
  for degrees in 0..360 by 10 {
    var evening = alone_at(:horse, field.meadow + toward(F64(degrees)) * distance)
    bring_in(edit evening, 0)
    while evening.guests[0].has_route() {
      make_move(edit evening, 0, :tap)
      evening.step()
    }

    expect (degrees, evening.guests[0].is_housed()) == (degrees, lands)
  }
}

test "a goose lands straight from its circle" {
  var evening = Evening([booking(:goose, 0, 90.0)], calm, 1)
  run_to(edit evening, 20)
  expect evening.guests[0].flight.place.position.distance_to(field.meadow).is_near(250.0, 1.0)
  bring_in(edit evening, 0)
  run_to(edit evening, 28)
  expect evening.guests[0].is_housed()
}

test "a gliding horse with 120 to go is low enough to be drawn straight in again" {
  var evening = Evening([booking(:horse, 0, 90.0)], calm, 1)
  bring_in(edit evening, 0)
  while evening.guests[0].flight.place.position.distance_to(field.meadow) > 120.5 { evening.step() }
  expect height_of(evening).is_near(40.0, 1.0)
  bring_in(edit evening, 0)
  run_to(edit evening, 10)
  expect evening.guests[0].is_housed()
}

test "an approach has to be twice the height that a horse is really at, whatever it's ordered" {
  (level, distance, lands): (Level, F64, Bool) =
    each((:high, 279.0, false), (:high, 281.0, true), (:low, 119.0, false), (:low, 121.0, true))
  var evening = alone_at(:horse, east_by(distance), level: level)
  expect height_of(evening) == level.height
  evening.order(0, :level(Level.all[each(0..3)]))
  bring_in(edit evening, 0)
  expect evening.guests[0].flight.route.finish == if lands { Finish.lands } else { :too_high }
  run_to(edit evening, 20)
  expect evening.guests[0].is_housed() == lands
}

test "on a path that's too short, a mount makes for its level" {
  var evening = alone_at(:horse, east_by(240.0), level: :high)
  evening.order(0, :level(:low))
  bring_in(edit evening, 0)
  for _ in 0..80 { evening.step() }
  expect evening.guests[0].has_route() and height_of(evening).is_near(92.0, 0.001)
}

test "a way in that's given late is glided down if it's twice the height, and else isn't descended" (
  kind: Kind,
  bearing: u8,
  was_landing: Bool,
  late: u8,
  way_in: u8,
) {
  stop_short = field.meadow + toward(F64(bearing) * 1.41) * 62.5
  var flight = flying_to(F64(bearing) * 1.41, if was_landing { field.meadow } else { stop_short })
  while flight.route.length_from(flight.place.position) > 3.0 + F64(late) { flight.advance(kind) }

  var sketch = Sketch(flight.place.position)
  sketch.extend_to(field.meadow + toward(F64(bearing) * 1.41 + F64(way_in)) * 62.5)
  sketch.extend_to(field.meadow)
  flight.take_route(sketch.route())
  stride = kind.speed / 20.0
  var run = 0.0
  is_long_enough = sketch.route().length_from(flight.place.position) >= 2.0 * flight.place.height
  expect flight.is_landing() == is_long_enough
  while not flight.route.points.is_empty() {
    before = flight.place
    flight.advance(kind)
    if flight.is_touching_down() { run += stride }
    expect before.position.distance_to(flight.place.position) < stride + 0.001
    expect before.height - flight.place.height
      <= if is_long_enough { stride / 2.0 + 1e-9 } else { 0.0 }
  }

  expect flight.place.position == field.meadow and flight.has_landed() == is_long_enough
  expect if is_long_enough { run > 62.0 - 0.001 } else { run == 0.0 }
}

// The glide

// It arrived from due east at second 0, and has just been drawn straight in at second 1.
fn on_approach(kind: Kind) -> Evening { brought_in(lone(kind, 1), 0) }

fn left_to_fly(evening: Evening) -> F64 {
  flight = evening.guests[0].flight
  flight.route.length_from(flight.place.position)
}

// Flies on to the tick that's nearest to having so far to go, and gives the height there.
fn height_with(edit evening: Evening, to_go: F64) -> F64 {
  guest = evening.guests[0]
  stride = guest.flight.speed(guest.booking.kind) / 20.0
  while left_to_fly(evening) > to_go + stride / 2.0 { evening.step() }
  height_of(evening)
}

test "a horse flies 466 units in 9.75 seconds, and glides down over the last 300" {
  var flight = flying_to(270.0, field.meadow)
  for _ in 0..69 { flight.advance(:horse) }
  expect flight.place.height == 100.0
  for _ in 69..132 { flight.advance(:horse) }
  expect flight.place.height.is_near(50.0, 1.0) and not flight.is_touching_down()
  for _ in 132..194 { flight.advance(:horse) }
  expect flight.is_touching_down() and not flight.has_landed() and flight.place.height < 1.0
  flight.advance(:horse)
  expect flight.has_landed() and flight.place == Place { position: field.meadow, height: 0.0 }
  expect flight.heading.bearing().is_near(90.0, 0.01)
}

test "a glide ignores the level" {
  var evening = alone_at(:horse, east_by(281.0), level: :high)
  bring_in(edit evening, 0)
  for _ in 0..each(0, 20) { evening.step() }
  evening.order(0, :level(Level.all[each(0..3)]))
  while evening.guests[0].flight.place.position.distance_to(field.meadow) > 150.0 { evening.step() }
  expect height_of(evening).is_near(75.0, 1.0)
}

test "a horse or a dragon glides down over the last 300" {
  var evening = on_approach(each(Kind.horse, Kind.dragon))
  expect height_with(edit evening, 302.0) == 100.0
  expect height_with(edit evening, 250.0).is_near(83.0, 1.5)
  expect height_with(edit evening, 150.0).is_near(50.0, 1.5)
}

// As for the others, its glide starts on the first tick that begins inside that, here at 208.6.
test "a goose holds its height until 210 to go, and is housed no later for it" {
  var evening = on_approach(:goose)
  expect [250.0, 210.0].map(to_go => height_with(edit evening, to_go)) == [100.0, 100.0]
  expect height_with(edit evening, 207.0) < 100.0
  expect height_with(edit evening, 105.0).is_near(50.0, 1.5)
  run_to(edit evening, 13)
  expect evening.guests[0].settled_at == 260 and stars_from(evening.guests[0]) == 5
}

test "a Low goose glides from 60" {
  var evening = on_approach(:goose)
  evening.order(0, :level(:low))
  expect height_with(edit evening, 250.0) == 60.0
  expect height_with(edit evening, 105.0).is_near(30.0, 1.5)
}

// Gives the height at each tick from there to the ground.
fn heights_to_ground(take evening: Evening) -> List<F64> {
  var heights = List<F64>()
  while not evening.is_over() {
    evening.step()
    heights.push(height_of(evening))
  }

  expect evening.guests[0].is_housed()
  heights
}

test "a goose heeds an order of level with 280 to go" {
  var evening = on_approach(:goose)
  expect height_with(edit evening, 280.0) == 100.0
  evening.order(0, :level(:low))
  expect height_with(edit evening, 210.0).is_near(77.0, 1.5)
  expect height_with(edit evening, 105.0).is_near(38.0, 1.5)
}

test "a goose ignores an order of level with 180 to go" {
  var evening = on_approach(:goose)
  _ = height_with(edit evening, 180.0)
  expect heights_to_ground(with_order(evening, 0, :level(each(Level.low, Level.high))))
    == heights_to_ground(evening)
}

test "a Low goose that's drawn in from 150 out glides at once" {
  var evening = alone_at(:goose, east_by(150.0), level: :low)
  expect height_of(evening) == 60.0
  bring_in(edit evening, 0)
  expect height_with(edit evening, 148.0) < 60.0
  expect height_with(edit evening, 75.0).is_near(30.0, 1.5)
  run_to(edit evening, 20)
  expect evening.guests[0].is_housed()
}

test "a High goose starts its glide with 280 to go, and no order takes it off that slope" {
  var evening = with_order(on_approach(:goose), 0, :level(:high))
  expect height_with(edit evening, 282.0) == 140.0
  expect height_with(edit evening, 278.0) < 140.0
  evening.order(0, :level(Level.all[each(0..3)]))
  evening.order(0, :pace(Pace.all[each(0..3)]))
  while not evening.is_over() {
    evening.step()
    expect height_of(evening).is_near(left_to_fly(evening) / 2.0, 1e-9)
  }

  expect evening.guests[0].is_housed()
}

// It climbs 2 for each 3 that it flies, so it's at 114 with 229 to go.
test "a goose that's ordered High with 250 to go climbs only while it can still glide down" {
  var evening = on_approach(:goose)
  _ = height_with(edit evening, 250.0)
  evening.order(0, :level(:high))
  expect (heights_to_ground(evening).max() else 0.0).is_near(114.0, 1.0)
  expect height_with(edit evening, 210.0).is_near(105.0, 0.5)
}

test "a goose drops in over the wake of a dragon that it follows" {
  (second, wake, tick, stars): (Size, Int, Int, Int) = each((15, 0, 559, 5), (13, 12, 519, 4))
  westerly = Weather { from: 270.0, knots: 10.0 }
  var evening = Evening([booking(:dragon, 0, 90.0), booking(:goose, second, 90.0)], westerly, 2)
  for id, arrival in [0, second] {
    run_to(edit evening, arrival + 1)
    bring_in(edit evening, id)
  }

  run_to(edit evening, 30)
  goose = evening.guests[1]
  expect goose.is_housed() and goose.aborts.is_empty()
  expect (goose.roughest.wake, goose.settled_at, stars_from(goose)) == (wake, tick, stars)
}

// The model remembers the slope of a glide from when it starts, until there's a new path.
test "every approach comes down as a plain model does, whatever the mount is told" (
  kind: Kind,
  start: u8,
  level: Level,
  moves: List<(Move, u8)>,
) {
  var evening = alone_at(kind, east_by(150.0 + F64(start)), level: level), slope: F64? = none
  flying_on = List.filled(4, (Move.tap, u8(63)))
  for (move, ticks_after) in [(Move.land_straight, u8(0))] + moves + flying_on {
    if evening.is_over() { return }
    make_move(edit evening, 0, move)
    if move is not (:tap | :order(_)) { slope = none }
    for _ in 0..ticks_after % 64 {
      before = evening.guests[0]
      evening.step()
      if not before.is_landing() { continue }

      height = before.flight.place.height
      to_go = before.flight.route.length_from(before.flight.place.position)
      left = max(to_go - kind.speed * before.flight.orders.pace.speed / 20.0, 0.0)
      wanted = before.flight.orders.level.height.clamp(height - 0.6, height + 1.2)
      if slope is none and to_go <= (if kind == :goose { 210.0 } else { 300.0 }) {
        slope = height / to_go
      } else if slope is none and kind == :goose and left < 2.0 * wanted {
        slope = 0.5
      }

      expected = slope.map(it => it * left) else wanted
      expect height_of(evening).is_near(expected, 1e-6)
    }
  }
}

// No diving

// From one tick to the next, a mount loses no more height than half of what it flies. The last tick
// of a path is less than a whole stride.
fn expect_no_dive(kind: Kind, before: Flight, after: Flight) {
  stride = kind.speed * before.orders.pace.speed / 20.0
  to_go = before.route.length_from(before.place.position)
  flown = if before.route.points.is_empty() { stride } else { min(stride, to_go) }
  expect before.place.height - after.place.height <= flown / 2.0 + 1e-9
}

// The path is 48.2 long, so its last tick is 0.2.
test "a mount sinks less on a last tick that's too short for more" {
  var evening = lone(:horse, 1)
  evening.order(0, :level(:low))
  start = evening.guests[0].flight.place.position
  evening.assign(0, route_through(evening, 0, [east_by(start.x - field.meadow.x - 48.2)]))
  run_to(edit evening, 2)
  expect height_of(evening).to_fixed(3) == "88.000"
  evening.step()
  expect not evening.guests[0].has_route() and height_of(evening).is_near(87.9, 0.001)
}

test "no mount loses more height in a tick than half of what it flies, whatever it's told" (
  kind: Kind,
  start: u8,
  levels: (Level, Level),
  pace: Pace,
  moves: List<(Move, u8)>,
) {
  var evening = alone_at(kind, east_by(63.0 + F64(start)), level: levels.0)
  evening.order(0, :level(levels.1))
  evening.order(0, :pace(pace))
  for (move, ticks_after) in moves {
    if evening.is_over() { return }
    make_move(edit evening, 0, move)
    for _ in 0..ticks_after {
      before = evening.guests[0].flight
      evening.step()
      expect_no_dive(kind, before, evening.guests[0].flight)
    }
  }
}

// Paths for a mount that's already over the meadow

const too_high = "Too high to land: draw a longer way in"
const north = Vector { x: 480.0, y: 190.0 }

// Thistledown is drawn through the corners one second into First Lanterns, and flies on to a tick.
fn lanterns_at(tick: Int, corners: [Vector]) -> Evening {
  var evening = season[0].begin()
  run_to(edit evening, 1)
  evening.assign(0, route_through(evening, 0, corners))
  run_to_tick(edit evening, tick)
  evening
}

fn is_at(evening: Evening, distance: F64, height: F64) -> Bool {
  place = evening.guests[0].flight.place
  place.position.distance_to(field.meadow).is_near(distance, 1.0)
    and place.height.is_near(height, 1.0)
}

// Gives Thistledown a new path, and returns the forecast of it.
fn redraw(edit evening: Evening, corners: [Vector]) -> Text {
  evening.assign(0, route_through(evening, 0, corners))
  outlook = forecast(evening).first_where(it => it.id == 0) else panic("it has a path")
  verdict_on(outlook, evening).join(". ")
}

test "a last run that's drawn again still lands, wherever on the meadow the pointer goes" {
  var evening = lanterns_at(250, [east_by(200.0), field.meadow])
  expect is_at(evening, 46.0, 15.0)
  corners: List<Vector> =
    each([field.meadow], [Vector { x: 500.0, y: 420.0 }, Vector { x: 470.0, y: 380.0 }])
  expect redraw(edit evening, corners) == "Lands in 1 s ★★★★★"
  run_to(edit evening, 14)
  expect (evening.guests[0].settled_at, stars_from(evening.guests[0])) == (270, 5)
}

test "a last run that's drawn off the meadow doesn't" {
  var evening = lanterns_at(250, [east_by(200.0), field.meadow])
  expect redraw(edit evening, [east_by(220.0)]) == "Path doesn't end on the meadow"
}

test "a horse that's over the meadow at full height is told that it's too high, and circles" {
  var evening = lanterns_at(225, [east_by(70.0)])
  expect redraw(edit evening, [field.meadow]) == too_high
  run_to_tick(edit evening, 235)
  expect is_at(evening, 44.0, 100.0)
  expect redraw(edit evening, [field.meadow]) == too_high
  run_to(edit evening, 20)
  horse = evening.guests[0]
  expect horse.is_flying() and not horse.has_route() and horse.aborts.is_empty()
}

test "a horse that's drawn straight in just after a crosswind abort aborts again" {
  var evening = lanterns_at(260, [north, field.meadow])
  expect is_at(evening, 52.0, 25.0)
  expect redraw(edit evening, [field.meadow]) == "Will abort: crosswind 8 kn, limit 7"
  run_to(edit evening, 20)
  expect evening.guests[0].aborts.map(abort => abort.tick) == [256, 261]
}

test "a little later it's too high for that, but can go out and come back" {
  var evening = lanterns_at(265, [north, field.meadow])
  expect is_at(evening, 42.0, 31.0)
  expect redraw(edit evening, [field.meadow]) == too_high
  expect redraw(edit evening, [east_by(200.0), field.meadow]) == "Lands in 8 s ★★★★☆"
  run_to(edit evening, 21)
  expect (evening.guests[0].settled_at, stars_from(evening.guests[0])) == (417, 4)
}

type Spots = List<Spot> where it.size <= 4

// A stroke is drawn after so many ticks. It goes on the meadow or near it, or else only on it.
type Stroke { after: u8, by: Spots, end: Spot, stays_on: Bool, level: Level, pace: Pace }

fn corners_of(stroke: Stroke) -> List<Vector> {
  scale = if stroke.stays_on { 0.34 } else { 0.7 }
  (stroke.by + [stroke.end]).map(((x, y)) => field.meadow + Vector { x: F64(x), y: F64(y) } * scale)
}

// The mount has just come over the meadow's edge, low or at its level, with a dragon's wake about.
fn just_over_meadow(kind: Kind, is_gliding: Bool, wind: u8) -> Evening {
  weather = Weather { from: F64(wind) * 7.0, veer: 90.0, knots: F64(wind % 12), gust: 3.0 }
  var evening = Evening([booking(kind, 1, 90.0), booking(:dragon, 0, 0.0)], weather, 2)
  run_to(edit evening, 1)
  evening.assign(0, route_through(evening, 0, [east_by(if is_gliding { 0.0 } else { -99.0 })]))
  if wind % 4 == 0 {
    evening.assign(1, route_through(evening, 1, [field.edge_at(180.0)]))
  }

  while evening.guests[0].has_route()
      and not field.is_over_meadow(evening.guests[0].flight.place.position) {
    evening.step()
  }

  evening
}

test "however a mount is redrawn over the meadow, it's told the truth and comes down safely" (
  kind: Kind,
  is_gliding: Bool,
  wind: u8,
  strokes: List<Stroke>,
) {
  var evening = just_over_meadow(kind, is_gliding, wind)
  for stroke in strokes {
    fly_safely(edit evening, Int(stroke.after % 16))
    if not evening.guests[0].is_flying() { return }
    Place { position, height } = evening.guests[0].flight.place
    evening.order(0, :level(stroke.level))
    evening.order(0, :pace(stroke.pace))
    corners = corners_of(stroke)
    verdict = redraw(edit evening, corners)
    is_on = ([position] + corners).map(spot => (spot.x - 480.0).hypot(spot.y - 390.0) <= 62.0)
    if is_on.last() == true { expect not verdict.starts_with("Path doesn't") }
    if is_on.all(it => it) {
      guest = evening.guests[0]
      expect guest.flight.route.points == [field.meadow]
      is_long_enough = position.distance_to(field.meadow) >= 2.0 * height - 1e-10
      expect guest.flight.is_touching_down() == is_long_enough
      expect verdict.starts_with(too_high) == not is_long_enough
    }

    outlook = forecast(evening).first_where(it => it.id == 0) else panic("it has a path")
    var future = copy evening
    fly_safely(edit future, outlook.ends_at - future.sky.tick)
    expect future.guests[0] == outlook.guest
    expect verdict.starts_with("Lands") == future.guests[0].is_housed()
  }
}

// The first guest never dives, and never comes on down a last run in air that's over its limits.
fn fly_safely(edit evening: Evening, ticks: Int) {
  for _ in 0..ticks {
    was = evening.guests[0]
    evening.step()
    guest = evening.guests[0]
    kind = guest.booking.kind
    expect_no_dive(kind, was.flight, guest.flight)

    way = field.meadow - was.flight.place.position
    if was.is_landing() and was.flight.route.points.size == 1 and way.length() > 0.001 {
      is_too_windy = evening.sky.wind().across(way.with_length(1.0)) > kind.crosswind_limit
      has_aborted = guest.aborts.size > was.aborts.size
      expect has_aborted == (is_too_windy or guest.air.wake > kind.wake_limit)
    }
  }
}
