// Paths that are drawn for a mount that's already over the meadow.
import test_tabs { BrowserTab, css, wait }
import ./evening { Evening }
import ./field
import ./forecast { forecast }
import ./helpers { booking, east_by, route_through, run_to, run_to_tick }
import ./kinds { Kind }
import ./nights { season }
import ./orders { Level, Pace }
import ./player {
  draw, east_of_meadow, first_lanterns, meadow, move_to, north_of_meadow, sketch, text_of,
  thistledown,
}
import ./reviews { stars_from }
import ./vector { Vector }
import ./verdicts { verdict_on }
import ./wake { Place }
import ./wind { Weather }

const too_high = "Too high to land: draw a longer way in"
const north = Vector { x: 480.0, y: 190.0 }

// Thistledown is drawn through the corners one second into First Lanterns, and flies on to a tick.
fn lanterns_at(tick: Int, corners: [Vector]) -> Evening {
  var evening = season[0].begin()
  run_to(edit evening, 1)
  evening.assign(0, route_through(evening, 0, corners))
  run_to_tick(edit evening, tick)
  evening
}

fn is_at(evening: Evening, distance: F64, height: F64) -> Bool {
  place = evening.guests[0].flight.place
  place.position.distance_to(field.meadow).is_near(distance, 1.0)
    and place.height.is_near(height, 1.0)
}

// Gives Thistledown a new path, and returns the forecast of it.
fn redraw(edit evening: Evening, corners: [Vector]) -> Text {
  evening.assign(0, route_through(evening, 0, corners))
  outlook = forecast(evening).first_where(it => it.id == 0) else panic("it has a path")
  verdict_on(outlook, evening).join(". ")
}

test "a last run that's drawn again still lands, wherever on the meadow the pointer goes" {
  var evening = lanterns_at(250, [east_by(200.0), field.meadow])
  expect is_at(evening, 46.0, 15.0)
  corners: List<Vector> =
    each([field.meadow], [Vector { x: 500.0, y: 420.0 }, Vector { x: 470.0, y: 380.0 }])
  expect redraw(edit evening, corners) == "Lands in 1 s ★★★★★"
  run_to(edit evening, 14)
  expect (evening.guests[0].settled_at, stars_from(evening.guests[0])) == (270, 5)
}

test "a last run that's drawn off the meadow doesn't" {
  var evening = lanterns_at(250, [east_by(200.0), field.meadow])
  expect redraw(edit evening, [east_by(220.0)]) == "Path doesn't end on the meadow"
}

test "a horse that's over the meadow at full height is told that it's too high, and circles" {
  var evening = lanterns_at(225, [east_by(70.0)])
  expect redraw(edit evening, [field.meadow]) == too_high
  run_to_tick(edit evening, 235)
  expect is_at(evening, 44.0, 100.0)
  expect redraw(edit evening, [field.meadow]) == too_high
  run_to(edit evening, 20)
  horse = evening.guests[0]
  expect horse.is_flying() and not horse.has_route() and horse.aborts.is_empty()
}

test "a horse that's drawn straight in just after a crosswind abort aborts again" {
  var evening = lanterns_at(260, [north, field.meadow])
  expect is_at(evening, 52.0, 25.0)
  expect redraw(edit evening, [field.meadow]) == "Will abort: crosswind 8 kn, limit 7"
  run_to(edit evening, 20)
  expect evening.guests[0].aborts.map(abort => abort.tick) == [256, 261]
}

test "a little later it's too high for that, but can go out and come back" {
  var evening = lanterns_at(265, [north, field.meadow])
  expect is_at(evening, 42.0, 31.0)
  expect redraw(edit evening, [field.meadow]) == too_high
  expect redraw(edit evening, [east_by(200.0), field.meadow]) == "Lands in 8 s ★★★★☆"
  run_to(edit evening, 21)
  expect (evening.guests[0].settled_at, stars_from(evening.guests[0])) == (417, 4)
}

type Spot = (i8, i8)
type Spots = List<Spot> where it.size <= 4

// A stroke is drawn after so many ticks. It goes on the meadow or near it, or else only on it.
type Stroke { after: u8, by: Spots, end: Spot, stays_on: Bool, level: Level, pace: Pace }

fn corners_of(stroke: Stroke) -> List<Vector> {
  scale = if stroke.stays_on { 0.34 } else { 0.7 }
  (stroke.by + [stroke.end]).map(((x, y)) => field.meadow + Vector { x: F64(x), y: F64(y) } * scale)
}

// The mount has just come over the meadow's edge, low or at its level, with a dragon's wake about.
fn over_meadow(kind: Kind, is_gliding: Bool, wind: u8) -> Evening {
  weather = Weather { from: F64(wind) * 7.0, veer: 90.0, knots: F64(wind % 12), gust: 3.0 }
  var evening = Evening([booking(kind, 1, 90.0), booking(:dragon, 0, 0.0)], weather, 2)
  run_to(edit evening, 1)
  evening.assign(0, route_through(evening, 0, [east_by(if is_gliding { 0.0 } else { -99.0 })]))
  if wind % 4 == 0 {
    evening.assign(1, route_through(evening, 1, [field.edge_at(180.0)]))
  }

  while evening.guests[0].has_route()
      and not field.is_over_meadow(evening.guests[0].flight.place.position) {
    evening.step()
  }

  evening
}

test "however a mount is redrawn over the meadow, it's told the truth and comes down safely" (
  kind: Kind,
  is_gliding: Bool,
  wind: u8,
  strokes: List<Stroke>,
) {
  var evening = over_meadow(kind, is_gliding, wind)
  for stroke in strokes {
    fly_safely(edit evening, Int(stroke.after % 16))
    if not evening.guests[0].is_flying() { return }
    Place { position, height } = evening.guests[0].flight.place
    evening.order(0, :level(stroke.level))
    evening.order(0, :pace(stroke.pace))
    corners = corners_of(stroke)
    verdict = redraw(edit evening, corners)
    is_on = ([position] + corners).map(spot => (spot.x - 480.0).hypot(spot.y - 390.0) <= 62.0)
    if is_on.last() == true { expect not verdict.starts_with("Path doesn't") }
    if is_on.all(it => it) {
      guest = evening.guests[0]
      expect guest.flight.route.points == [field.meadow]
      is_long_enough = position.distance_to(field.meadow) >= 2.0 * height - 1e-10
      expect guest.flight.is_touching_down() == is_long_enough
      expect verdict.starts_with(too_high) == not is_long_enough
    }

    outlook = forecast(evening).first_where(it => it.id == 0) else panic("it has a path")
    var future = copy evening
    fly_safely(edit future, outlook.ends_at - future.sky.tick)
    expect future.guests[0] == outlook.guest
    expect verdict.starts_with("Lands") == future.guests[0].is_housed()
  }
}

// The first guest never dives, and never comes on down a last run in air that's over its limits.
fn fly_safely(edit evening: Evening, ticks: Int) {
  for _ in 0..ticks {
    was = evening.guests[0]
    evening.step()
    guest = evening.guests[0]
    kind = guest.booking.kind
    stride = kind.speed * was.flight.orders.pace.speed / 20.0
    to_go = was.flight.route.length_from(was.flight.place.position)
    flown = if was.has_route() { min(stride, to_go) } else { stride }
    expect was.flight.place.height - guest.flight.place.height <= flown / 2.0 + 1e-9

    way = field.meadow - was.flight.place.position
    if was.is_landing() and was.flight.route.points.size == 1 and way.length() > 0.001 {
      is_too_windy = evening.sky.wind().across(way.with_length(1.0)) > kind.crosswind_limit
      has_aborted = guest.aborts.size > was.aborts.size
      expect has_aborted == (is_too_windy or guest.air.wake > kind.wake_limit)
    }
  }
}

fn plan_of(tab: BrowserTab) -> Text { text_of(tab, ".mount:first-child .plan") }

test "on the page, a last run can be drawn again" with test_tabs {
  set_time_limit(120s)
  tab = first_lanterns()
  draw(tab, [thistledown, east_of_meadow, meadow])
  wait(11500ms)
  sketch(tab, [(526.0, 390.0), meadow])
  expect plan_of(tab) == "Lands in 1 s ★★★★★"
  move_to(tab, (700.0, 390.0))
  expect plan_of(tab) == "Path doesn't end on the meadow"
  tab.press("escape")
  tab.pointer_up()

  draw(tab, [(526.0, 390.0), (500.0, 420.0), (470.0, 380.0)])
  wait(1s)
  expect text_of(tab, "#stalls") == "1 of 3 taken"
}

test "on the page, a tap after an abort gives no path, and a drag gives a last run" with test_tabs {
  set_time_limit(120s)
  tab = first_lanterns()
  draw(tab, [thistledown, north_of_meadow, meadow])
  wait(12s)
  draw(tab, [(480.0, 338.0)])
  expect plan_of(tab) == "Aborted: crosswind 8 kn, limit 7" and tab.count(css(".selected")) == 1
  draw(tab, [(480.0, 338.0), meadow])
  expect plan_of(tab) == "Will abort: crosswind 8 kn, limit 7"
}
