// Paths that are drawn for a mount that's already over the meadow.
import test_tabs { BrowserTab, css, wait }
import ./evening { Evening }
import ./field
import ./forecast { forecast }
import ./helpers { east_by, route_through, run_to }
import ./nights { season }
import ./player {
  draw, east_of_meadow, first_lanterns, meadow, move_to, north_of_meadow, sketch, text_of,
  thistledown,
}
import ./reviews { stars_from }
import ./vector { Vector }
import ./verdicts { verdict_on }

const too_high = "Too high to land: draw a longer way in"
const north = Vector { x: 480.0, y: 190.0 }

fn run_to_tick(edit evening: Evening, tick: Int) {
  while evening.sky.tick < tick { evening.step() }
}

// Thistledown is drawn through the corners one second into First Lanterns, and flies on to a tick.
fn lanterns_at(tick: Int, corners: [Vector]) -> Evening {
  var evening = season[0].begin()
  run_to(edit evening, 1)
  evening.assign(0, route_through(evening, 0, corners))
  run_to_tick(edit evening, tick)
  evening
}

fn is_at(evening: Evening, distance: F64, height: F64) -> Bool {
  place = evening.guests[0].flight.place
  place.position.distance_to(field.meadow).is_near(distance, 1.0)
    and place.height.is_near(height, 1.0)
}

// Gives Thistledown a new path, and returns the forecast of it.
fn redraw(edit evening: Evening, corners: [Vector]) -> Text {
  evening.assign(0, route_through(evening, 0, corners))
  verdict_on(forecast(evening)[0], evening).join(". ")
}

test "a last run that's drawn again still lands, wherever on the meadow the pointer goes" {
  var evening = lanterns_at(250, [east_by(200.0), field.meadow])
  expect is_at(evening, 46.0, 15.0)
  corners: List<Vector> =
    each([field.meadow], [Vector { x: 500.0, y: 420.0 }, Vector { x: 470.0, y: 380.0 }])
  expect redraw(edit evening, corners) == "Lands in 1 s ★★★★★"
  run_to(edit evening, 14)
  expect (evening.guests[0].settled_at, stars_from(evening.guests[0])) == (270, 5)
}

test "a last run that's drawn off the meadow doesn't" {
  var evening = lanterns_at(250, [east_by(200.0), field.meadow])
  expect redraw(edit evening, [east_by(220.0)]) == "Path doesn't end on the meadow"
}

test "a horse that's over the meadow at full height is told that it's too high, and circles" {
  var evening = lanterns_at(225, [east_by(70.0)])
  expect redraw(edit evening, [field.meadow]) == too_high
  run_to_tick(edit evening, 235)
  expect is_at(evening, 44.0, 100.0)
  expect redraw(edit evening, [field.meadow]) == too_high
  run_to(edit evening, 20)
  horse = evening.guests[0]
  expect horse.is_flying() and not horse.has_route() and horse.aborts.is_empty()
}

test "a horse that's drawn straight in just after a crosswind abort aborts again" {
  var evening = lanterns_at(260, [north, field.meadow])
  expect is_at(evening, 52.0, 25.0)
  expect redraw(edit evening, [field.meadow]) == "Will abort: crosswind 8 kn, limit 7"
  run_to(edit evening, 20)
  expect evening.guests[0].aborts.map(abort => abort.tick) == [256, 261]
}

test "a little later it's too high for that, but can go out and come back" {
  var evening = lanterns_at(265, [north, field.meadow])
  expect is_at(evening, 42.0, 31.0)
  expect redraw(edit evening, [field.meadow]) == too_high
  expect redraw(edit evening, [east_by(200.0), field.meadow]) == "Lands in 8 s ★★★★☆"
  run_to(edit evening, 21)
  expect (evening.guests[0].settled_at, stars_from(evening.guests[0])) == (417, 4)
}

fn plan_of(tab: BrowserTab) -> Text { text_of(tab, ".mount:first-child .plan") }

test "on the page, a last run can be drawn again" with test_tabs {
  set_time_limit(120s)
  tab = first_lanterns()
  draw(tab, [thistledown, east_of_meadow, meadow])
  wait(11500ms)
  sketch(tab, [(526.0, 390.0), meadow])
  expect plan_of(tab) == "Lands in 1 s ★★★★★"
  move_to(tab, (700.0, 390.0))
  expect plan_of(tab) == "Path doesn't end on the meadow"
  tab.press("escape")
  tab.pointer_up()

  draw(tab, [(526.0, 390.0), (500.0, 420.0), (470.0, 380.0)])
  wait(1s)
  expect text_of(tab, "#stalls") == "1 of 3 taken"
}

test "on the page, a tap after an abort gives no path, and a drag gives a last run" with test_tabs {
  set_time_limit(120s)
  tab = first_lanterns()
  draw(tab, [thistledown, north_of_meadow, meadow])
  wait(12s)
  draw(tab, [(480.0, 338.0)])
  expect plan_of(tab) == "Aborted: crosswind 8 kn, limit 7" and tab.count(css(".selected")) == 1
  draw(tab, [(480.0, 338.0), meadow])
  expect plan_of(tab) == "Will abort: crosswind 8 kn, limit 7"
}
