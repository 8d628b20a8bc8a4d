// What the tests of the rules share. Those of the page have player.tests.
import time { Date }
import ./evening { Evening }
import ./field
import ./flight { Flight, arriving_from }
import ./guest { Booking }
import ./kinds { Kind }
import ./orders { Level, Order }
import ./route { Route, Sketch }
import ./ticks
import ./vector { Vector }
import ./wind { Weather }

pub const calm = Weather { from: 0.0, knots: 0.0 }

pub fn booking(kind: Kind, second: Size, bearing: F64, name: Str = "Guest") -> Booking {
  Booking { name, kind, due: second * ticks.per_second, bearing }
}

pub fn date_of(text: Str) -> Date { Date.parse(text) else panic("that's a date") }

pub fn run_to_tick(edit evening: Evening, tick: Int) {
  while evening.sky.tick < tick { evening.step() }
}

pub fn run_to(edit evening: Evening, second: Int) {
  run_to_tick(edit evening, second * ticks.per_second)
}

pub fn played_out(take evening: Evening) -> Evening {
  while not evening.is_over() { evening.step() }
  evening
}

pub fn with_order(take evening: Evening, id: Int, order: Order) -> Evening {
  evening.order(id, order)
  evening
}

pub fn route_through(evening: Evening, id: Int, corners: [Vector]) -> Route {
  var sketch = Sketch(evening.guests[id].flight.place.position)
  for corner in corners { sketch.extend_to(corner) }
  sketch.route()
}

// Waits for a guest to appear, and sends it straight to the meadow.
pub fn bring_in(edit evening: Evening, id: Int) {
  while evening.guests[id].status is :expected { evening.step() }
  evening.assign(id, route_through(evening, id, [field.meadow]))
}

pub fn brought_in(take evening: Evening, id: Int) -> Evening {
  bring_in(edit evening, id)
  evening
}

// A mount has just appeared on a bearing, and been sent straight to a spot.
pub fn flying_to(bearing: F64, target: Vector) -> Flight {
  var flight = arriving_from(bearing)
  var sketch = Sketch(flight.place.position)
  sketch.extend_to(target)
  flight.take_route(sketch.route())
  flight
}

pub fn east_by(distance: F64) -> Vector { field.meadow + Vector { x: distance } }

// A lone mount arrived from due east at second 0, and has had no path since.
pub fn lone(kind: Kind, second: Int, weather: Weather = calm) -> Evening {
  var evening = Evening([booking(kind, 0, 90.0)], weather, 1)
  run_to(edit evening, second)
  evening
}

// The first guest's.
pub fn height_of(evening: Evening) -> F64 { evening.guests[0].flight.place.height }

// Waits for a guest to appear, leads it straight to a spot, and stops as it gets there.
pub fn lead_to(edit evening: Evening, id: Int, spot: Vector) {
  while evening.guests[id].status is :expected { evening.step() }
  evening.assign(id, route_through(evening, id, [spot]))
  while evening.guests[id].has_route() { evening.step() }
}

// A lone mount in still air, over a spot. It's at its level if that's far enough from the east
// edge.
pub fn alone_at(kind: Kind, spot: Vector, level: Level = :middle) -> Evening {
  var evening = Evening([booking(kind, 0, 90.0)], calm, 1)
  evening.step()
  evening.order(0, :level(level))
  lead_to(edit evening, 0, spot)
  evening
}

// A horse has just appeared due east, three seconds behind a dragon that has no path.
pub fn horse_behind_dragon() -> Evening {
  var evening =
    Evening([booking(:dragon, 0, 90.0, name: "Ember"), booking(:horse, 3, 90.0)], calm, 2)
  run_to(edit evening, 3)
  evening
}
