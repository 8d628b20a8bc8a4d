import ./evening { Evening }
import ./field
import ./guest { Booking }
import ./kinds { Kind }
import ./orders { Level }
import ./route { Route, Sketch }
import ./ticks
import ./vector { Vector }
import ./wind { Weather }

pub const calm = Weather { from: 0.0, knots: 0.0 }

pub fn booking(kind: Kind, second: Size, bearing: F64, name: Str = "Guest") -> Booking {
  Booking { name, kind, due: second * ticks.per_second, bearing }
}

pub fn run_to(edit evening: Evening, second: Int) {
  while evening.sky.tick < second * ticks.per_second { evening.step() }
}

pub fn route_through(evening: Evening, id: Int, corners: [Vector]) -> Route {
  var sketch = Sketch(evening.guests[id].flight.place.position)
  for corner in corners { sketch.extend_to(corner) }
  sketch.route()
}

// Waits for a guest to appear, and sends it straight to the meadow.
pub fn bring_in(edit evening: Evening, id: Int) {
  while evening.guests[id].status is :expected { evening.step() }
  evening.assign(id, route_through(evening, id, [field.meadow]))
}

pub fn east_by(distance: F64) -> Vector { field.meadow + Vector { x: distance } }

// Waits for a guest to appear, leads it straight to a spot, and stops as it gets there.
pub fn lead_to(edit evening: Evening, id: Int, spot: Vector) {
  while evening.guests[id].status is :expected { evening.step() }
  evening.assign(id, route_through(evening, id, [spot]))
  while evening.guests[id].has_route() { evening.step() }
}

// A lone mount in still air, over a spot. It's at its level if that's far enough from the east
// edge.
pub fn alone_at(kind: Kind, spot: Vector, level: Level = :middle) -> Evening {
  var evening = Evening([booking(kind, 0, 90.0)], calm, 1)
  evening.step()
  evening.order(0, :level(level))
  lead_to(edit evening, 0, spot)
  evening
}

// A horse has just appeared due east, three seconds behind a dragon that has no path.
pub fn horse_behind_dragon() -> Evening {
  var evening =
    Evening([booking(:dragon, 0, 90.0, name: "Ember"), booking(:horse, 3, 90.0)], calm, 2)
  run_to(edit evening, 3)
  evening
}
