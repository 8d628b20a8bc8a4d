import ./route { Sketch }

fn flying_to(bearing: F64, target: Vector) -> Flight {
  flight = arriving_from(bearing)
  var sketch = Sketch(flight.place.position)
  sketch.extend_to(target)
  Flight { ..flight, route: sketch.route() }
}

test "a horse flies 466 units in 9.75 seconds, and glides down over the last 300" {
  var flight = flying_to(270.0, field.meadow)
  for _ in 0..69 { flight.advance(:horse) }
  expect flight.place.height == 100.0
  for _ in 69..132 { flight.advance(:horse) }
  expect flight.place.height.is_near(50.0, 1.0) and not flight.is_touching_down()
  for _ in 132..194 { flight.advance(:horse) }
  expect flight.is_touching_down() and not flight.has_landed() and flight.place.height < 1.0
  flight.advance(:horse)
  expect flight.has_landed() and flight.place == Place { position: field.meadow, height: 0.0 }
  expect flight.heading.bearing().is_near(90.0, 0.01)
}

test "after a route that doesn't land, a mount goes back to circling" {
  kind = each(Kind.goose, Kind.horse, Kind.dragon)
  var flight = flying_to(each(0.0, 135.0, 250.0), Vector { x: 560.0, y: 400.0 })
  for _ in 0..700 { flight.advance(kind) }
  expect flight.place.position.distance_to(field.meadow).is_near(ring_radius(kind), 8.0)
  expect flight.place.height == 100.0 and not flight.has_landed()
}
