import ./helpers { flying_to }
import ./route { Sketch }

test "after a route that doesn't land, a mount goes back to circling" {
  kind = each(Kind.goose, Kind.horse, Kind.dragon)
  var flight = flying_to(each(0.0, 135.0, 250.0), Vector { x: 560.0, y: 400.0 })
  for _ in 0..700 { flight.advance(kind) }
  expect flight.place.position.distance_to(field.meadow).is_near(ring_radius(kind), 8.0)
  expect flight.place.height == 100.0 and not flight.has_landed()
}

type Corners = List<(u8, u8)> where it.size <= 4

// A scribble from the edge of the map that ends on the meadow.
fn scribbled(bearing: u8, corners: Corners, end: (i8, i8)) -> Flight {
  var flight = arriving_from(F64(bearing) * 1.41)
  var sketch = Sketch(flight.place.position)
  for (x, y) in corners {
    sketch.extend_to(Vector { x: 225.0 + F64(x) * 2.0, y: 135.0 + F64(y) * 2.0 })
  }

  sketch.extend_to(field.meadow + Vector { x: F64(end.0), y: F64(end.1) } / 3.0)
  flight.take_route(sketch.route())
  flight
}

test "any approach is flown without a jump, and ends in a straight run from the meadow's edge" (
  kind: Kind,
  bearing: u8,
  corners: Corners,
  end: (i8, i8),
) {
  var flight = scribbled(bearing, corners, end)
  stride = kind.speed / 20.0
  length = flight.route.length_from(flight.place.position)
  var flown = 0.0, run_began_at: F64? = none
  expect flight.is_landing()
  while not flight.has_landed() {
    before = flight.place
    flight.advance(kind)
    flown += stride
    expect flown < length + stride + 0.001
    expect before.position.distance_to(flight.place.position) < stride + 0.001
    expect 0.0 <= before.height - flight.place.height < 1.0

    // The heading that the crosswind is measured against is the way that the mount really goes.
    way_in = field.meadow - flight.place.position
    if flight.is_touching_down() and way_in.length() > 0.01 {
      expect flight.heading.distance_to(way_in.with_length(1.0)) < 0.001
      run_began_at = run_began_at else way_in.length()
    }
  }

  expect flown > length - 0.001
  expect 62.0 - stride < (run_began_at else 0.0) < 62.001
}
