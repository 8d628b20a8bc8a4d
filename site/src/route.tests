fn sketch_through(corners: [(F64, F64)]) -> Sketch {
  var sketch = Sketch(Vector { x: corners[0].0, y: corners[0].1 })
  for (x, y) in corners[1..] { sketch.extend_to(Vector { x, y }) }
  sketch
}

test "a line that ends anywhere on the meadow runs from its edge to its middle" {
  route = sketch_through([(100.0, 390.0), (430.0, 390.0), (470.0, 440.0)]).route()
  expect route.lands() and route.points.last() == field.meadow
  expect route.points[route.points.size - 2].distance_to(Vector { x: 418.0, y: 390.0 }) < 0.001
}

test "a line that passes over the meadow doesn't land" {
  route = sketch_through([(100.0, 390.0), (700.0, 390.0)]).route()
  expect not route.lands() and route.points.last() == Vector { x: 700.0, y: 390.0 }
  expect route.length_from(Vector { x: 100.0, y: 390.0 }).is_near(600.0, 0.01)
}

test "a line that crosses the meadow and comes back lands from the far side" {
  route = sketch_through([(100.0, 390.0), (700.0, 390.0), (480.0, 390.0)]).route()
  expect route.lands() and route.points[route.points.size - 2].x.is_near(542.0, 0.001)
}

test "a line that never leaves the meadow is one straight run to its middle, however long it is" {
  wandering = List.filled(each(1, 60), [(490.0, 440.0), (490.0, 340.0)]).flat_map(it => it)
  route = sketch_through([(450.0, 390.0)] + wandering).route()
  expect route.lands() and route.points == [field.meadow]
}

test "a nudge isn't a line" {
  expect sketch_through([(100.0, 100.0), (105.0, 105.0)]).is_blank()
  expect not sketch_through([(100.0, 100.0), (115.0, 100.0)]).is_blank()
}

test "any scribble stays on the map, and has an end" (corners: List<(i16, i16)>) {
  route = sketch_through([(100.0, 100.0)] + corners.map(((x, y)) => (F64(x), F64(y)))).route()
  expect route.points.size <= most_points + 1
  expect route.points.all(point => 0.0 < point.x < field.width and 0.0 < point.y < field.height)
}

// The pointer goes to and fro until the line is nearly used up, and then crosses the meadow.
test "a line that runs out of points lands just when it stops on the meadow" {
  to_and_fro = List.filled_by(13, i => (400.0, if i % 2 == 0 { 390.0 } else { 20.0 }))
  last_corners =
    each([(470.0, 390.0), (700.0, 390.0)], [(700.0, 390.0)], [(700.0, 390.0), (480.0, 390.0)])
  var stops_on_meadow = 0
  for start in 14..786 by 4 {
    route = sketch_through([(400.0, F64(start))] + to_and_fro + last_corners).route()
    end = route.points[route.points.size - 1]
    expect route.lands() == (end.distance_to(field.meadow) <= 62.0)
    if route.lands() {
      stops_on_meadow += 1
      expect route.points[route.points.size - 2].distance_to(field.meadow).is_near(62.0, 0.001)
    }
  }

  expect stops_on_meadow > 10
}

// These are on the meadow or near it, so that lines cross its edge often and at every slant.
type Corners = List<(i8, i8)> where 1 <= it.size <= 5

// Where a pointer last came onto the meadow, found by creeping along its way.
fn last_crossing(corners: [Vector]) -> Vector? {
  var crossing: Vector? = none, was_outside = false
  for i in 1..corners.size {
    for step in 0..=4000 {
      spot = corners[i - 1].blend(corners[i], F64(step) / 4000.0)
      is_outside = (spot.x - 480.0).hypot(spot.y - 390.0) > 62.0
      if was_outside and not is_outside { crossing = spot }
      was_outside = is_outside
    }
  }

  if was_outside { none } else { crossing }
}

test "any line that ends on the meadow makes its last run from where the pointer crossed the edge" (
  corners: Corners,
  end: (i8, i8),
) {
  points = corners.map(((x, y)) => (480.1 + F64(x), 390.1 + F64(y)))
    + [(480.1 + F64(end.0) / 2.0, 390.1 + F64(end.1) / 2.0)]
  route = sketch_through(points).route()
  crossing = last_crossing(points.map(((x, y)) => Vector { x, y }))
  last = points[points.size - 1]
  expect route.lands() == ((last.0 - 480.0).hypot(last.1 - 390.0) <= 62.0)
  expect (route.points == [field.meadow]) == (route.lands() and crossing is none)
  if crossing is some(spot) {
    expect route.points.size >= 2 and route.points[route.points.size - 2].distance_to(spot) < 0.1
  }
}
