fn sketch_through(corners: [(F64, F64)]) -> Sketch {
  var sketch = Sketch(Vector { x: corners[0].0, y: corners[0].1 })
  for (x, y) in corners[1..] { sketch.extend_to(Vector { x, y }) }
  sketch
}

test "a line that ends anywhere on the meadow runs from its edge to its middle" {
  route = sketch_through([(100.0, 390.0), (430.0, 390.0), (470.0, 440.0)]).route()
  expect route.lands and route.points.last() == field.meadow
  expect route.points[route.points.size - 2].distance_to(Vector { x: 412.0, y: 390.0 }) < 6.0
}

test "a line that passes over the meadow doesn't land" {
  route = sketch_through([(100.0, 390.0), (700.0, 390.0)]).route()
  expect not route.lands and route.points.last() == Vector { x: 700.0, y: 390.0 }
  expect route.length_from(Vector { x: 100.0, y: 390.0 }).is_near(600.0, 0.01)
}

test "a line that crosses the meadow and comes back lands from the far side" {
  route = sketch_through([(100.0, 390.0), (700.0, 390.0), (480.0, 390.0)]).route()
  expect route.lands and route.points[route.points.size - 2].x > 542.0
}

test "a line that never leaves the meadow isn't an approach" {
  expect not sketch_through([(450.0, 390.0), (490.0, 390.0)]).route().lands
}

test "a nudge isn't a line" {
  expect sketch_through([(100.0, 100.0), (105.0, 105.0)]).is_blank()
  expect not sketch_through([(100.0, 100.0), (115.0, 100.0)]).is_blank()
}

test "any scribble stays on the map, and has an end" (corners: List<(i16, i16)>) {
  route = sketch_through([(100.0, 100.0)] + corners.map(((x, y)) => (F64(x), F64(y)))).route()
  expect route.points.size <= most_points + 1
  expect route.points.all(point => 0.0 < point.x < field.width and 0.0 < point.y < field.height)
}
