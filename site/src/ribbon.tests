import ./helpers { booking, bring_in, calm, run_to }

test "a ribbon runs from where its own guest appeared down to the meadow" {
  var evening = Evening([booking(:goose, 1, 90.0), booking(:horse, 1, 270.0)], calm, 2)
  bring_in(edit evening, 1)
  run_to(edit evening, 20)
  ribs = ribs_along(path_flown(evening, 1), :horse)
  expect ribs[0].middle.distance_to(Vector { x: 79.24, y: 401.0 }) < 0.01
  expect ribs[0].ground.distance_to(Vector { x: 79.24, y: 476.0 }) < 0.01
  expect ribs.last()?.middle == Vector { x: 480.0, y: 476.0 }
}

test "a guest who was turned away as it appeared has a ribbon of one point" {
  var evening = Evening([booking(:goose, 0, 90.0)], calm, 0)
  evening.step()
  expect ribs_along(path_flown(evening, 0), :goose).size == 1
}
