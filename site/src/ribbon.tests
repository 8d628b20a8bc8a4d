import ./field
import ./helpers { booking, bring_in, calm, lead_to, run_to }

test "a ribbon runs from where its own guest appeared down to the meadow" {
  var evening = Evening([booking(:goose, 1, 90.0), booking(:horse, 1, 270.0)], calm, 2)
  bring_in(edit evening, 1)
  run_to(edit evening, 20)
  ribs = ribs_along(path_flown(evening, 1), :horse)
  expect ribs[0].middle.distance_to(Vector { x: 79.24, y: 401.0 }) < 0.01
  expect ribs[0].ground.distance_to(Vector { x: 79.24, y: 476.0 }) < 0.01
  expect ribs.last()?.middle == Vector { x: 480.0, y: 476.0 }
}

// The paper shows 0.86 of each unit across, and 0.75 of each unit of height.
test "a goose's ribbon is level until 210 to go, and then on one slope" {
  var evening = Evening([booking(:goose, 1, 90.0)], calm, 1)
  bring_in(edit evening, 0)
  run_to(edit evening, 20)
  for rib in ribs_along(path_flown(evening, 0), :goose) {
    to_go = (rib.ground.x - 480.0) / 0.86
    expect ((rib.ground.y - rib.middle.y) / 0.75).is_near(100.0 * min(to_go / 210.0, 1.0), 1.5)
  }
}

test "a guest who was turned away as it appeared has a ribbon of one point" {
  var evening = Evening([booking(:goose, 0, 90.0)], calm, 0)
  evening.step()
  expect ribs_along(path_flown(evening, 0), :goose).size == 1
}

// A Swift mount that's led into an edge of the map swings out past it before it can turn back.
test "a High ribbon is drawn at its true height, and stays inside the picture's frame" {
  kind = each(Kind.horse, Kind.dragon)
  var evening = Evening([booking(kind, 0, 45.0)], calm, 1)
  evening.step()
  evening.order(0, :level(:high))
  lead_to(edit evening, 0, Vector { x: 480.0, y: 200.0 })
  evening.order(0, :pace(:swift))
  lead_to(edit evening, 0, field.edge_at(0.0))
  run_to(edit evening, 30)
  ribs = ribs_along(path_flown(evening, 0), kind)
  expect ribs.all(rib => rib.middle.y - rib.half.length() > 24.0)
  expect ribs[24..].all(rib => (rib.ground.y - rib.middle.y).is_near(140.0 * 0.75, 0.001))
}
