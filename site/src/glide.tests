import ./evening { Evening }
import ./helpers {
  alone_at, booking, bring_in, brought_in, east_by, height_of, lone, run_to, with_order,
}
import ./kinds { Kind }
import ./orders { Level, Pace }
import ./reviews { stars_from }
import ./wind { Weather }

// It arrived from due east at second 0, and has just been drawn straight in at second 1.
fn on_approach(kind: Kind) -> Evening { brought_in(lone(kind, 1), 0) }

fn left_to_fly(evening: Evening) -> F64 {
  flight = evening.guests[0].flight
  flight.route.length_from(flight.place.position)
}

// Flies on to the tick that's nearest to having so far to go, and gives the height there.
fn height_with(edit evening: Evening, to_go: F64) -> F64 {
  guest = evening.guests[0]
  stride = guest.flight.speed(guest.booking.kind) / 20.0
  while left_to_fly(evening) > to_go + stride / 2.0 { evening.step() }
  height_of(evening)
}

test "a horse or a dragon glides down over the last 300" {
  var evening = on_approach(each(Kind.horse, Kind.dragon))
  expect height_with(edit evening, 302.0) == 100.0
  expect height_with(edit evening, 250.0).is_near(83.0, 1.5)
  expect height_with(edit evening, 150.0).is_near(50.0, 1.5)
}

// As for the others, its glide starts on the first tick that begins inside that, here at 208.6.
test "a goose holds its height until 210 to go, and is housed no later for it" {
  var evening = on_approach(:goose)
  expect [250.0, 210.0].map(to_go => height_with(edit evening, to_go)) == [100.0, 100.0]
  expect height_with(edit evening, 207.0) < 100.0
  expect height_with(edit evening, 105.0).is_near(50.0, 1.5)
  run_to(edit evening, 13)
  expect evening.guests[0].settled_at == 260 and stars_from(evening.guests[0]) == 5
}

test "a Low goose glides from 60" {
  var evening = on_approach(:goose)
  evening.order(0, :level(:low))
  expect height_with(edit evening, 250.0) == 60.0
  expect height_with(edit evening, 105.0).is_near(30.0, 1.5)
}

// Gives the height at each tick from there to the ground.
fn heights_to_ground(take evening: Evening) -> List<F64> {
  var heights = List<F64>()
  while not evening.is_over() {
    evening.step()
    heights.push(height_of(evening))
  }

  expect evening.guests[0].is_housed()
  heights
}

test "a goose heeds an order of level with 280 to go" {
  var evening = on_approach(:goose)
  expect height_with(edit evening, 280.0) == 100.0
  evening.order(0, :level(:low))
  expect height_with(edit evening, 210.0).is_near(77.0, 1.5)
  expect height_with(edit evening, 105.0).is_near(38.0, 1.5)
}

test "a goose ignores an order of level with 180 to go" {
  var evening = on_approach(:goose)
  _ = height_with(edit evening, 180.0)
  expect heights_to_ground(with_order(evening, 0, :level(each(Level.low, Level.high))))
    == heights_to_ground(evening)
}

test "a Low goose that's drawn in from 150 out glides at once" {
  var evening = alone_at(:goose, east_by(150.0), level: :low)
  expect height_of(evening) == 60.0
  bring_in(edit evening, 0)
  expect height_with(edit evening, 148.0) < 60.0
  expect height_with(edit evening, 75.0).is_near(30.0, 1.5)
  run_to(edit evening, 20)
  expect evening.guests[0].is_housed()
}

test "a High goose starts its glide with 280 to go, and no order takes it off that slope" {
  var evening = with_order(on_approach(:goose), 0, :level(:high))
  expect height_with(edit evening, 282.0) == 140.0
  expect height_with(edit evening, 278.0) < 140.0
  evening.order(0, :level(Level.all[each(0..3)]))
  evening.order(0, :pace(Pace.all[each(0..3)]))
  while not evening.is_over() {
    evening.step()
    expect height_of(evening).is_near(left_to_fly(evening) / 2.0, 1e-9)
  }

  expect evening.guests[0].is_housed()
}

// It climbs 2 for each 3 that it flies, so it's at 114 with 229 to go.
test "a goose that's ordered High with 250 to go climbs only while it can still glide down" {
  var evening = on_approach(:goose)
  _ = height_with(edit evening, 250.0)
  evening.order(0, :level(:high))
  expect (heights_to_ground(evening).max() else 0.0).is_near(114.0, 1.0)
  expect height_with(edit evening, 210.0).is_near(105.0, 0.5)
}

test "a goose drops in over the wake of a dragon that it follows" {
  (second, wake, tick, stars): (Size, Int, Int, Int) = each((15, 0, 559, 5), (13, 12, 519, 4))
  westerly = Weather { from: 270.0, knots: 10.0 }
  var evening = Evening([booking(:dragon, 0, 90.0), booking(:goose, second, 90.0)], westerly, 2)
  for id, arrival in [0, second] {
    run_to(edit evening, arrival + 1)
    bring_in(edit evening, id)
  }

  run_to(edit evening, 30)
  goose = evening.guests[1]
  expect goose.is_housed() and goose.aborts.is_empty()
  expect (goose.roughest.wake, goose.settled_at, stars_from(goose)) == (wake, tick, stars)
}
