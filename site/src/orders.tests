import ./evening { Evening }
import ./helpers { booking, bring_in, calm, height_of, lone, run_to }
import ./reviews { stars_from }
import ./route { Route }
import ./wind { Weather }

fn heights_at(edit evening: Evening, seconds: [Int]) -> List<Text> {
  seconds.map(second => {
    run_to(edit evening, second)
    height_of(evening).to_fixed(3)
  })
}

test "a horse climbs 24 a second to its level, sinks 12 a second, and stays there" {
  var evening = lone(:horse, 10)
  evening.order(0, :pace(Pace.all[each(0..3)]))
  evening.order(0, :level(:high))
  expect heights_at(edit evening, [10, 11, 12, 15]) == ["100.000", "124.000", "140.000", "140.000"]
  evening.order(0, :level(:low))
  expect heights_at(edit evening, [16, 21, 22, 29]) == ["128.000", "68.000", "60.000", "60.000"]
}

fn goose_after_dragon(level: Level) -> Evening {
  var evening = Evening([booking(:dragon, 0, 0.0), booking(:goose, 12, 90.0)], calm, 2)
  run_to(edit evening, 12)
  evening.order(1, :level(level))
  bring_in(edit evening, 1)
  run_to(edit evening, 26)
  evening
}

test "a goose can be sent over a dragon's wake, but not through it or under it" {
  wakes = Level.all.map(level => goose_after_dragon(level).guests[1].aborts.map(it => it.air.wake))
  expect wakes == [[20], [21], []]
  goose = goose_after_dragon(:high).guests[1]
  expect goose.roughest.wake == 0 and goose.settled_at == 499 and stars_from(goose) == 5
}

test "a wake is left at the height that was flown, and not at the level that was ordered" {
  var evening = lone(:dragon, 1)
  evening.order(0, :level(:high))
  run_to(edit evening, 3)
  expect evening.sky.marks.map(mark => mark.place.height.to_fixed(0))[3..]
    == ["100", "106", "112", "118", "124", "130", "136", "140", "140"]
}

test "orders last through a new path, a call off and an abort" {
  var evening = lone(:goose, 1, weather: Weather { from: 0.0, knots: 6.0 })
  evening.order(0, :level(:low))
  evening.order(0, :pace(:slow))
  bring_in(edit evening, 0)
  evening.assign(0, Route.empty())
  bring_in(edit evening, 0)
  run_to(edit evening, 22)
  expect evening.guests[0].aborts.size == 1 and height_of(evening) == 60.0
  expect evening.guests[0].flight.orders == Orders { level: :low, pace: :slow }
}

test "a goose that's drawn straight in is housed at 17, 13 or 10.6 seconds, by its pace" {
  (pace, tick): (Pace, Int) = each((:slow, 340), (:steady, 260), (:swift, 212))
  var evening = lone(:goose, 1)
  evening.order(0, :pace(pace))
  bring_in(edit evening, 0)
  run_to(edit evening, 20)
  expect evening.guests[0].settled_at == tick and stars_from(evening.guests[0]) == 5
}

test "a dragon circles at its pace, and leaves the same wake at each" {
  (pace, stride): (Pace, F64) = each((:slow, 1.575), (:steady, 2.1), (:swift, 2.625))
  var evening = lone(:dragon, 1)
  evening.order(0, :pace(pace))
  run_to(edit evening, 20)
  expect evening.sky.swirls().last()?.strength == 100
  before = evening.guests[0].flight.place.position
  evening.step()
  expect before.distance_to(evening.guests[0].flight.place.position).is_near(stride, 1e-9)
}
