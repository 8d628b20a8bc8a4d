import ./field
import ./helpers {
  alone_at, booking, bring_in, calm, east_by, horse_behind_dragon, lead_to, route_through, run_to,
  run_to_tick,
}
import ./kinds { Kind }
import ./orders { Level, Pace }
import ./reviews { complaints_of }
import ./vector { Vector }
import ./verdicts { verdict_on }
import ./wind { Weather }

test "a goose's outlook turns bad when a dragon is sent in ahead of it" {
  var evening = Evening([booking(:goose, 1, 270.0), booking(:dragon, 1, 0.0)], calm, 2)
  bring_in(edit evening, 0)
  expect forecast(evening).map(outlook => (outlook.id, outlook.ending)) == [(0, :lands)]

  bring_in(edit evening, 1)
  [dragon, goose] = forecast(evening) else panic("both have routes")
  expect dragon.id == 1 and dragon.ending == :lands
  expect goose.ending is :aborts(abort) and abort.air.stirred_by == 1
}

test "a route that stops short ends in circling, and one that's too long in a diversion" {
  var evening = Evening([booking(:goose, 1, 270.0)], calm, 1)
  run_to(edit evening, 1)
  expect forecast(evening).is_empty()

  corner = Vector { x: 900.0, y: 50.0 }
  evening.assign(0, route_through(evening, 0, [corner]))
  expect forecast(evening)[0].ending == :circles
  evening.assign(0, route_through(evening, 0, [corner, Vector { y: 50.0 }, field.meadow]))
  expect forecast(evening)[0].ending == :diverts(:tired)
}

fn verdicts_in(evening: Evening) -> List<Text> {
  forecast(evening).map(outlook => verdict_on(outlook, evening).join(". "))
}

test "a horse at 100 is told that it's too high from under 200 out" {
  (distance, verdict) = each(
    (70.0, "Too high to land: draw a longer way in"),
    (199.0, "Too high to land: draw a longer way in"),
    (201.0, "Lands in 5 s ★★★★★"),
  )
  var evening = alone_at(:horse, east_by(distance))
  bring_in(edit evening, 0)
  expect verdicts_in(evening) == [verdict]
}

test "a mount that's too high is still told that it will tire" {
  var evening = Evening([booking(:horse, 0, 90.0)], calm, 1)
  run_to(edit evening, 46)
  lead_to(edit evening, 0, evening.guests[0].flight.place.position.blend(field.meadow, 0.5))
  bring_in(edit evening, 0)
  expect verdicts_in(evening) == ["Too high to land: draw a longer way in. Will tire on the way"]
}

test "a path that stops short is warned of a wake, until that has cost its star" {
  var evening = horse_behind_dragon()
  evening.assign(1, route_through(evening, 1, [east_by(210.0)]))
  expect verdicts_in(evening) == ["Path doesn't end on the meadow. Ember's wake will cost a star"]
  evening.step()
  expect verdicts_in(evening) == ["Path doesn't end on the meadow"]
}

// The dragon is over the meadow at second 9, and the horse is 70 short of it just after 11.
test "a path that's too high is warned of a wake too" {
  var evening =
    Evening([booking(:dragon, 0, 0.0, name: "Ember"), booking(:horse, 3, 90.0)], calm, 2)
  evening.step()
  evening.assign(0, route_through(evening, 0, [field.edge_at(180.0)]))
  lead_to(edit evening, 1, east_by(70.0))
  bring_in(edit evening, 1)
  expect verdicts_in(evening)[0]
    == "Too high to land: draw a longer way in. Ember's wake will cost a star"
}

// The dragon passes at a height of 100, and by second 13 its wake has sunk to about 60.
test "the side view shows a sunken wake below a mount that passes over it" {
  var evening = Evening([booking(:dragon, 1, 270.0), booking(:goose, 13, 270.0)], calm, 2)
  bring_in(edit evening, 0)
  bring_in(edit evening, 1)
  column = forecast(evening, in_focus: 1)[0].track
      .first_where(sample => not sample.layers.is_empty())
    else panic("the goose is in focus")
  roughest = column.layers.max() else panic("there are layers")
  expect column.layers.find(roughest) == 5 and column.layers[0] == 0
  expect column.layers[8] == column.wake and column.wake < 15 < roughest
}

// Seven seconds behind the first dragon, its wake has sunk from 140 to about 115.
test "the side view shows a High wake above a mount that passes under it" {
  var evening = Evening([booking(:dragon, 1, 270.0), booking(:dragon, 8, 270.0)], calm, 2)
  bring_in(edit evening, 0)
  evening.order(0, :level(:high))
  bring_in(edit evening, 1)
  evening.order(1, :level(:low))
  outlook = forecast(evening, in_focus: 1).first_where(it => it.id == 1) else panic("it has a path")
  column = outlook.track.first_where(sample => sample.tick == 232) else panic("it flies that far")
  roughest = column.layers.max() else panic("there are layers")
  expect column.layers.find(roughest) == 9 and column.layers[12] > 0 and column.wake == 0
}

type Second = Int where 0 <= it <= 9
type Plan { kind: Kind, due: Second, bearing: u8, x: u8, y: u8, level: Level, pace: Pace }

test "every forecast comes true" (first: Plan, second: Plan, third: Plan, wind: u8) {
  plans = [first, second, third]
  weather = Weather { from: F64(wind) * 7.0, veer: 40.0, knots: F64(wind % 16), gust: 2.0 }
  var evening =
    Evening(plans.map(it => booking(it.kind, it.due, F64(it.bearing) * 1.4)), weather, 2)
  run_to(edit evening, 10)
  for id, plan in plans {
    corner = Vector { x: 220.0 + F64(plan.x) * 2.0, y: 130.0 + F64(plan.y) * 2.0 }
    evening.assign(id, route_through(evening, id, [corner, field.meadow]))
    evening.order(id, :level(plan.level))
    evening.order(id, :pace(plan.pace))
  }

  outlooks = forecast(evening)
  expect outlooks.size == 3
  for outlook in outlooks {
    run_to_tick(edit evening, outlook.ends_at)
    guest = evening.guests[outlook.id]
    expect (outlook.ending == :lands) == guest.is_housed()
    expect (outlook.ending is :aborts(_)) == (guest.aborts.size == 1)
    expect outlook.track.last()?.place == guest.flight.place
  }
}

type Change { kind: Kind, bearing: u8, x: i8, y: i8, levels: (Level, Level), pace: Pace }

// Everyone is led toward the meadow, and then given a path that may be too high or stop short.
test "every forecast of a late change of path comes true, and so do its warnings" (
  first: Change,
  second: Change,
  third: Change,
  late: Second,
) {
  changes = [first, second, third]
  var evening = Evening(changes.map(it => booking(it.kind, 0, F64(it.bearing) * 1.4)), calm, 3)
  evening.step()
  for id in 0..3 {
    evening.assign(id, route_through(evening, id, [east_by(70.0)]))
    evening.order(id, :level(changes[id].levels.0))
  }

  run_to(edit evening, 4 + late)
  for id, change in changes {
    end = field.meadow + Vector { x: F64(change.x), y: F64(change.y) }
    evening.assign(id, route_through(evening, id, [end]))
    evening.order(id, :level(change.levels.1))
    evening.order(id, :pace(change.pace))
  }

  before = copy evening
  for outlook in forecast(before) {
    run_to_tick(edit evening, outlook.ends_at)
    guest = evening.guests[outlook.id]
    expect guest == outlook.guest

    verdict = verdict_on(outlook, before).join(". ")
    circles = guest.is_flying() and guest.aborts.is_empty() and not guest.has_route()
    lost_star =
      complaints_of(guest).has(:bumpy) and not complaints_of(before.guests[outlook.id]).has(:bumpy)
    expect verdict.starts_with("Lands") == guest.is_housed()
    expect (verdict.starts_with("Too high") or verdict.starts_with("Path doesn't")) == circles
    expect verdict.ends_with("wake will cost a star") == (circles and lost_star)
  }
}
