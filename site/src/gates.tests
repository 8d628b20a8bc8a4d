import ./evening { Evening }
import ./helpers { booking, route_through, run_to }
import ./reviews { complaints_of }
import ./wind { Weather }

// This veers by 1.5 degrees a second, and gusts from 11 to 19 knots.
const turning_gale = Weather { from: 200.0, veer: 90.0, knots: 15.0, gust: 4.0 }

test "each gate foretells just what happens to a mount that crosses there, in a turning gale" {
  kind = each(Kind.goose, Kind.horse, Kind.dragon)
  second = each(1, 7, 13, 19)
  var waiting = Evening([booking(kind, second, 100.0)], turning_gale, 1)
  run_to(edit waiting, second)
  start = waiting.guests[0].flight.place.position
  var seen = Set<Gate>()
  for degrees in 0..360 by 3 {
    route = route_through(waiting, 0, [meadow + toward(F64(degrees)) * 150.0, meadow])
    crossing = (route.points[route.points.size - 2] - meadow).bearing()
    gate = Gates(waiting.sky, kind, start, route).at(crossing)
    seen.add(gate)

    var evening = copy waiting
    evening.assign(0, route)
    while evening.guests[0].is_landing() { evening.step() }
    guest = evening.guests[0]
    outcome: Gate = if not guest.is_housed() {
      :shut
    } else if complaints_of(guest).has(:sideways) {
      :rough
    } else {
      :smooth
    }

    expect (degrees, gate) == (degrees, outcome)
  }

  expect seen.has(:smooth) and seen.has(:rough)
  expect kind == :dragon or seen.has(:shut)
}

// The horse is 480 units off, so it's over the meadow from second 8.7 to 10. By then the wind has
// veered from 200 degrees to about 214, and 12 knots shut the gates 38 degrees off it.
test "a mount with no route gets the gates of a flight straight in" {
  gates = Gates(
    Sky(Weather { ..turning_gale, knots: 12.0, gust: 0.0 }),
    :horse,
    meadow + toward(90.0) * 480.0,
    Route.empty(),
  )
  expect [170.0, 185.0, 214.0, 245.0, 258.0].map(bearing => gates.at(bearing))
    == [:shut, :rough, :smooth, :rough, :shut]
}
