import ./coach
import ./evening { Evening }
import ./helpers { booking, bring_in, lead_to, run_to }
import ./orders { Level, Pace }
import ./wind { Weather }

// In 8 knots a goose aborts unless it's within 34 degrees of the wind's line.
test "the keyboard's first offer and the coach's example land a mount from anywhere" (
  bearing: u8,
  distance: u8,
  wind_from: u8,
  level: Level,
  next_level: Level,
  pace: Pace,
) {
  weather = Weather { from: F64(wind_from) * 1.41, knots: 8.0 }
  var waiting = Evening([booking(:goose, 0, 90.0)], weather, 1)
  waiting.step()
  waiting.order(0, :level(level))

  // A path can't stop on the meadow, so the goose gets there by flying over it.
  lead_to(edit waiting, 0, meadow + toward(F64(bearing) * 1.41) * max(F64(distance), 63.0))
  if distance < 63 {
    bring_in(edit waiting, 0)
    for _ in 0..63 - distance { waiting.step() }
  }

  waiting.order(0, :level(next_level))
  waiting.order(0, :pace(pace))
  flight = waiting.guests[0].flight
  offer = offer_for(flight, waiting.sky.wind()).sketch_from(flight.place.position).route()
  example = coach.example_route(waiting) else panic("the goose has no approach yet")
  for route in [offer, example] {
    var evening = copy waiting
    evening.assign(0, route)
    run_to(edit evening, 45)
    expect evening.guests[0].is_housed()
  }
}
