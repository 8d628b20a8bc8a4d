import ./evening { Evening }
import ./helpers { booking, bring_in, calm, run_to }
import ./kinds { Kind }

// It arrived from due east at second 0, and has just been drawn straight in at second 1.
fn drawn_in(kind: Kind) -> Evening {
  var evening = Evening([booking(kind, 0, 90.0)], calm, 1)
  run_to(edit evening, 1)
  bring_in(edit evening, 0)
  evening
}

fn height_of(evening: Evening) -> F64 { evening.guests[0].flight.place.height }

fn left_to_fly(evening: Evening) -> F64 {
  flight = evening.guests[0].flight
  flight.route.length_from(flight.place.position)
}

// Flies on to the tick that's nearest to having so far to go, and gives the height there.
fn height_with(edit evening: Evening, to_go: F64) -> F64 {
  guest = evening.guests[0]
  stride = guest.flight.speed(guest.booking.kind) / 20.0
  while left_to_fly(evening) > to_go + stride / 2.0 { evening.step() }
  height_of(evening)
}

test "a horse or a dragon glides down over the last 300" {
  var evening = drawn_in(each(Kind.horse, Kind.dragon))
  expect height_with(edit evening, 302.0) == 100.0
  expect height_with(edit evening, 250.0).is_near(83.0, 1.5)
  expect height_with(edit evening, 150.0).is_near(50.0, 1.5)
}
