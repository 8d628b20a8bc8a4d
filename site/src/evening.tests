import ./field
import ./helpers { booking, bring_in, calm, route_through, run_to }
import ./vector { Vector }

// Brings everyone straight in as they appear, and plays for 40 seconds.
fn straight_in(bookings: [Booking], weather: Weather = calm, stalls: Size = 9) -> Evening {
  var evening = Evening(bookings, weather, stalls)
  for id in 0..bookings.size { bring_in(edit evening, id) }
  run_to(edit evening, 40)
  evening
}

test "guests get stalls in the order that they land" {
  evening = straight_in([booking(:goose, 1, 270.0), booking(:goose, 2, 0.0)])
  expect evening.guests.map(guest => guest.status) == [:housed(1), :housed(0)]
  expect evening.is_over()
}

test "a crosswind of 6 knots turns a goose away at the meadow's edge, but not a horse" {
  northerly = Weather { from: 0.0, knots: 6.0 }
  expect straight_in([booking(:horse, 1, 270.0)], weather: northerly).guests[0].is_housed()

  goose = straight_in([booking(:goose, 1, 270.0)], weather: northerly).guests[0]
  [abort] = goose.aborts else panic("it aborts once")
  expect abort.hazard == :crosswind and abort.air.crosswind == 6
  expect 60.0 < abort.place.position.distance_to(field.meadow) < 75.0
  expect goose.is_flying() and goose.flight.place.height == 100.0
}

test "a goose aborts close behind a dragon, and lands after a long gap" {
  close = straight_in([booking(:dragon, 1, 270.0), booking(:goose, 6, 270.0)]).guests[1]
  [abort] = close.aborts else panic("it aborts once")
  expect abort.hazard == :wake and abort.air.stirred_by == 0 and not close.is_housed()

  late = straight_in([booking(:dragon, 1, 270.0), booking(:goose, 19, 270.0)]).guests[1]
  expect late.is_housed() and late.aborts.is_empty()
}

test "a dragon doesn't mind a goose" {
  evening = straight_in([booking(:goose, 1, 270.0), booking(:dragon, 4, 270.0)])
  expect evening.stalls_taken == 2 and evening.guests[1].roughest.stirred_by == 0
}

test "a dragon that catches up with a goose upsets it" {
  evening = straight_in([booking(:goose, 1, 270.0), booking(:dragon, 3, 270.0)])
  expect evening.guests.map(guest => guest.aborts.size) == [1, 0]
}

test "a crosswind carries a wake off the approach" {
  pair = [booking(:dragon, 1, 270.0), booking(:horse, 14, 270.0)]
  expect not straight_in(pair).guests[1].is_housed()
  expect straight_in(pair, weather: Weather { from: 0.0, knots: 7.0 }).guests[1].is_housed()
}

test "a route that's drawn and then replaced leaves no wake along it" {
  var evening = Evening([booking(:dragon, 1, 270.0)], calm, 1)
  bring_in(edit evening, 0)
  evening.assign(0, route_through(evening, 0, [Vector { x: 14.0, y: 14.0 }]))
  run_to(edit evening, 6)
  expect evening.sky.swirls().size == 21
  expect evening.sky.swirls().all(swirl => swirl.place.position.x < 15.0)
}

test "a dragon that has aborted goes on leaving a wake" {
  gale = Weather { from: 0.0, knots: 13.0 }
  var evening = Evening([booking(:dragon, 1, 270.0)], gale, 1)
  bring_in(edit evening, 0)
  run_to(edit evening, 15)
  dragon = evening.guests[0]
  expect dragon.aborts.size == 1
  newest = evening.sky.swirls().last() else panic("it has left a wake")
  expect newest.place == dragon.flight.place and newest.strength == 100
}

test "of two who land together for the last stall, one is diverted, and so is a later guest" {
  evening = straight_in(
    [booking(:goose, 1, 90.0), booking(:goose, 1, 270.0), booking(:horse, 30, 0.0)],
    stalls: 1,
  )

  expect evening.guests[0].settled_at == evening.guests[1].settled_at
  expect evening.guests.map(guest => guest.status)
    == [:housed(0), :diverted(:no_room), :diverted(:no_room)]
}

test "only a flying guest can be sent on" {
  var evening = straight_in([booking(:goose, 1, 90.0)])
  evening.send_on(0)
  expect evening.guests[0].status == :housed(0)

  evening = Evening([booking(:goose, 1, 90.0)], calm, 1)
  evening.send_on(0)
  expect evening.guests[0].status == :expected
  run_to(edit evening, 2)
  evening.send_on(0)
  expect evening.guests[0].status == :diverted(:sent_on)
}
