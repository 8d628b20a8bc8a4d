import ./field
import ./helpers {
  booking, bring_in, calm, east_by, horse_behind_dragon, lead_to, route_through, run_to,
}
import ./kinds { Kind }
import ./moves { Move, make_move }
import ./reviews { complaints_of, review_by, stars_from }
import ./vector { Vector }

// Brings everyone straight in as they appear, and plays for 40 seconds.
fn straight_in(bookings: [Booking], weather: Weather = calm, stalls: Size = 9) -> Evening {
  var evening = Evening(bookings, weather, stalls)
  for id in 0..bookings.size { bring_in(edit evening, id) }
  run_to(edit evening, 40)
  evening
}

test "guests get stalls in the order that they land" {
  evening = straight_in([booking(:goose, 1, 270.0), booking(:goose, 2, 0.0)])
  expect evening.guests.map(guest => guest.status) == [:housed(1), :housed(0)]
  expect evening.is_over()
}

test "a crosswind of 6 knots turns a goose away at the meadow's edge, but not a horse" {
  northerly = Weather { from: 0.0, knots: 6.0 }
  expect straight_in([booking(:horse, 1, 270.0)], weather: northerly).guests[0].is_housed()

  goose = straight_in([booking(:goose, 1, 270.0)], weather: northerly).guests[0]
  [abort] = goose.aborts else panic("it aborts once")
  expect abort.hazard == :crosswind and abort.air.crosswind == 6
  expect 60.0 < abort.place.position.distance_to(field.meadow) < 75.0
  expect goose.is_flying() and goose.flight.place.height == 100.0
}

test "a goose aborts close behind a dragon, and lands after a long gap" {
  close = straight_in([booking(:dragon, 1, 270.0), booking(:goose, 6, 270.0)]).guests[1]
  [abort] = close.aborts else panic("it aborts once")
  expect abort.hazard == :wake and abort.air.stirred_by == 0 and not close.is_housed()

  late = straight_in([booking(:dragon, 1, 270.0), booking(:goose, 19, 270.0)]).guests[1]
  expect late.is_housed() and late.aborts.is_empty()
}

test "a goose that aborts the moment that it meets a wake complains of the wake too" {
  var evening = Evening([booking(:dragon, 1, 270.0), booking(:goose, 3, 270.0)], calm, 2)
  bring_in(edit evening, 0)
  bring_in(edit evening, 1)
  evening.step()
  goose = evening.guests[1]
  expect goose.aborts.size == 1 and goose.air.wake > 60
  expect complaints_of(goose) == [:went_round, :bumpy]
}

test "a dragon doesn't mind a goose" {
  evening = straight_in([booking(:goose, 1, 270.0), booking(:dragon, 4, 270.0)])
  expect evening.stalls_taken == 2 and evening.guests[1].roughest.stirred_by == 0
}

test "a dragon that catches up with a goose upsets it" {
  evening = straight_in([booking(:goose, 1, 270.0), booking(:dragon, 3, 270.0)])
  expect evening.guests.map(guest => guest.aborts.size) == [1, 0]
}

test "a crosswind carries a wake off the approach" {
  pair = [booking(:dragon, 1, 270.0), booking(:horse, 14, 270.0)]
  expect not straight_in(pair).guests[1].is_housed()
  expect straight_in(pair, weather: Weather { from: 0.0, knots: 7.0 }).guests[1].is_housed()
}

test "a route that's drawn and then replaced leaves no wake along it" {
  var evening = Evening([booking(:dragon, 1, 270.0)], calm, 1)
  bring_in(edit evening, 0)
  evening.assign(0, route_through(evening, 0, [Vector { x: 14.0, y: 14.0 }]))
  run_to(edit evening, 6)
  expect evening.sky.swirls().size == 21
  expect evening.sky.swirls().all(swirl => swirl.place.position.x < 15.0)
}

test "a dragon that has aborted goes on leaving a wake" {
  gale = Weather { from: 0.0, knots: 13.0 }
  var evening = Evening([booking(:dragon, 1, 270.0)], gale, 1)
  bring_in(edit evening, 0)
  run_to(edit evening, 15)
  dragon = evening.guests[0]
  expect dragon.aborts.size == 1
  newest = evening.sky.swirls().last() else panic("it has left a wake")
  expect newest.place == dragon.flight.place and newest.strength == 100
}

test "a goose that's left to circle is diverted after 45 seconds" {
  var evening = Evening([booking(:goose, 1, 0.0)], calm, 1)
  run_to(edit evening, 45)
  expect not evening.is_over()
  run_to(edit evening, 46)
  expect evening.guests[0].status == :diverted(:tired) and evening.is_over()
}

test "of two who land together for the last stall, one is diverted, and so is a later guest" {
  evening = straight_in(
    [booking(:goose, 1, 90.0), booking(:goose, 1, 270.0), booking(:horse, 30, 0.0)],
    stalls: 1,
  )

  expect evening.guests[0].settled_at == evening.guests[1].settled_at
  expect evening.guests.map(guest => guest.status)
    == [:housed(0), :diverted(:no_room), :diverted(:no_room)]
}

test "only a flying guest can be sent on" {
  var evening = straight_in([booking(:goose, 1, 90.0)])
  evening.send_on(0)
  expect evening.guests[0].status == :housed(0)

  evening = Evening([booking(:goose, 1, 90.0)], calm, 1)
  evening.send_on(0)
  expect evening.guests[0].status == :expected
  run_to(edit evening, 2)
  evening.send_on(0)
  expect evening.guests[0].status == :diverted(:sent_on)
}

test "a horse that's led through a dragon's wake and then drawn in gives four stars" {
  var evening = horse_behind_dragon()
  lead_to(edit evening, 1, east_by(210.0))
  bring_in(edit evening, 1)
  run_to(edit evening, 20)
  horse = evening.guests[1]
  expect horse.is_housed() and horse.aborts.is_empty()
  expect stars_from(horse) == 4
  expect horse.roughest.wake == 83
  expect review_by(evening.guests, 1) == "Lost my hat in Ember's wake."
}

test "drawn straight in instead, that horse aborts on the next tick" {
  var evening = horse_behind_dragon()
  bring_in(edit evening, 1)
  evening.step()
  expect evening.guests[1].aborts.map(abort => (abort.hazard, abort.air.wake)) == [(:wake, 80)]
}

test "a wake that's met with no path costs nothing" {
  var evening = horse_behind_dragon(), roughest = 0
  while evening.sky.tick < 10 * ticks.per_second {
    evening.step()
    roughest = max(roughest, evening.guests[1].air.wake)
  }

  bring_in(edit evening, 1)
  run_to(edit evening, 20)
  expect roughest == 83 and stars_from(evening.guests[1]) == 5
}

test "a wake counts on the tick that ends a path" {
  var evening = horse_behind_dragon()
  lead_to(edit evening, 1, east_by(464.0))
  expect evening.sky.tick == 61 and complaints_of(evening.guests[1]) == [:bumpy]
}

test "a guest complains of a wake just when it met one over half its limit on a drawn path" (
  kind: Kind,
  gap: u8,
  moves: List<(Move, u8)>,
) {
  due = 1 + Int(gap) % 16
  var evening = Evening([booking(:dragon, 0, 90.0), booking(kind, due, 90.0)], calm, 2)
  run_to(edit evening, due)
  var was_shaken = false
  for (move, ticks_after) in moves {
    if evening.guests[1].is_settled() { return }
    make_move(edit evening, 1, move)
    for _ in 0..ticks_after {
      had_path = evening.guests[1].has_route()
      evening.step()
      if had_path and 2 * evening.guests[1].air.wake > kind.wake_limit { was_shaken = true }
      expect complaints_of(evening.guests[1]).has(:bumpy) == was_shaken
    }
  }
}

test "a mount tires just when a plain count of its strength runs out, whatever it's told" (
  kind: Kind,
  moves: List<(Move, u8)>,
) {
  var evening = Evening([booking(kind, 1, 90.0)], calm, 1)
  run_to(edit evening, 1)
  var strength = kind.stamina * 20, is_swift = false
  for (move, ticks_after) in moves + List.filled(5, (Move.tap, u8(255))) {
    if evening.is_over() { break }
    make_move(edit evening, 0, move)
    if move is :order(:pace(pace)) { is_swift = pace == :swift }
    for _ in 0..ticks_after {
      evening.step()
      strength -= if is_swift { 2 } else { 1 }
      if evening.guests[0].is_housed() { return }
      expect evening.guests[0].is_flying() == (strength > 0)
    }
  }

  expect evening.guests[0].status == :diverted(:tired)
}
