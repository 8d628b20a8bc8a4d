import ./evening { Evening }
import ./forecast { forecast }
import ./guest { Abort, Status }
import ./helpers {
  booking, bring_in, calm, east_by, horse_behind_dragon, lead_to, played_out, run_to,
}
import ./kinds { Kind }
import ./moves { Move, make_move }
import ./verdicts { fate_of, verdict_on }

// A horse that came at second 10, and whose flight ended 25 seconds later.
fn horse(status: Status) -> Guest {
  Guest { ..Guest(booking(:horse, 10, 0.0, name: "Comet")), status, settled_at: 700 }
}

test "a guest who met half of each limit, and used half of its strength, gives five stars" {
  guest = Guest { ..horse(:housed(0)), air: Air { crosswind: 3 }, roughest: Air { wake: 17 } }
  expect stars_from(guest) == 5 and review_by([guest], 0) == "Like settling onto a feather bed."
}

test "each complaint costs a star and says what happened, but a stall is worth two" {
  other = Guest(booking(:dragon, 0, 0.0, name: "Ember"))
  var guest = horse(:housed(0))
  guest.air.crosswind = 4
  expect stars_from(guest) == 4
  guest.roughest = Air { wake: 18, stirred_by: 0 }
  expect stars_from(guest) == 3
  guest.settled_at = 701
  expect stars_from(guest) == 2
  guest.aborts.push(Abort { hazard: :wake, air: Air {}, place: guest.flight.place, tick: 300 })
  expect stars_from(guest) == 2
  expect review_by([other, guest], 1)
    == "We had to go round once. Lost my hat in Ember's wake. "
      + "Came in sideways, with 4 knots across us. Kept aloft for 26 seconds, and supper was cold."
}

test "the rating is the mean of the stars, without those who found no room" {
  statuses: List<Status> = [:housed(0), :diverted(:tired), :diverted(:sent_on), :diverted(:no_room)]
  expect rating_of(statuses.map(horse)).map(rating_text) == "2.6"
  expect rating_of([horse(:diverted(:no_room))]) is none
}

test "a goose that's beaten to the last stall is told so, gives no rating, and spoils none" {
  var evening = Evening([booking(:goose, 0, 90.0), booking(:goose, 0, 270.0)], calm, 1)
  run_to(edit evening, 1)
  evening.order(1, :pace(:swift))
  for id in 0..2 { bring_in(edit evening, id) }
  outlook = forecast(evening).first_where(it => it.id == 0) else panic("it has a path")
  expect verdict_on(outlook, evening) == ["The last stall will be gone"]

  guests = played_out(evening).guests
  expect guests.map(guest => (fate_of(guest), guest.settled_at, stars_from(guest)))
    == [("diverted, no stall left", 213, none), ("housed in stall 1", 212, 5)]
  expect review_by(guests, 0)
    == "Every stall taken. It must be good, so we'll come earlier next time."
  expect rating_of(guests).map(rating_text) == "5.0"
}

expect star_row(2) == "★★☆☆☆"

test "a goose that aborts the moment that it meets a wake complains of the wake too" {
  var evening = Evening([booking(:dragon, 1, 270.0), booking(:goose, 3, 270.0)], calm, 2)
  bring_in(edit evening, 0)
  bring_in(edit evening, 1)
  evening.step()
  goose = evening.guests[1]
  expect goose.aborts.size == 1 and goose.air.wake > 60
  expect complaints_of(goose) == [:went_round, :bumpy]
}

test "a horse that's led through a dragon's wake and then drawn in gives four stars" {
  var evening = horse_behind_dragon()
  lead_to(edit evening, 1, east_by(210.0))
  bring_in(edit evening, 1)
  run_to(edit evening, 20)
  horse = evening.guests[1]
  expect horse.is_housed() and horse.aborts.is_empty()
  expect stars_from(horse) == 4
  expect horse.roughest.wake == 83
  expect review_by(evening.guests, 1) == "Lost my hat in Ember's wake."
}

test "drawn straight in instead, that horse aborts on the next tick" {
  var evening = horse_behind_dragon()
  bring_in(edit evening, 1)
  evening.step()
  expect evening.guests[1].aborts.map(abort => (abort.hazard, abort.air.wake)) == [(:wake, 80)]
}

test "a wake that's met with no path costs nothing" {
  var evening = horse_behind_dragon(), roughest = 0
  while evening.sky.tick < 10 * ticks.per_second {
    evening.step()
    roughest = max(roughest, evening.guests[1].air.wake)
  }

  bring_in(edit evening, 1)
  run_to(edit evening, 20)
  expect roughest == 83 and stars_from(evening.guests[1]) == 5
}

test "a wake counts on the tick that ends a path" {
  var evening = horse_behind_dragon()
  lead_to(edit evening, 1, east_by(464.0))
  expect evening.sky.tick == 61 and complaints_of(evening.guests[1]) == [:bumpy]
}

test "a guest complains of a wake just when it met one over half its limit on a drawn path" (
  kind: Kind,
  gap: u8,
  moves: List<(Move, u8)>,
) {
  due = 1 + Int(gap) % 16
  var evening = Evening([booking(:dragon, 0, 90.0), booking(kind, due, 90.0)], calm, 2)
  run_to(edit evening, due)
  var was_shaken = false
  for (move, ticks_after) in moves {
    if evening.guests[1].is_settled() { return }
    make_move(edit evening, 1, move)
    for _ in 0..ticks_after {
      had_path = evening.guests[1].is_flying() and evening.guests[1].flight.route.points != []
      evening.step()
      if had_path and 2 * evening.guests[1].air.wake > kind.wake_limit { was_shaken = true }
      expect complaints_of(evening.guests[1]).has(:bumpy) == was_shaken
    }
  }
}
