import ./guest { Abort, Status }
import ./helpers { booking }

// A horse that came at second 10, and whose flight ended 25 seconds later.
fn horse(status: Status) -> Guest {
  Guest { ..Guest(booking(:horse, 10, 0.0, name: "Comet")), status, settled_at: 700 }
}

test "a guest who met half of each limit, and used half of its strength, gives five stars" {
  guest = Guest { ..horse(:housed(0)), air: Air { crosswind: 3 }, roughest: Air { wake: 17 } }
  expect stars_from(guest) == 5 and review_by([guest], 0) == "Like settling onto a feather bed."
}

test "each complaint costs a star and says what happened, but a stall is worth two" {
  other = Guest(booking(:dragon, 0, 0.0, name: "Ember"))
  var guest = horse(:housed(0))
  guest.air.crosswind = 4
  expect stars_from(guest) == 4
  guest.roughest = Air { wake: 18, stirred_by: 0 }
  expect stars_from(guest) == 3
  guest.settled_at = 701
  expect stars_from(guest) == 2
  guest.aborts.push(Abort { hazard: :wake, air: Air {}, place: guest.flight.place, tick: 300 })
  expect stars_from(guest) == 2
  expect review_by([other, guest], 1)
    == "We had to go round once. Lost my hat in Ember's wake. "
      + "Came in sideways, with 4 knots across us. Kept aloft for 26 seconds, and supper was cold."
}

test "the rating is the mean of the stars, without those who found no room" {
  statuses: List<Status> = [:housed(0), :diverted(:tired), :diverted(:sent_on), :diverted(:no_room)]
  expect rating_of(statuses.map(horse)).map(rating_text) == "2.6"
  expect rating_of([horse(:diverted(:no_room))]) is none
}

expect star_row(2) == "★★☆☆☆"
