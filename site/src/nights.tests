import ./autoplayer { can_be_filled, played_carefully, played_straight_in, winning_go }
import ./helpers { date_of }
import ./reviews { rating_of }
import ./tonight { night_of }

test "care fills the stable on every evening, and rates better than flying straight in" {
  set_time_limit(120s)
  night = season[each(0..season.size)]
  careful = played_carefully(night)
  careless = played_straight_in(night)
  expect careful.stalls_taken == night.stalls
  expect (rating_of(careful.guests) else 0) > (rating_of(careless.guests) else 0)
}

// With a hundred goes, even an evening that's far too hard for a person can be won.
test "a daily evening from each month can be filled, and all but one at the first go" {
  set_time_limit(5m)
  nights = List.filled_by(12, i => night_of(date_of("2027-{(i + 1).zero_pad(2)}-08")))
  hard = nights.filter(night => played_carefully(night).stalls_taken < night.stalls)
  expect hard.size <= 1
  expect hard.all(night => winning_go(night) is not none)
}

// On these days the careful player loses a goose that comes in behind two or three dragons, with
// little wind to clear the air. To save time, each search starts at a go that's known to win.
test "the stable can be filled on the hardest daily evenings" {
  set_time_limit(120s)
  (day, go) = each(
    ("2027-09-02", 0),
    ("2029-01-09", 1),
    ("2032-06-23", 0),
    ("2033-04-03", 0),
    ("2033-06-07", 7),
    ("2034-10-30", 0),
  )
  expect winning_go(night_of(date_of(day)), first: go) is not none
}

// slow/daily-evenings.sh calls this for each year.
fn unfilled_days(year: Int) -> List<Text> {
  var unfilled = List<Text>(), day = date_of("{year}-01-01")
  while day.year == year {
    if not can_be_filled(night_of(day)) { unfilled.push("{day}") }
    day = day.plus_days(1) else panic("that's a date")
  }

  unfilled
}

// Its rating, its aborts, and the sums of the ticks when guests were settled and of the roughest
// wakes that they met.
fn summary_of(evening: Evening) -> (Int?, Int, Int, Int) {
  guests = evening.guests
  (
    rating_of(guests),
    guests.sum(guest => guest.aborts.size),
    guests.sum(guest => guest.settled_at),
    guests.sum(guest => guest.roughest.wake),
  )
}

// The figures were taken from the program. They guard against a change to flying, the air or the
// stars that nobody meant, so take them afresh only when one of those rules is meant to change.
test "the five evenings, flown straight in, keep their ratings, aborts, times and wakes" {
  set_time_limit(120s)
  expect season.map(night => summary_of(played_straight_in(night))) == [
    (33, 3, 2095, 19), (20, 12, 5859, 111), (28, 14, 8895, 272), (23, 15, 11696, 200),
    (25, 24, 17481, 313),
  ]
}

// These guard horses and dragons from a rule that's meant for geese. Such a rule may change the
// figures above, but not these.
test "horses and dragons keep their ratings, aborts, times and wakes, whatever the rules for geese" {
  set_time_limit(120s)
  nights =
    season.map(night => Night { ..night, arrivals: night.arrivals.filter(it => it.1 != :goose) })
  expect nights.map(night => summary_of(played_straight_in(night))) == [
    (45, 0, 795, 0), (20, 3, 3237, 76), (35, 2, 5213, 181), (24, 5, 7738, 262), (36, 14, 9072, 251),
  ]
}
