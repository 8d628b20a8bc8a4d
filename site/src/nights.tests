import random
import ./forecast { forecast }
import ./helpers { date_of }
import ./reviews { rating_of, stars_from }
import ./sweep { Sweep, along_wind }
import ./tonight { night_of }

fn with_sweep(take evening: Evening, id: Int, sweep: Sweep) -> Evening {
  evening.assign(id, sweep.sketch_from(evening.guests[id].flight.place.position).route())
  evening
}

// Any landing counts for more than all the stars.
fn promise_of(evening: Evening) -> Int {
  forecast(evening).sum(outlook => {
    if outlook.ending == :lands { 100 + (stars_from(outlook.guest) else 0) } else { 0 }
  })
}

// Tries a few approaches for a circling guest, and takes the best that adds a landing. A dragon
// waits for a circling goose that will tire sooner, since its wake would close the meadow to it.
fn plan_carefully(edit evening: Evening, id: Int) {
  deadline = evening.guests[id].deadline()
  is_goose_waiting = evening.guests.any(
    other => other.booking.kind == :goose
      and other.is_flying()
      and not other.has_route()
      and other.deadline() < deadline
  )
  if evening.guests[id].booking.kind == :dragon and is_goose_waiting { return }

  wind_on_arrival = evening.sky.weather.wind_at(evening.sky.tick + 10 * ticks.per_second)
  lined_up = along_wind(evening.guests[id].flight.place.position, wind_on_arrival).turn
  other_end = lined_up - 180.0.copysign(lined_up)
  var best = promise_of(evening) + 50
  for turn in [lined_up, other_end, 0.0] {
    for bulge in [0.0, 120.0] {
      trial = with_sweep(evening, id, Sweep { turn, bulge })
      promise = promise_of(trial)
      if promise > best {
        best = promise
        evening = trial
      }
    }
  }
}

// Plays a whole evening, and looks at one circling guest every `pace` ticks.
fn played(night: Night, pace: Int, plan: fn(edit Evening, Int)) -> Evening {
  var evening = night.begin(), next = 0
  while not evening.is_over() {
    for _ in 0..pace { evening.step() }
    for turn in 0..evening.guests.size {
      id = (next + turn) % evening.guests.size
      if evening.guests[id].is_flying() and not evening.guests[id].has_route() {
        plan(edit evening, id)
        next = id + 1
        break
      }
    }
  }

  evening
}

const easy_pace = 2 * ticks.per_second

fn played_carefully(night: Night) -> Evening {
  played(night, easy_pace, (edit evening, id) => plan_carefully(edit evening, id))
}

// The careful player never takes a route back, so some evenings need another go. Each go has its
// own pace, and keeps each dragon waiting for a time of its own. A person could do the same, since
// the game can be paused to draw.
fn played_again(night: Night, go: Int) -> Evening {
  var rng = random.new(go)
  pace = 10 + rng.below(20)
  waits = night.arrivals.map(((_, kind, _)) => if kind == :dragon { rng.below(25) } else { 0 })
  played(night, pace, (edit evening, id) => {
    aloft = evening.sky.tick - evening.guests[id].booking.due
    if aloft >= waits[id] * ticks.per_second { plan_carefully(edit evening, id) }
  })
}

fn played_straight_in(night: Night) -> Evening {
  played(night, easy_pace, (edit evening, id) => { evening = with_sweep(evening, id, Sweep {}) })
}

test "care fills the stable on every evening, and rates better than flying straight in" {
  set_time_limit(120s)
  night = season[each(0..season.size)]
  careful = played_carefully(night)
  careless = played_straight_in(night)
  expect careful.stalls_taken == night.stalls
  expect (rating_of(careful.guests) else 0) > (rating_of(careless.guests) else 0)
}

fn winning_go(night: Night, first: Int = 0) -> Int? {
  for go in first..first + 100 {
    if played_again(night, go).stalls_taken == night.stalls { return go }
  }

  none
}

fn can_be_filled(night: Night) -> Bool {
  played_carefully(night).stalls_taken == night.stalls or winning_go(night) is not none
}

// With a hundred goes, even an evening that's far too hard for a person can be won.
test "a daily evening from each month can be filled, and all but one at the first go" {
  set_time_limit(5m)
  nights = List.filled_by(12, i => night_of(date_of("2027-{(i + 1).zero_pad(2)}-08")))
  hard = nights.filter(night => played_carefully(night).stalls_taken < night.stalls)
  expect hard.size <= 1
  expect hard.all(night => winning_go(night) is not none)
}

// On these days the careful player loses a goose that comes in behind two or three dragons, with
// little wind to clear the air. To save time, each search starts at a go that's known to win.
test "the stable can be filled on the hardest daily evenings" {
  set_time_limit(120s)
  (day, go) = each(
    ("2027-09-02", 0),
    ("2029-01-09", 1),
    ("2032-06-23", 0),
    ("2033-04-03", 0),
    ("2033-06-07", 7),
    ("2034-10-30", 0),
  )
  expect winning_go(night_of(date_of(day)), first: go) is not none
}

// slow/daily-evenings.sh calls this for each year.
fn unfilled_days(year: Int) -> List<Text> {
  var unfilled = List<Text>(), day = date_of("{year}-01-01")
  while day.year == year {
    if not can_be_filled(night_of(day)) { unfilled.push("{day}") }
    day = day.plus_days(1) else panic("that's a date")
  }

  unfilled
}

// These were noted when geese first put off their glide. Each is the rating, the aborts, and the
// sums of the ticks when guests were settled and of the roughest wakes that they met.
test "an evening that's played with no orders ends as it was noted to" {
  set_time_limit(120s)
  expect season.map(night => summary_of(played_straight_in(night))) == [
    (33, 3, 2095, 19), (20, 12, 5859, 111), (28, 14, 8895, 272), (23, 15, 11696, 200),
    (25, 24, 17481, 313),
  ]
}

fn summary_of(evening: Evening) -> (Int?, Int, Int, Int) {
  guests = evening.guests
  (
    rating_of(guests),
    guests.sum(guest => guest.aborts.size),
    guests.sum(guest => guest.settled_at),
    guests.sum(guest => guest.roughest.wake),
  )
}

// These were noted before geese put off their glide.
test "an evening without its geese ends as it always has" {
  set_time_limit(120s)
  nights =
    season.map(night => Night { ..night, arrivals: night.arrivals.filter(it => it.1 != :goose) })
  expect nights.map(night => summary_of(played_straight_in(night))) == [
    (45, 0, 795, 0), (20, 3, 3237, 76), (35, 2, 5213, 181), (24, 5, 7738, 262), (36, 14, 9072, 251),
  ]
}
