import ./forecast { forecast }
import ./reviews { rating_of, stars_from }
import ./sweep { Sweep, along_wind }

fn with_sweep(take evening: Evening, id: Int, sweep: Sweep) -> Evening {
  evening.assign(id, sweep.sketch_from(evening.guests[id].flight.place.position).route())
  evening
}

// Any landing counts for more than all the stars.
fn promise_of(evening: Evening) -> Int {
  forecast(evening).sum(outlook => {
    if outlook.ending == :lands { 100 + (stars_from(outlook.guest) else 0) } else { 0 }
  })
}

// Tries a few approaches for a circling guest, and takes the best that adds a landing. A dragon
// waits for a circling goose that will tire sooner, since its wake would close the meadow to it.
fn plan_carefully(edit evening: Evening, id: Int) {
  deadline = evening.guests[id].deadline()
  is_goose_waiting = evening.guests.any(
    other => other.booking.kind == :goose
      and other.is_flying()
      and not other.has_route()
      and other.deadline() < deadline
  )
  if evening.guests[id].booking.kind == :dragon and is_goose_waiting { return }

  wind_on_arrival = evening.sky.weather.wind_at(evening.sky.tick + 10 * ticks.per_second)
  lined_up = along_wind(evening.guests[id].flight.place.position, wind_on_arrival).turn
  other_end = lined_up - 180.0.copysign(lined_up)
  var best = promise_of(evening) + 50
  for turn in [lined_up, other_end, 0.0] {
    for bulge in [0.0, 120.0] {
      trial = with_sweep(evening, id, Sweep { turn, bulge })
      promise = promise_of(trial)
      if promise > best {
        best = promise
        evening = trial
      }
    }
  }
}

// Plays a whole evening, and looks at one circling guest every two seconds.
fn played(night: Night, plan: fn(edit Evening, Int)) -> Evening {
  var evening = night.begin(), next = 0
  while not evening.is_over() {
    for _ in 0..2 * ticks.per_second { evening.step() }
    for turn in 0..evening.guests.size {
      id = (next + turn) % evening.guests.size
      if evening.guests[id].is_flying() and not evening.guests[id].has_route() {
        plan(edit evening, id)
        next = id + 1
        break
      }
    }
  }

  evening
}

fn played_carefully(night: Night) -> Evening {
  played(night, (edit evening, id) => plan_carefully(edit evening, id))
}

fn played_straight_in(night: Night) -> Evening {
  played(night, (edit evening, id) => { evening = with_sweep(evening, id, Sweep {}) })
}

test "care fills the stable on every evening, and rates better than flying straight in" {
  set_time_limit(120s)
  night = season[each(0..season.size)]
  careful = played_carefully(night)
  careless = played_straight_in(night)
  expect careful.stalls_taken == night.stalls
  expect (rating_of(careful.guests) else 0) > (rating_of(careless.guests) else 0)
}
