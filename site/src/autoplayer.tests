// An automatic player, which shows that an evening can be won. It gives paths, but no orders.
import random
import ./evening { Evening }
import ./forecast { forecast }
import ./nights { Night }
import ./reviews { stars_from }
import ./sweep { Sweep, along_wind }
import ./ticks

fn with_sweep(take evening: Evening, id: Int, sweep: Sweep) -> Evening {
  evening.assign(id, sweep.sketch_from(evening.guests[id].flight.place.position).route())
  evening
}

// Any landing counts for more than all the stars.
fn promise_of(evening: Evening) -> Int {
  forecast(evening).sum(outlook => {
    if outlook.ending == :lands { 100 + (stars_from(outlook.guest) else 0) } else { 0 }
  })
}

// Tries a few approaches for a circling guest, and takes the best that adds a landing. A dragon
// waits for a circling goose that will tire sooner, since its wake would close the meadow to it.
fn plan_carefully(edit evening: Evening, id: Int) {
  deadline = evening.guests[id].deadline()
  is_goose_waiting = evening.guests.any(
    other => other.booking.kind == :goose
      and other.is_flying()
      and not other.has_route()
      and other.deadline() < deadline
  )
  if evening.guests[id].booking.kind == :dragon and is_goose_waiting { return }

  wind_on_arrival = evening.sky.weather.wind_at(evening.sky.tick + 10 * ticks.per_second)
  lined_up = along_wind(evening.guests[id].flight.place.position, wind_on_arrival).turn
  other_end = lined_up - 180.0.copysign(lined_up)
  var best = promise_of(evening) + 50
  for turn in [lined_up, other_end, 0.0] {
    for bulge in [0.0, 120.0] {
      trial = with_sweep(evening, id, Sweep { turn, bulge })
      promise = promise_of(trial)
      if promise > best {
        best = promise
        evening = trial
      }
    }
  }
}

// Plays a whole evening, and looks at one circling guest at a time.
fn played(night: Night, ticks_between_looks: Int, plan: fn(edit Evening, Int)) -> Evening {
  var evening = night.begin(), next = 0
  while not evening.is_over() {
    for _ in 0..ticks_between_looks { evening.step() }
    for turn in 0..evening.guests.size {
      id = (next + turn) % evening.guests.size
      if evening.guests[id].is_flying() and not evening.guests[id].has_route() {
        plan(edit evening, id)
        next = id + 1
        break
      }
    }
  }

  evening
}

const ticks_between_easy_looks = 2 * ticks.per_second

pub fn played_carefully(night: Night) -> Evening {
  played(night, ticks_between_easy_looks, (edit evening, id) => plan_carefully(edit evening, id))
}

// The careful player never takes a route back, so some evenings need another go. Each go looks at
// the sky at its own rate, and keeps each dragon waiting for a time of its own. A person could do
// the same, since the game can be paused to draw.
fn played_again(night: Night, go: Int) -> Evening {
  var rng = random.new(go)
  ticks_between_looks = 10 + rng.below(20)
  waits = night.arrivals.map(((_, kind, _)) => if kind == :dragon { rng.below(25) } else { 0 })
  played(night, ticks_between_looks, (edit evening, id) => {
    aloft = evening.sky.tick - evening.guests[id].booking.due
    if aloft >= waits[id] * ticks.per_second { plan_carefully(edit evening, id) }
  })
}

pub fn played_straight_in(night: Night) -> Evening {
  played(night, ticks_between_easy_looks, (edit evening, id) => {
    evening = with_sweep(evening, id, Sweep {})
  })
}

// Which of a hundred more goes is the first to fill the stable.
pub fn winning_go(night: Night, first: Int = 0) -> Int? {
  for go in first..first + 100 {
    if played_again(night, go).stalls_taken == night.stalls { return go }
  }

  none
}

pub fn can_be_filled(night: Night) -> Bool {
  played_carefully(night).stalls_taken == night.stalls or winning_go(night) is not none
}
