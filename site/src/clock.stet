// Turns real time into the evening's ticks.
import ./dialogs
import ./game
import ./ticks

// Hurry makes the clock run this many times as fast.
const hurry_factor = 3.0

pub var is_paused = false
pub var is_hurried = false

// The share of the next tick that has already passed.
pub var lead = 0.0

// A pause can't hold back the report, since there's nothing left to plan by then.
pub live is_held =
  game.draft is not none or dialogs.is_any_open or (@is_paused and not game.evening.is_over())

pub fn toggle_pause() { @is_paused = not @is_paused }
pub fn toggle_hurry() { @is_hurried = not @is_hurried }

pub fn run_normally() {
  @is_paused = false
  @is_hurried = false
}

pub fn restart() {
  run_normally()
  @lead = 0.0
}

// Calls `tick` once for each tick that falls due in so many real seconds.
pub fn run_for(seconds: F64, tick: fn()) {
  @lead += seconds * F64(ticks.per_second) * if @is_hurried { hurry_factor } else { 1.0 }
  while @lead >= 1.0 {
    @lead -= 1.0
    tick()
  }
}
