// The evening that's being played, and its clock.
import ./evening { Evening }
import ./nights { Night, season }
import ./ticks

pub type Screen = menu | playing

pub var screen = Screen.menu
pub var night: Night = season[0]
pub var evening: Evening = season[0].begin()
pub var is_paused = false
pub var is_hurried = false

// The share of the next tick that has already passed.
pub var lead = 0.0

const hurried_pace = 3.0

pub fn begin(chosen: Night) {
  @night = chosen
  @evening = chosen.begin()
  @is_paused = false
  @is_hurried = false
  @lead = 0.0
  @screen = :playing
}

pub fn leave() { @screen = :menu }

pub fn toggle_pause() { @is_paused = not @is_paused }
pub fn toggle_hurry() { @is_hurried = not @is_hurried }

pub fn pass_time(seconds: F64) {
  if @screen != :playing or @is_paused { return }
  @lead += seconds * F64(ticks.per_second) * if @is_hurried { hurried_pace } else { 1.0 }
  while @lead >= 1.0 {
    @lead -= 1.0
    @evening.step()
  }
}
