// The evening that plays itself behind the menu.
import ./evening { Evening }
import ./forecast { forecast }
import ./nights { season }
import ./sweep { Sweep, along_wind }
import ./ticks

// It starts well in, so that the first screen has a busy sky.
const head_start = 27 * ticks.per_second
const ticks_between_plans = 70

pub fn begin() -> Evening {
  var evening = season[season.size - 1].begin()
  for _ in 0..head_start {
    evening.step()
    _ = plan(edit evening)
  }

  evening
}

// Now and then, tries one approach for one circling guest. Returns true if it gave out a route.
pub fn plan(edit evening: Evening) -> Bool {
  if evening.sky.tick % ticks_between_plans != 0 { return false }
  waiting = List
    .filled_by(evening.guests.size, id => id)
    .filter(id => evening.guests[id].is_flying() and not evening.guests[id].has_route())
  if waiting.is_empty() { return false }

  id = waiting[evening.sky.tick / ticks_between_plans % waiting.size]
  start = evening.guests[id].flight.place.position
  var trial = evening
  trial.assign(
    id,
    Sweep { ..along_wind(start, evening.sky.wind()), bulge: 50.0 }.sketch_from(start).route(),
  )
  if forecast(trial).any(outlook => outlook.ending != :lands) { return false }
  evening = trial
  true
}

test "the demo opens with a guest housed, one on approach and others circling" {
  evening = begin()
  expect evening.stalls_taken > 0 and evening.guests.any(guest => guest.is_landing())
  expect evening.guests.count(guest => guest.is_flying()) >= 4
}
