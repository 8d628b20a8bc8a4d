// The three kinds of mount, and the air that each will land in.
import ./ticks

// Speed is in map units a second, and stamina in seconds. A crosswind is in knots, and a wake is
// on a scale where a dragon's fresh one is 100.
pub table Kind | label: Str | speed: F64 | stamina: Int | crosswind_limit: Int | wake_limit: Int {
  goose        | "Goose"    | 36.0       | 45           | 4                    | 15
  horse        | "Horse"    | 48.0       | 50           | 7                    | 35
  dragon       | "Dragon"   | 42.0       | 60           | 12                   | 70
}

pub fn Kind.stamina_ticks(self) -> Int { @stamina * ticks.per_second }

// What a mount feels where it is. These are whole numbers, so that the figures on the page are
// the very ones that are compared with its limits.
pub data Air {
  crosswind: Int = 0,
  wake: Int = 0,

  // The guest whose wake it is.
  stirred_by: Int? = none,
}

pub type Hazard = wake | crosswind

// A reading over half its limit costs a star. Every color that warns of that asks here too.
pub fn is_over_half(reading: Int, limit: Int) -> Bool {
  claim if limit >= 0 { result == (2 * reading > limit) }

  reading > limit / 2
}

// What a landing mount would abort for in this air, if anything.
pub fn Kind.hazard_in(self, air: Air) -> Hazard? {
  claim (result is none) == (air.wake <= @wake_limit and air.crosswind <= @crosswind_limit)
  claim if result == :wake { air.wake > @wake_limit }
  claim if result == :crosswind { air.crosswind > @crosswind_limit }

  if air.wake > @wake_limit { return :wake }
  if air.crosswind > @crosswind_limit { return :crosswind }
  none
}

test "a mount bears air that's just at its limits, and no more" {
  expect Kind.goose.hazard_in(Air { crosswind: 4, wake: 15 }) is none
  expect Kind.goose.hazard_in(Air { crosswind: 5, wake: 15 }) == :crosswind
  expect Kind.goose.hazard_in(Air { crosswind: 4, wake: 16 }) == :wake
  expect Kind.dragon.hazard_in(Air { crosswind: 12, wake: 70 }) is none
}
