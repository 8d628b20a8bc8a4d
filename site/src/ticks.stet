// The rules move in whole ticks, so an evening plays out the same way on every screen.
pub const per_second = 20

pub fn to_seconds(ticks: Int) -> F64 { F64(ticks) / F64(per_second) }

// Rounds up, so that a countdown shows 0 only once it's over.
pub fn whole_seconds(ticks: Int) -> Int { ticks.ceil_div(per_second) }

expect whole_seconds(0) == 0 and whole_seconds(1) == 1 and whole_seconds(40) == 2
