// Time passes in whole ticks, so that a flight is the same on every screen and its clock is exact.

pub const ticks_per_second = 60
pub const tick_seconds = 1.0 / F64(ticks_per_second)

// This rounds up, so that a countdown shows zero only once it's over.
pub fn whole_seconds(ticks: Int) -> Int { ticks.ceil_div(ticks_per_second) }

expect [0, 1, 60, 61].map(whole_seconds) == [0, 1, 1, 2]
