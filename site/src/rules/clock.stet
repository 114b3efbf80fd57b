// The game moves in fixed ticks, so that a take comes out the same on any screen.
pub const ticks_a_second = 60
pub const tick_seconds = 1.0 / 60.0

pub fn seconds_at(tick: Int) -> F64 { F64(tick) / F64(ticks_a_second) }

pub fn tick_at(seconds: F64) -> Size {
  (seconds * F64(ticks_a_second)).round().to_int_clamped(0, 1_000_000)
}

// A time as a slate shows it, such as "0:07".
pub fn timecode(tick: Int) -> Text {
  seconds = tick / ticks_a_second
  "{seconds / 60}:{(seconds % 60).zero_pad(2)}"
}

expect timecode(tick_at(7.9)) == "0:07" and timecode(tick_at(61.0)) == "1:01"
