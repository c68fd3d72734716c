// The game's time, which moves in whole ticks so that equal intervals are exactly equal.

pub const per_second = 20
pub const length = 1s / per_second

// Formats a number of ticks as seconds, to the nearest tenth.
pub fn as_seconds(count: Size) -> Text {
  tenths = (count * 10 + per_second / 2) / per_second
  "{tenths / 10}.{tenths % 10}"
}

expect as_seconds(0) == "0.0" and as_seconds(70) == "3.5" and as_seconds(199) == "10.0"
