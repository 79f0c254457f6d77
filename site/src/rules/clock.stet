// Times of day are in seconds since midnight.

pub const minute = 60
pub const hour = 60 * minute

pub const rush_start = 7 * hour
pub const rush_end = 8 * hour

pub fn time_text(time: Int) -> Text {
  "{(time / hour).zero_pad(2)}:{(time % hour / minute).zero_pad(2)}"
}

// A wait has units, so that one of seven minutes isn't taken for a time of day.
pub fn wait_text(seconds: Int) -> Text {
  if seconds < minute { return "{seconds}s" }
  "{seconds / minute}m {(seconds % minute).zero_pad(2)}s"
}

expect time_text(rush_start + 5 * minute + 59) == "07:05" and time_text(rush_end) == "08:00"
expect [0, 59, 60, 754].map(wait_text) == ["0s", "59s", "1m 00s", "12m 34s"]
