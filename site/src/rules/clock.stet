// Times of day are in seconds since midnight.

pub const minute = 60
pub const hour = 60 * minute

pub const rush_start = 7 * hour
pub const rush_end = 8 * hour

pub fn time_text(time: Int) -> Text {
  "{(time / hour).zero_pad(2)}:{(time % hour / minute).zero_pad(2)}"
}

// Reads 07:30 or 7:30. A phone's keypad has no colon, so 0730, 730 and 7.30 do too.
pub fn read_time(text: Str) -> Int? {
  typed = text.trim().replace(".", ":")
  if typed.size < 3 { return none }
  front = typed.bytes[..typed.size - 2]
  hours = try (front.strip_suffix(":") else front).parse_digits(10)
  minutes = try typed.bytes[typed.size - 2..].parse_digits(10)
  if hours < 24 and minutes < 60 { hours * hour + minutes * minute } else { none }
}

// A wait has units, so that one of seven minutes isn't taken for a time of day.
pub fn wait_text(seconds: Int) -> Text {
  if seconds < minute { return "{seconds}s" }
  "{seconds / minute}m {(seconds % minute).zero_pad(2)}s"
}

expect time_text(rush_start + 5 * minute + 59) == "07:05" and time_text(rush_end) == "08:00"
expect [0, 59, 60, 754].map(wait_text) == ["0s", "59s", "1m 00s", "12m 34s"]
expect read_time(each("07:30", "7:30", " 0730 ", "730", "7.30")) == rush_start + 30 * minute
expect read_time(each("", "30", ":30", "7:3", "06:90", "07:30:15", "-7:30", "7:½", "noon")) is none

test "a time reads back as it's written" {
  for time in 0..24 * hour by minute { expect read_time(time_text(time)) == time }
}

test "any text is read as a time of day, or not at all" (text: Text) {
  expect 0 <= (read_time(text) else 0) < 24 * hour
}
