// Times are kept in milliseconds, and people read and type them in seconds.

// A time that isn't negative, with as many decimal places as it needs, as in "2.45".
pub fn write_seconds(time: Int) -> Text {
  var fraction = (time % 1000).zero_pad(3)
  while fraction.ends_with("0") { fraction.truncate(fraction.size - 1) }
  if fraction.is_empty() { "{time / 1000}" } else { "{time / 1000}.{fraction}" }
}

pub fn seconds(time: Int) -> Text { "{write_seconds(time)} s" }

expect [0, 50, 2450, 6300, 10_000].map(seconds) == ["0 s", "0.05 s", "2.45 s", "6.3 s", "10 s"]

// The time that's typed, to the nearest millisecond, if it's a number within these limits.
pub fn read_seconds(text: Str, least: Int, most: Int) -> Int? {
  number = try text.trim().replace(",", ".").to_float()
  time = try (number * 1000.0).round().to_int()
  if least <= time <= most { time } else { none }
}

expect read_seconds(" 6,35", 0, 120_000) == 6350
expect read_seconds(each("", "soon", "-1", "0.05", "120.1", "1e999"), 100, 120_000) is none
