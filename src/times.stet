// Lengths of time, as they're printed.

// Writes a time as 3:05, or from an hour up as 1:03:05.
pub fn clock(seconds: Int) -> Text {
  (hours, minutes, rest) = (seconds / 3600, seconds / 60 % 60, (seconds % 60).zero_pad(2))
  if hours == 0 { "{minutes}:{rest}" } else { "{hours}:{minutes.zero_pad(2)}:{rest}" }
}
