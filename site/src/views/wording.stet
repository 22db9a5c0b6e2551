// A whole number of milliseconds early or late, such as "+80" or "−12".
pub fn signed(ms: F64) -> Text {
  whole = ms.round().to_int_clamped()
  if whole > 0 { "+{whole}" } else if whole < 0 { "−{-whole}" } else { "0" }
}

expect [79.6, -12.2, -0.3].map(signed) == ["+80", "−12", "0"]
