import ../rules/takes { bars_per_take }

// A whole number of milliseconds early or late, such as "+80" or "−12".
pub fn signed(ms: F64) -> Text {
  whole = ms.round().to_int_clamped()
  if whole > 0 { "+{whole}" } else if whole < 0 { "−{-whole}" } else { "0" }
}

pub fn early_or_late(ms: Int) -> Text {
  if ms > 0 { "{ms} ms late" } else if ms < 0 { "{-ms} ms early" } else { "None" }
}

pub fn bar_name(bar: Int) -> Text {
  if bar < 0 { "Count-in" } else if bar < bars_per_take { "Bar {bar + 1}" } else { "After" }
}

expect [79.6, -12.2, -0.3].map(signed) == ["+80", "−12", "0"]
