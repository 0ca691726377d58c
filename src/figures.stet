// Words the numbers in the report and its warnings.

pub fn bytes(number: i128) -> Text {
  if number == 1 { "1 byte" } else { "{count(number)} bytes" }
}

// This is Int.with_commas, for an i128.
pub fn count(number: i128) -> Text {
  if number.abs() < 1000 { return "{number}" }
  "{count(number / 1000)},{Int(number.abs() % 1000).zero_pad(3)}"
}

expect [count(0), count(-999), count(-1_002), count(i128(1) << 64)]
  == ["0", "-999", "-1,002", "18,446,744,073,709,551,616"]
