// How volumes and shares are written.
import ../rules/volume { Sixteenths }

// A volume in thousands of m³, to one decimal place.
pub fn as_thousands(amount: Sixteenths) -> Text {
  hundreds = amount.in_hundreds()
  "{(hundreds / 10).with_commas()}.{hundreds % 10}"
}

expect [0, 49, 50, 999_950].map(it => as_thousands(volume.from_cubic_meters(it)))
  == ["0.0", "0.0", "0.1", "1,000.0"]

// Rounding never turns a little into nothing, or nearly all into all.
pub fn as_percent(fraction: F64) -> Text {
  if 0.0 < fraction < 0.01 { return "<1%" }
  if 0.99 < fraction < 1.0 { return ">99%" }
  "{(fraction * 100.0).to_fixed(0)}%"
}

expect [0.0, 0.001, 0.486, 0.999, 1.0].map(as_percent) == ["0%", "<1%", "49%", ">99%", "100%"]
expect as_percent(19_999.0 / 20_000.0) == ">99%"

test "only none reads 0%, and only all reads 100%" (one: u32, other: u32) {
  whole = max(F64(one) + F64(other), 1.0)
  expect (as_percent(F64(one) / whole) == "0%") == (one == 0)
  expect (as_percent(F64(one) / whole) == "100%") == (one > 0 and other == 0)
}
