// Time is counted in whole months from the start of the flood.

pub const years = 20
pub const horizon = years * 12
pub const days_each = 365.25 / 12.0

// One of the timeline's months. Month 0 is the first.
pub type Month = Int where 0 <= it < horizon

// A moment, as the number of months that have passed. Month `m` runs from time `m` to `m + 1`.
pub type Time = Int where 0 <= it <= horizon

pub fn label(time: Time) -> Text { "{time / 12}y {time % 12}m" }

// Reads "6y 3m", "6y", "75m", or a number of years such as "6.25".
pub fn parse(text: Str) -> Time? {
  typed = text.lower_ascii()
  if typed.trim().to_float() is some(count) { return Time.of(try (count * 12.0).round().to_int()) }
  (before, some(after)) = typed.cut('y') else return parse_months(typed)
  whole_years = try Time.of(try before.trim().to_int())
  extra_months = if after.is_blank() { 0 } else { try parse_months(after) }
  Time.of(whole_years * 12 + extra_months)
}

fn parse_months(text: Str) -> Time? {
  digits = try text.trim().strip_suffix("m")
  Time.of(try digits.trim().to_int())
}
