// Water and oil are counted exactly, in sixteenths of a cubic meter. A month is 487/16 days, so at
// any whole rate it has a whole number of those.
import ./months

// No other number can be taken for one of these, so a volume in cubic meters has to be converted.
pub type Sixteenths = distinct Int

// What has been injected or pumped, or lies in the rock. It has the same range as a Size.
pub type Amount = Sixteenths where 0 <= Int(it) <= 1 << 56

const per_cubic_meter = 16

// What a well moves in a month, at 1 m³ a day.
const month_at_one_a_day: Sixteenths = 487

expect F64(month_at_one_a_day) / F64(per_cubic_meter) == months.days_each

pub fn from_cubic_meters(count: Size) -> Amount { Sixteenths(count * per_cubic_meter) }

// What a well moves in a month, at so many cubic meters a day.
pub fn of_a_month(rate: Size) -> Amount { month_at_one_a_day * rate }

// The nearest whole number of hundreds of cubic meters.
pub fn Sixteenths.in_hundreds(self) -> Int {
  (self + from_cubic_meters(50)) / from_cubic_meters(100)
}
