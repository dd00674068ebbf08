// What has been pumped, by where it came from. Oil was in the field at the start and water came
// from an injector, and neither has crossed the boundary.
import ./volume { Amount, Sixteenths }

pub data Totals { oil: Amount = 0, water: Amount = 0, outside: Amount = 0 }

pub fn Totals.pumped(self) -> Sixteenths { @oil + @water + @outside }

// What has been pumped since the totals were those.
pub fn Totals.since(self, earlier: Totals) -> Totals {
  Totals {
    oil: @oil - earlier.oil,
    water: @water - earlier.water,
    outside: @outside - earlier.outside,
  }
}

pub fn Totals.plus(self, more: Totals) -> Totals {
  Totals { oil: @oil + more.oil, water: @water + more.water, outside: @outside + more.outside }
}

// None of the three has fallen.
pub spec fn Totals.grows_from(self, before: Totals) -> Bool {
  @oil >= before.oil and @water >= before.water and @outside >= before.outside
}
