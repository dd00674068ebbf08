// Splits all that one producer has pumped into oil, water and outside. Each month is split once, by
// following some of its drops back, and is never revised.
import ./gauge { Gauge }
import ./past { Past }
import ./plan { Conditions }
import ./totals { Totals }
import ./months

pub type Meter {
  pub readonly totals: Totals = Totals {},
  // The work that the latest month took.
  pub readonly steps: Int = 0,
}

pub fn Meter.new() -> Meter { Meter {} }

// The rules that tie a meter to what it was a month before.
pub spec fn Meter.follows(self, before: Meter, conditions: Conditions, gauge: Gauge) -> Bool {
  month = conditions.rate_of(gauge.producer) * months.in_sixteenths
  @totals.pumped() == before.totals.pumped() + month
    and @totals.grows_from(before.totals)
    and (gauge.is_wet() or @totals.water == before.totals.water)
}

// The meter a month later. Its gauge and the past have already had that month, and the field has
// only so much oil left to give.
pub fn Meter.after(
  self,
  conditions: Conditions,
  gauge: Gauge,
  past: Past,
  oil_left: Size,
) -> Meter {
  claim result.follows(self, conditions, gauge)
  claim result.totals.oil <= @totals.oil + oil_left

  open = conditions.open.first_where(it => it.id == gauge.producer)
    else return Meter { ..self, steps: 0 }
  pumped = open.rate * months.in_sixteenths
  var steps = 0
  drops = gauge.latest_drops(drops_for(pumped, @totals.pumped() + pumped), past, edit steps)

  // Water that hasn't been seen to arrive is left out, and the other drops stand in for it.
  found = Totals {
    oil: drops.count(it => it.is_oil),
    water: if gauge.is_wet() { drops.count(it => it.source is not none) } else { 0 },
    outside: drops.count(it => not it.is_oil and it.source is none),
  }

  oil = min(share(pumped, found.oil, found.pumped()), oil_left)
  water = share(pumped - oil, found.water, found.water + found.outside)
  Meter { totals: @totals.plus(Totals { oil, water, outside: pumped - oil - water }), steps }
}

fn share(amount: Size, part: Size, whole: Size) -> Size {
  require part <= whole
  claim result <= amount and (part > 0 or result == 0)

  if part == 0 { 0 } else { amount * part / whole }
}

// These set the trade between accuracy and time.
const drops_for_a_lone_month = 200.0
const fewest_drops = 8

// A month matters by its share of all that has been pumped so far.
fn drops_for(month: Size, so_far: Size) -> Int {
  weight = (F64(month) / F64(so_far)).pow(2.0 / 3.0)
  max((drops_for_a_lone_month * weight).ceil().to_int_clamped(), fewest_drops)
}
