// An oil account splits all that one producer has ever pumped into oil, water and outside. Each
// month is entered once, by following some of its drops back, and is never revised.
import ./field { Rock }
import ./inlet { Inlet }
import ./parcels { Parcels }
import ./past { Past }
import ./plan { Conditions }
import ./sampling { Purpose }
import ./totals { Totals }
import ./tracing { Trace }
import ./volume { Amount }
import ./water_gauge { WaterGauge }

pub type OilAccount {
  pub readonly totals: Totals = Totals {},
  // The work that the latest month took.
  pub readonly steps: Int = 0,
  // How many drops it has counted.
  drops: Int = 0,
}

pub fn OilAccount.new() -> OilAccount { OilAccount {} }

// The rules that tie an account to what it was a month before.
pub spec fn OilAccount.follows(
  self,
  before: OilAccount,
  conditions: Conditions,
  gauge: WaterGauge,
) -> Bool {
  month = conditions.rate_of(gauge.producer) * 487
  Int(@totals.pumped()) == Int(before.totals.pumped()) + month
    and @totals.grows_from(before.totals)
    and (gauge.is_wet() or @totals.water == before.totals.water)
}

// How many of a month's drops had each origin.
type Counts { oil: Size, water: Size, outside: Size }

// The account a month later. The gauge, the parcels and the past have already had that month, and
// the field has only so much oil left to give.
pub fn OilAccount.after(
  self,
  conditions: Conditions,
  gauge: WaterGauge,
  parcels: Parcels,
  past: Past,
  oil_left: Amount,
) -> OilAccount {
  claim result.follows(self, conditions, gauge)
  claim result.totals.oil <= @totals.oil + oil_left

  open = conditions.open.first_where(it => it.id == gauge.producer)
    else return OilAccount { ..self, steps: 0 }
  pumped = volume.of_a_month(open.rate)
  var steps = 0
  drops = @sample(pumped, Inlet(past, gauge.producer, past.end() - 1), past, edit steps)

  // Water that hasn't been seen to arrive is left out, and the other drops stand in for it.
  found = Counts {
    oil: drops.count(it => it.origin is :oil),
    water: if gauge.is_wet() { drops.count(it => it.origin is :water(_)) } else { 0 },
    outside: drops.count(it => it.origin is :outside),
  }

  // If the totals have run a little high, the field's oil runs out early. A weak producer can least
  // afford that error, so each leaves the others some of the last oil, by its own size.
  spared = min(parcels.oil_underground(conditions.rock), @totals.pumped() / 100)
  by_parcels = parcels.oil_won_by(gauge.producer, conditions.rock)
  oil = min(@oil_in(pumped, found, by_parcels, conditions.rock), max(oil_left - spared, 0))
  water = share(pumped - oil, found.water, found.water + found.outside)
  month = Totals { oil, water, outside: pumped - oil - water }
  OilAccount { totals: @totals.plus(month), steps, drops: @drops + drops.size }
}

// The oil in a month's pumping. The drops' small errors add up, and would come to matter to the
// recovery. So once a producer has pumped a tenth of the movable pores, which is enough for its
// parcels to be a fair count, it's drawn toward that count over each further tenth.
fn OilAccount.oil_in(
  self,
  pumped: Amount,
  found: Counts,
  by_parcels: Amount,
  rock: Rock,
) -> Amount {
  claim result <= pumped

  by_drops = share(pumped, found.oil, found.oil + found.water + found.outside)
  tenth = rock.movable_oil() / 10
  if by_drops == pumped or @totals.pumped() + pumped < tenth { return by_drops }
  shortfall = by_parcels - @totals.oil - by_drops
  min(max(by_drops + shortfall * Int(min(pumped, tenth)) / Int(tenth), 0), pumped)
}

fn share(amount: Amount, part: Size, whole: Size) -> Amount {
  require part <= whole
  claim result <= amount and (part > 0 or result == 0)

  if part == 0 { 0 } else { amount * part / whole }
}

// A month matters by its share of all that has been pumped so far. While that has all been oil,
// half the drops are enough to show that it still is.
fn OilAccount.sample(
  self,
  pumped: Amount,
  inlet: Inlet,
  past: Past,
  edit steps: Int,
) -> List<Trace> {
  count = max(
    Purpose.totals.drops(Int(pumped), Int(@totals.pumped() + pumped)),
    sampling.fewest_totals_drops,
  )
  if @totals.oil == @totals.pumped() {
    few = @trace(count / 2, inlet, past, edit steps)
    if few.all(it => it.origin is :oil) { return few }
  }

  @trace(count, inlet, past, edit steps)
}

fn OilAccount.trace(self, count: Int, inlet: Inlet, past: Past, edit steps: Int) -> List<Trace> {
  spots = sampling.totals_spots(count, past.end() - 1, @drops)
  spots.map(it => inlet.drop(it).trace(past, edit steps))
}
