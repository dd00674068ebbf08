// The page can't follow all the fluid, so it follows four kinds of sample. This file has how many
// there are of each and how they're spread, which sets the trade between accuracy and time.
//
// - Markers are carried forward from the injectors (plume.stet). They're what the plan draws, and
//   what the Sources and Sweep reports count. They're too coarse for the other figures, since one
//   can be years of a weak producer's pumping.
// - Drops are traced back from a producer to their origins (tracing.stet). One set of them gives
//   its water cut (water_gauge.stet), and another its oil totals (oil_account.stet).
// - Scouts are drops that count toward no figure. They only look for an injector's water that
//   hasn't been seen at that producer yet, and so date its arrival (scouts.stet).
// - Parcels are the field's oil, carried forward from where it starts (parcels.stet). They correct
//   the oil totals in a fast flood, where the drops' small errors would add up.
import math { pi }
import ./field { Point }

// Stepping by this share of a whole spreads any run of places evenly.
const golden_share = (5.0.sqrt() - 1.0) / 2.0

// The same, as a turn round a well.
const golden_angle = pi * (3.0 - 5.0.sqrt())

// Stepping by this spreads places nearly as evenly, and never falls in with the golden share. So
// it's the step for a drop's second coordinate, when the first already goes by that.
const second_step = 2.0.sqrt()

// Where so many steps of that size end up, on a circle that's 1 round.
fn stepped(steps: Int, size: F64) -> F64 { (F64(steps) * size).floor_mod(1.0) }

// A marker's water fills the movable pores under this many square meters. Its size mustn't depend
// on the rates, or an edit to a late one would change the early markers.
pub const marker_area = 500

// The way in which the marker with this number leaves its injector.
pub fn marker_angle(number: Int) -> F64 { (F64(number) * golden_angle).floor_mod(2.0 * pi) }

// A drop is pumped `part` of the way through its month, from `turn` of the way round the well.
pub data Spot { part: F64, turn: F64 }

// What drops are for, and how many a month gets if it's all there is to go by. Once any rate has
// changed, a cut's borders go round the well faster, and their errors cancel less often.
pub table Purpose | lone_month_drops: F64 {
  steady_cut      | 44.0
  changing_cut    | 55.0
  totals          | 200.0
}

// The drops for a month that pumped `amount`, out of the `whole` that the figure covers. The power
// of 2/3 shares drops among unequal months so that the figure's error is least.
//
// `borders` is how often the source is known to change on the way round the well. Each is somewhere
// between two drops, so the error grows with the root of their number.
pub fn Purpose.drops(self, amount: Int, whole: Int, borders: Int = 0) -> Int {
  detail = F64(1 + min(borders, most_borders)).sqrt()
  weight = (F64(amount) / F64(whole)).pow(2.0 / 3.0)
  (@lone_month_drops * detail * weight).ceil().to_int_clamped()
}

const most_borders = 24

// Each drop has its own sector round the well, and in a year visits twelve even places in it. The
// sectors are out of step with each other, or a symmetric pattern's water could slip between them.
// No drop is due east, where a row of wells has a line of still oil that has no width.
pub fn cut_spots(count: Int, month: Int) -> List<Spot> {
  List.filled_by(count, sector => {
    place = ((F64(month * 5 % 12) + 0.5) / 12.0 + F64(sector) * second_step).floor_mod(1.0)
    part = stepped(month % 12 * count + sector + 1, golden_share)
    Spot { part, turn: (F64(sector) + place) / F64(count) }
  })
}

// However little a month matters to the totals, it gets this many.
pub const fewest_totals_drops = 6

// The totals' drops go on turning round the well from where the earlier ones left off, so that
// their errors cancel. The cut's drops won't do, since they come from the same places every year.
pub fn totals_spots(count: Int, month: Int, earlier_drops: Int) -> List<Spot> {
  lag = stepped(month + 1, second_step)
  List.filled_by(count, index => Spot {
    part: (F64(index) + lag) / F64(count),
    turn: stepped(earlier_drops + index + 1, golden_share),
  })
}

// The open producers share these, which bounds the time that a large plan takes.
const scouts_in_all = 60
const most_scouts = 24

// How many each producer has in a month, when that many of them are open.
pub fn scouts_each(producers: Int) -> Int { min(most_scouts, scouts_in_all / producers) }

// Scouts are evenly spaced round the well, and turn each month. So even five of them leave no gap
// of a tenth in three months.
pub fn scout_spots(count: Int, month: Int) -> List<Spot> {
  offset = stepped(month + 1, golden_share)
  List.filled_by(count, index => {
    // New water is widest at the month's end, but a thin band may come and go before then.
    part = if index % 4 == 2 { F64(index) / F64(count) } else { 0.99 }
    Spot { part, turn: (F64(index) + offset) / F64(count) }
  })
}

pub const parcel_count = 1600

// Where the parcels start, spread evenly over the field.
pub fn parcel_starts() -> List<Point> {
  List.filled_by(parcel_count, index => Point {
    x: (F64(index) + 0.5) / F64(parcel_count) * F64(field.width),
    y: ((F64(index) + 0.5) * golden_share).floor_mod(1.0) * F64(field.height),
  })
}
