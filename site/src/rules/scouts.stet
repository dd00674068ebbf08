// Looks for water that hasn't been seen at a producer yet, by following a few of its drops back.
import ./inlet { Inlet }
import ./past { Past }
import ./well { WellId }

// The open producers share these, which bounds the time that a large plan takes.
const scouts_in_all = 60
const most_scouts = 24

// How many each producer has in a month, when that many of them are open.
pub fn share_among(producers: Int) -> Int { min(most_scouts, scouts_in_all / producers) }

// Stepping by this share of a whole spreads any run of places evenly.
pub const golden_share = (5.0.sqrt() - 1.0) / 2.0

// The injectors, apart from the known ones, whose water is found in the latest month's pumping.
// Scouts are evenly spaced round the well, and turn each month. So even five of them leave no gap
// of a tenth in three months.
pub fn search(
  past: Past,
  producer: WellId,
  count: Int,
  known: [WellId],
  edit steps: Int,
) -> List<WellId> {
  var found = List<WellId>()
  if past.injectors().all(it => known.has(it)) { return found }
  inlet = Inlet(past, producer, past.end() - 1)
  offset = (F64(past.end()) * golden_share).floor_mod(1.0)
  for index in 0..count {
    // New water is widest at the month's end, but a thin band may come and go before then.
    part = if index % 4 == 2 { F64(index) / F64(count) } else { 0.99 }
    trace =
      inlet.trace_for_new_water(part, (F64(index) + offset) / F64(count), known, past, edit steps)
    if trace.new_source(known) is some(source) { found.push(source) }
  }

  found
}
