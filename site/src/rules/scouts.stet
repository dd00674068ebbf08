// Looks for water that hasn't been seen at a producer yet, by following a few of its drops back.
import ./inlet { Inlet }
import ./past { Past }
import ./sampling
import ./well { WellId }

// The injectors, apart from the known ones, whose water is found in the latest month's pumping.
pub fn search(
  past: Past,
  producer: WellId,
  count: Int,
  known: [WellId],
  edit steps: Int,
) -> List<WellId> {
  if past.injectors().all(it => known.has(it)) { return [] }
  month = past.end() - 1
  inlet = Inlet(past, producer, month)
  sampling.scout_spots(count, month).filter_map(spot => {
    inlet.trace_for_new_water(spot, known, past, edit steps).new_source(known)
  })
}
