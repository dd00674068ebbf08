// The water-cut limit closes producers for good. `earlier` is always every month before the flood's
// moment, so its size is the time.
import ./flood { Flood }
import ./months { horizon }
import ./plan { Conditions, Plan }
import ./well { WellId }

// The cut that a producer reads if it's flowing, or none if it pumped nothing in the year before.
pub fn cut_of(producer: WellId, flood: Flood, earlier: [Conditions]) -> F64? {
  claim (result is not none)
    == any month in max(earlier.size - 12, 0)..earlier.size { earlier[month].is_open(producer) }

  if not earlier[max(earlier.size - 12, 0)..].any(it => it.is_open(producer)) { return none }
  flood.gauge_of(producer).mix().water_cut()
}

// The producers that have closed by now, given those that had a month ago.
pub fn closed_after(
  closed: [WellId],
  plan: Plan,
  flood: Flood,
  earlier: [Conditions],
) -> List<WellId> {
  claim every id: WellId {
    result.has(id) == (closed.has(id) or would_close(id, plan, flood, earlier))
  }

  limit = plan.cut_limit else return closed
  scheduled = plan.conditions_in(min(earlier.size, horizon - 1))
  closed + List.filled_by(well.max_producers, index => well.producer(index + 1)).filter(id => {
    not closed.has(id) and scheduled.is_open(id) and is_at(limit, cut_of(id, flood, earlier))
  })
}

// Whether the producer's schedule has it flowing now, and its cut is at or above the limit.
pub spec fn would_close(producer: WellId, plan: Plan, flood: Flood, earlier: [Conditions]) -> Bool {
  producer.role == :producer
    and plan.cut_limit is some(limit)
    and plan.conditions_in(min(earlier.size, horizon - 1)).is_open(producer)
    and cut_of(producer, flood, earlier) is some(cut)
    and cut >= F64(limit) / 100.0
}

fn is_at(limit: Int, reading: F64?) -> Bool { reading is some(cut) and cut >= F64(limit) / 100.0 }

expect is_at(80, 4.0 / 5.0) and not is_at(80, 0.7999) and not is_at(50, none)
