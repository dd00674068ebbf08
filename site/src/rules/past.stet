// A record of the flow in every month so far, which tracing.stet follows drops back through. Times
// are in months, and a well's strength is that of its `Radial`.
import ./current { Current }
import ./field { Point }
import ./plan { Conditions }
import ./well { WellId }

pub data Wellhead { id: WellId, at: Point }

const most_wells = well.max_injectors + well.max_producers

// Every step of a trace reads six of these, and one of a fixed size is quicker to read than a List.
type ByWell = [F64; most_wells]

pub type Past {
  pub readonly conditions: List<Frozen<Conditions>> = [],
  // Every well that has been open.
  pub readonly wells: List<Wellhead> = [],
  // At each whole time, each of those wells' strengths added up over the months before. With these
  // one step can cover many months, even of a ramp.
  strength_sums: List<Frozen<ByWell>>,
  // For each month, the largest share by which a rate changed as it began, plus the earlier ones.
  unrest: List<F64> = [],
  // No rate has changed since the start of this month.
  pub readonly steady_since: Int = 0,
}

pub fn Past.new() -> Past { Past { strength_sums: [Frozen.of([0.0; most_wells])] } }

// How many months it has.
pub fn Past.end(self) -> Size { @conditions.size }

// Whether every month so far has had the same rates.
pub fn Past.is_steady(self) -> Bool { @steady_since == 0 }

// Every injector that has been open.
pub fn Past.injectors(self) -> List<WellId> {
  @wells.map(it => it.id).filter(it => it.role == :injector)
}

pub fn Past.add(edit self, month: Conditions) {
  var sums: ByWell = copy @strength_sums[@end()]
  for it in Current(month).radials {
    index = @wells.find_where(known => known.id == it.id) else @wells.size
    if index == @wells.size {
      @wells.push(Wellhead { id: it.id, at: Point { x: it.x, y: it.y } })
    }

    sums[index] += it.strength
  }

  before = @conditions.last() else Frozen.of(month)
  change = max(largest_fall(before, month), largest_fall(month, before))
  @unrest.push((@unrest.last() else 0.0) + change)

  latest = Frozen.of(month)
  if @conditions.last() != latest { @steady_since = @end() }
  @strength_sums.push(Frozen.of(sums))
  @conditions.push(latest)
}

// The largest share of its rate that a well loses. It's 1 if one stops.
fn largest_fall(before: Conditions, after: Conditions) -> F64 {
  falls = before.open.map(was => {
    1.0 - F64(after.open.first_where(it => it.id == was.id)?.rate else 0) / F64(was.rate)
  })

  max(falls.max() else 0.0, 0.0)
}

// The share of their flow that the wells may give by turns, in the `span` months before `time`.
pub fn Past.unrest_in(self, time: F64, span: F64) -> F64 {
  first = (time - span).to_int_clamped(0, @end() - 1)
  last = (time.ceil() - 1.0).to_int_clamped(0, @end() - 1)
  min(@unrest[last] - @unrest[first], 1.0)
}

// A time that's `part` of the way from one whole time's sums to the next one's.
pub type Instant { before: read ByWell, after: read ByWell, part: F64 }

pub fn Past.instant(self, time: F64) -> Instant {
  month = time.to_int_clamped(0, @end() - 1)
  Instant {
    before: @strength_sums[month],
    after: @strength_sums[month + 1],
    part: time - F64(month),
  }
}

// The strength of the well at that index of `wells`, added up from the start until this time.
pub fn Instant.strength_sum(self, index: Int) -> F64 {
  @before[index] + (@after[index] - @before[index]) * @part
}
