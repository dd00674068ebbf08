// The flow in every month so far, through which a drop that a producer pumps can be followed back
// to where it came from. Times are in months.
import math { tau }
import ./current { Current }
import ./field { Point }
import ./plan { Conditions }
import ./well { WellId }

// A step goes at most this share of the way to the nearest well, and stretches the water round the
// drop by at most this share. Errors grow quickly from 0.6 up.
const stride = 0.5

// A careful trace takes steps that are this many times shorter, and none that crosses into another
// month. It's far slower, but it can tell whether a drop is just ahead of the water or just behind.
const care = 3.0

// Near the boundary a step is at most this many meters, so a drop isn't out and back unnoticed.
const step_at_boundary = 2.0

// A step this brief is always taken, so that even a drop that's touching a well moves on.
const briefest_step = 1e-9

// What a well does in one step. `size` is its mean strength times the step's length. That would be
// `size + trend` by its strength at the step's later end, and `size - trend` at the earlier.
type Push { id: WellId, x: F64, y: F64, size: F64 = 0.0, trend: F64 = 0.0 }

const most_wells = well.max_injectors + well.max_producers

// Every step reads six of these, and one of a fixed size is quicker to read than a List.
type ByWell = [F64; most_wells]

pub type Past {
  conditions: List<Frozen<Conditions>> = [],
  // Every well that has been open.
  wells: List<Push> = [],
  // At each whole time, each of those wells' strengths added up over the months before. With these
  // one step can cover many months, even of a ramp.
  totals: List<Frozen<ByWell>>,
  // For each month, the largest share by which a rate changed as it began, plus the earlier ones.
  unrest: List<F64> = [],
  // No rate has changed since the start of this month.
  pub readonly steady_since: Int = 0,
}

pub fn Past.new() -> Past { Past { totals: [Frozen.of([0.0; most_wells])] } }

// How many months it has.
pub fn Past.end(self) -> Size { @conditions.size }

// Every injector that has been open.
pub fn Past.injectors(self) -> List<WellId> {
  @wells.map(it => it.id).filter(it => it.role == :injector)
}

pub fn Past.add(edit self, month: Conditions) {
  var totals: ByWell = copy @totals[@end()]
  for it in Current(month).radials {
    index = @wells.find_where(known => known.id == it.id) else @wells.size
    if index == @wells.size { @wells.push(Push { id: it.id, x: it.x, y: it.y }) }
    totals[index] += it.strength
  }

  before = @conditions.last() else Frozen.of(month)
  change = max(largest_fall(before, month), largest_fall(month, before))
  @unrest.push((@unrest.last() else 0.0) + change)

  latest = Frozen.of(month)
  if @conditions.last() != latest { @steady_since = @end() }
  @totals.push(Frozen.of(totals))
  @conditions.push(latest)
}

// The largest share of its rate that a well loses. It's 1 if one stops.
fn largest_fall(before: Conditions, after: Conditions) -> F64 {
  falls = before.open.map(was => {
    1.0 - F64(after.open.first_where(it => it.id == was.id)?.rate else 0) / F64(was.rate)
  })

  max(falls.max() else 0.0, 0.0)
}

// Where a drop was at some time, and how many months its next step back should try to cover.
pub data Drop { at: Point, time: F64, span: F64 }

// The flow close to a producer in one month: its own pull, and the other wells' drift and shear.
pub type Inlet { site: Point, month: Int, pull: F64, drift: Point, shear: F64 }

pub fn Past.inlet(self, producer: WellId, month: Int) -> Inlet {
  all = @conditions[month]
  own = Current(all).radials.first_where(it => it.id == producer) else panic("it wasn't pumping")
  site = Point { x: own.x, y: own.y }
  others = Conditions { rock: all.rock, open: all.open.filter(it => it.id != producer) }
  probe = Current(others).probe(site)
  Inlet { site, month, pull: -own.strength, drift: probe.velocity, shear: probe.shear }
}

// The drop that's pumped `part` of the way through the month, from `turn` of the way round the
// well. Equal turns bring in equal volumes.
pub fn Inlet.drop(self, part: F64, turn: F64, is_careful: Bool = false) -> Drop {
  // It starts `lead` months from the well, where the drift is at most a quarter of the pull and
  // nearly even. That's close enough to allow for the drift to first order, and saves many steps.
  longest_lead = min(part, min(@pull / @drift.length_squared() / 32.0, 0.02 / @shear))
  lead = if is_careful { longest_lead / (care * care) } else { longest_lead }
  way = Point { x: (turn * tau).cos(), y: (turn * tau).sin() }
  radius = (2.0 * @pull * lead).sqrt() + way.dot(@drift) * lead * 4.0 / 3.0
  at = @site + way * radius - @drift * (2.0 * lead)
  Drop { at, time: F64(@month) + part - lead, span: lead * 0.75 }
}

// `source` is the injector that a drop came from, unless it has been in the rock from the start or
// has crossed the boundary. It's oil if it has been in the field all along. `waypoint` is as far
// back as it was seen since a rate last changed.
pub data Trace { source: WellId?, is_oil: Bool = false, waypoint: Drop }

pub fn Trace.new_source(self, known: [WellId]) -> WellId? {
  source = try @source
  if known.has(source) { none } else { source }
}

// Traces one of an inlet's drops. A single drop is enough to report a new injector's water, so one
// that seems to be that is traced again with care.
pub fn Past.trace_pumped(
  self,
  inlet: Inlet,
  part: F64,
  turn: F64,
  known: [WellId],
  edit steps: Int,
) -> Trace {
  quick = @trace(inlet.drop(part, turn), edit steps)
  if quick.new_source(known) is none { return quick }
  @trace(inlet.drop(part, turn, is_careful: true), edit steps, is_careful: true)
}

// Carries a drop back by the Runge-Kutta method, and counts the steps that it tries.
pub fn Past.trace(self, start: Drop, edit steps: Int, is_careful: Bool = false) -> Trace {
  var at = start.at, time = start.time, span = start.span, waypoint = start, pushes = @wells
  while time > 0.0 and field.contains(at) {
    if time >= F64(@steady_since) { waypoint = Drop { at, time, span } }
    steps += 1
    earliest = if is_careful { time.ceil() - 1.0 } else { 0.0 }
    span = min(max(span, briefest_step), time - earliest)
    @weigh(edit pushes, time, span)
    here = survey(pushes, at)
    if here.injected_by(pushes[here.nearest], at) is some(source) {
      return Trace { source, waypoint }
    }

    load = here.load(at, @unrest_in(time, span)) * if is_careful { care } else { 1.0 }
    if load > 1.0 and span > briefest_step {
      span *= max(0.85 / load, 0.1)
      continue
    }

    // Exactly on a well this gives NaN, which isn't in the field, and so ends the trace.
    first = here.shift + here.trend
    second = shift(pushes, at - first / 2.0, 0.0)
    third = shift(pushes, at - second / 2.0, 0.0)
    fourth = shift(pushes, at - third, -1.0)
    at = at - (first + (second + third) * 2.0 + fourth) / 6.0
    time -= span
    span *= min(1.0 / load, 5.0)
  }

  Trace { source: none, is_oil: field.contains(at), waypoint }
}

// Traces the drop that was pumped just a year after an earlier one, with no change of rate between
// them. It came the same way, so only the part before the waypoint is left to work out.
pub fn Past.trace_a_year_after(self, earlier: Trace, edit steps: Int) -> Trace {
  @trace(Drop { ..earlier.waypoint, time: earlier.waypoint.time + 12.0 }, edit steps)
}

// Sets the pushes for the `span` months before `time`. Each well's strength is taken to change
// evenly, in the way that gives both halves of the step their true totals.
fn Past.weigh(self, edit pushes: List<Push>, time: F64, span: F64) {
  (late, middle, early) = (@instant(time), @instant(time - span / 2.0), @instant(time - span))
  for index in 0..pushes.size {
    (last, first) = (late.total(index), early.total(index))
    pushes[index].size = last - first
    pushes[index].trend = 2.0 * (last + first - 2.0 * middle.total(index))
  }
}

// The share of their pushes that the wells may give by turns, in the `span` months before `time`.
fn Past.unrest_in(self, time: F64, span: F64) -> F64 {
  first = (time - span).to_int_clamped(0, @end() - 1)
  last = (time.ceil() - 1.0).to_int_clamped(0, @end() - 1)
  min(@unrest[last] - @unrest[first], 1.0)
}

// A time that's `part` of the way from one list of totals to the next.
type Instant { before: read ByWell, after: read ByWell, part: F64 }

fn Past.instant(self, time: F64) -> Instant {
  month = time.to_int_clamped(0, @end() - 1)
  Instant { before: @totals[month], after: @totals[month + 1], part: time - F64(month) }
}

fn Instant.total(self, index: Int) -> F64 {
  @before[index] + (@after[index] - @before[index]) * @part
}

// How far a drop would go in the whole step, at the speed that the pushes give it at this point.
// `lean` goes from -1 at the step's earlier end to 1 at its later end.
fn shift(pushes: [Push], at: Point, lean: F64) -> Point {
  var sum = Point { x: 0.0, y: 0.0 }
  for push in pushes {
    (dx, dy) = (at.x - push.x, at.y - push.y)
    scale = (push.size + push.trend * lean) / (dx * dx + dy * dy)
    sum.x += scale * dx
    sum.y += scale * dy
  }

  sum
}

// The shift at a point and its trend, a bound on the stretching, and the nearest well that pushes.
// Wells may take turns within a step, so their shifts needn't cancel as they go. `travel` is the
// length of the drop's path if none do.
type Survey { shift: Point, trend: Point, travel: F64, shear: F64, nearest: Int, distance: F64 }

fn survey(pushes: [Push], at: Point) -> Survey {
  var mean = Point { x: 0.0, y: 0.0 }, trend = Point { x: 0.0, y: 0.0 }
  var travel = 0.0, shear = 0.0, nearest = 0, least_square = F64.infinity()
  for index, push in pushes {
    if push.size == 0.0 { continue }
    (dx, dy) = (at.x - push.x, at.y - push.y)
    square = dx * dx + dy * dy
    inverse = 1.0 / square
    mean.x += push.size * inverse * dx
    mean.y += push.size * inverse * dy
    trend.x += push.trend * inverse * dx
    trend.y += push.trend * inverse * dy
    travel += push.size.abs() * inverse.sqrt()
    shear += push.size.abs() * inverse
    if square < least_square {
      least_square = square
      nearest = index
    }
  }

  Survey { shift: mean, trend, travel, shear, nearest, distance: least_square.sqrt() }
}

// The step's length, as a share of the longest that's safe.
fn Survey.load(self, at: Point, unrest: F64) -> F64 {
  net = @shift.length_squared().sqrt()
  meters = net + @trend.length_squared().sqrt() / 2.0

  // Only what's given by turns can make a detour, and half of that is needed to get back.
  farthest = net + (@travel - net) * unrest / 2.0
  room = max(field.clearance(at), step_at_boundary)
  max(max(meters / @distance, @shear) / stride, farthest / room)
}

// Names the nearest well, if what it injects in the step covers the drop despite the other wells,
// and they couldn't take the drop over the boundary on its way there.
fn Survey.injected_by(self, push: Push, at: Point) -> WellId? {
  own_shear = push.size / (@distance * @distance)

  // Another injector's pull grows as it draws the drop in, so the drift is only known if it's weak.
  if own_shear <= 0.5 or @shear - own_shear > stride / 2.0 { return none }
  drift = @travel - own_shear * @distance
  room = min(field.clearance(at), field.clearance(Point { x: push.x, y: push.y }))
  if drift < room and @distance + drift < (2.0 * push.size).sqrt() { push.id } else { none }
}
