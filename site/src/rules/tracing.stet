// Follows a drop back through the past, step by step, to where it came from. Times are in months.
import ./field { Point }
import ./past { Past }
import ./well { WellId }

// A step goes at most this share of the way to the nearest well, and stretches the water round the
// drop by at most this share. Errors grow quickly from 0.6 up.
const stride = 0.5

// A careful trace takes steps that are this many times shorter, and none that crosses into another
// month. It's far slower, but it can tell whether a drop is just ahead of the water or just behind.
pub const care = 3.0

// Near the boundary a step is at most this many meters, so a drop isn't out and back unnoticed.
const step_at_boundary = 2.0

// A step this brief is always taken, so that even a drop that's touching a well moves on.
const briefest_step = 1e-9

// Where a drop was at some time, and how many months its next step back should try to cover.
pub data Drop { at: Point, time: F64, span: F64 }

// Oil has been in the field all along, and water came from that injector without leaving the field.
// Anything that has crossed the boundary is outside, whatever it was before.
pub type Origin = oil | water(WellId) | outside

// `waypoint` is as far back as the drop was seen since a rate last changed.
pub data Trace { origin: Origin, waypoint: Drop }

// The injector, if the drop is water.
pub fn Trace.source(self) -> WellId? {
  if @origin is :water(source) { source } else { none }
}

pub fn Trace.new_source(self, known: [WellId]) -> WellId? {
  source = try @source()
  if known.has(source) { none } else { source }
}

// Traces the drop that was pumped just a year after this one, with no change of rate between them.
// It came the same way, so only the part before the waypoint is left to work out.
pub fn Trace.a_year_later(self, past: Past, edit steps: Int) -> Trace {
  Drop { ..@waypoint, time: @waypoint.time + 12.0 }.trace(past, edit steps)
}

// Carries the drop back by the Runge-Kutta method, and counts the steps that it tries.
pub fn Drop.trace(self, past: Past, edit steps: Int, is_careful: Bool = false) -> Trace {
  var at = @at, time = @time, span = @span, waypoint = self
  var pushes = past.wells.map(it => Push { id: it.id, x: it.at.x, y: it.at.y })
  while time > 0.0 and field.contains(at) {
    if time >= F64(past.steady_since) { waypoint = Drop { at, time, span } }
    steps += 1
    earliest = if is_careful { time.ceil() - 1.0 } else { 0.0 }
    span = min(max(span, briefest_step), time - earliest)
    weigh(edit pushes, past, time, span)
    here = survey(pushes, at)
    if here.injected_by(pushes[here.nearest], at) is some(source) {
      return Trace { origin: :water(source), waypoint }
    }

    load = here.load(at, past.unrest_in(time, span)) * if is_careful { care } else { 1.0 }
    if load > 1.0 and span > briefest_step {
      span *= max(0.85 / load, 0.1)
      continue
    }

    // Exactly on a well this gives NaN, which isn't in the field, and so ends the trace.
    first = here.shift + here.trend
    second = shift(pushes, at - first / 2.0, 0.0)
    third = shift(pushes, at - second / 2.0, 0.0)
    fourth = shift(pushes, at - third, -1.0)
    at = at - (first + (second + third) * 2.0 + fourth) / 6.0
    time -= span
    span *= min(1.0 / load, 5.0)
  }

  Trace { origin: if field.contains(at) { :oil } else { :outside }, waypoint }
}

// What a well does in one step. `size` is its mean strength times the step's length. That would be
// `size + trend` by its strength at the step's later end, and `size - trend` at the earlier.
type Push { id: WellId, x: F64, y: F64, size: F64 = 0.0, trend: F64 = 0.0 }

// Sets the pushes for the `span` months before `time`. Each well's strength is taken to change
// evenly, in the way that gives both halves of the step their true sums.
fn weigh(edit pushes: List<Push>, past: Past, time: F64, span: F64) {
  (late, middle, early) =
    (past.instant(time), past.instant(time - span / 2.0), past.instant(time - span))
  for index in 0..pushes.size {
    (last, first) = (late.strength_sum(index), early.strength_sum(index))
    pushes[index].size = last - first
    pushes[index].trend = 2.0 * (last + first - 2.0 * middle.strength_sum(index))
  }
}

// How far a drop would go in the whole step, at the speed that the pushes give it at this point.
// `lean` goes from -1 at the step's earlier end to 1 at its later end.
fn shift(pushes: [Push], at: Point, lean: F64) -> Point {
  var sum = Point { x: 0.0, y: 0.0 }
  for push in pushes {
    (dx, dy) = (at.x - push.x, at.y - push.y)
    scale = (push.size + push.trend * lean) / (dx * dx + dy * dy)
    sum.x += scale * dx
    sum.y += scale * dy
  }

  sum
}

// The shift at a point and its trend, a bound on the stretching, and the nearest well that pushes.
// Wells may take turns within a step, so their shifts needn't cancel as they go. `travel` is the
// length of the drop's path if none do.
type Survey { shift: Point, trend: Point, travel: F64, shear: F64, nearest: Int, distance: F64 }

fn survey(pushes: [Push], at: Point) -> Survey {
  var mean = Point { x: 0.0, y: 0.0 }, trend = Point { x: 0.0, y: 0.0 }
  var travel = 0.0, shear = 0.0, nearest = 0, least_square = F64.infinity()
  for index, push in pushes {
    if push.size == 0.0 { continue }
    (dx, dy) = (at.x - push.x, at.y - push.y)
    square = dx * dx + dy * dy
    inverse = 1.0 / square
    mean.x += push.size * inverse * dx
    mean.y += push.size * inverse * dy
    trend.x += push.trend * inverse * dx
    trend.y += push.trend * inverse * dy
    travel += push.size.abs() * inverse.sqrt()
    shear += push.size.abs() * inverse
    if square < least_square {
      least_square = square
      nearest = index
    }
  }

  Survey { shift: mean, trend, travel, shear, nearest, distance: least_square.sqrt() }
}

// The step's length, as a share of the longest that's safe.
fn Survey.load(self, at: Point, unrest: F64) -> F64 {
  net = @shift.length_squared().sqrt()
  meters = net + @trend.length_squared().sqrt() / 2.0

  // Only what's given by turns can make a detour, and half of that is needed to get back.
  farthest = net + (@travel - net) * unrest / 2.0
  room = max(field.clearance(at), step_at_boundary)
  max(max(meters / @distance, @shear) / stride, farthest / room)
}

// Names the nearest well, if what it injects in the step covers the drop despite the other wells,
// and they couldn't take the drop over the boundary on its way there.
fn Survey.injected_by(self, push: Push, at: Point) -> WellId? {
  own_shear = push.size / (@distance * @distance)

  // Another injector's pull grows as it draws the drop in, so the drift is only known if it's weak.
  if own_shear <= 0.5 or @shear - own_shear > stride / 2.0 { return none }
  drift = @travel - own_shear * @distance
  room = min(field.clearance(at), field.clearance(Point { x: push.x, y: push.y }))
  if drift < room and @distance + drift < (2.0 * push.size).sqrt() { push.id } else { none }
}
