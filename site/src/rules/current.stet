// The flow of one month, which is the sum of each open well's radial flow. Times are in months.
import math { tau }
import ./field { Point }
import ./months
import ./plan { Conditions, OpenWell }
import ./sweep { Sweep, Visit }
import ./well { WellId }

// Markers start this many meters from an injector, and are captured no further from a producer.
pub const wellbore = 1.0

// A step goes at most this share of the way to the nearest well.
const stride = 0.25

// Nor does it go so far that it could jump over a cell.
const longest_step = F64(sweep.cell_size) / 2.0

// At r meters from the well, water moves away at `strength / r` meters a month. That holds down to
// `bore` meters, which is where a producer captures a marker.
pub data Radial { id: WellId, x: F64, y: F64, strength: F64, bore: F64 = wellbore }

pub type Current { pub readonly radials: List<Radial> }

pub fn Current.new(conditions: Conditions) -> Current {
  depth = conditions.rock.movable_depth()
  flow = Current { radials: conditions.open.map(it => radial_of(it, depth)) }
  Current { radials: flow.radials.map(it => Radial { ..it, bore: flow.bore_of(it) }) }
}

// A fast stream can carry water within a meter of a weak producer and away again. So it captures a
// marker only where its own pull is at least twice the other wells' drift, and there's no escape.
fn Current.bore_of(self, radial: Radial) -> F64 {
  if radial.id.role == :injector { return wellbore }
  others = Current { radials: @radials.filter(it => it.id != radial.id) }
  stream = others.probe(Point { x: radial.x, y: radial.y })
  drift = stream.velocity.length() + stream.shear * wellbore
  min(wellbore, -radial.strength / (2.0 * drift))
}

fn radial_of(open: OpenWell, depth: F64) -> Radial {
  size = F64(open.rate) * months.days_each / (tau * depth)
  strength = if open.id.role == :injector { size } else { -size }
  Radial { id: open.id, x: F64(open.site.x), y: F64(open.site.y), strength }
}

// `shear` is a bound on how much the velocity changes in a meter.
pub data Probe { velocity: Point, shear: F64, nearest_well: F64 }

pub fn Current.probe(self, point: Point) -> Probe {
  var east = 0.0, south = 0.0, shear = 0.0, nearest = F64.infinity()
  for radial in @radials {
    dx = point.x - radial.x
    dy = point.y - radial.y
    square = max(dx * dx + dy * dy, radial.bore * radial.bore)
    push = radial.strength / square
    east += push * dx
    south += push * dy
    shear += push.abs()
    if square < nearest { nearest = square }
  }

  Probe { velocity: Point { x: east, y: south }, shear, nearest_well: nearest.sqrt() }
}

fn Probe.safe_time(self) -> F64 {
  distance = min(@nearest_well * stride, longest_step)
  min(distance / @velocity.length_squared().sqrt(), stride / @shear)
}

fn Current.producer_at(self, point: Point) -> WellId? {
  @radials.first_where(it => {
    it.id.role == :producer and (it.x - point.x).hypot(it.y - point.y) <= it.bore
  })?.id
}

// Where a marker is at the end of a month.
pub type Fate = underground(Point) | produced(WellId) | beyond

// Carries a marker along by the midpoint method, and sweeps the cells that it passes through.
pub fn Current.carry(self, start: Point, time: F64, edit swept: Sweep, visit: Visit) -> Fate {
  claim if result is :produced(id) { id.role == :producer and @radials.any(it => it.id == id) }
  claim if result is :underground(point) { field.contains(point) }
  claim swept.grows_from(old swept, visit.time)
  claim if result is :underground(point) and visit.time > 0 { swept.is_swept(sweep.cell_at(point)) }

  var at = start, time_left = time
  loop {
    if not field.contains(at) { return :beyond }
    swept.record(at, visit)
    if time_left <= 0.0 { return :underground(at) }

    here = @probe(at)
    if here.nearest_well <= wellbore and @producer_at(at) is some(id) { return :produced(id) }
    step = min(time_left, here.safe_time())
    halfway = at + here.velocity * (step / 2.0)
    at = at + @probe(halfway).velocity * step
    time_left -= step
  }
}
