// The flow close to a producer in one month, which says where the drops that it pumps come in from.
import math { tau }
import ./current { Current }
import ./field { Point }
import ./past { Past }
import ./plan { Conditions }
import ./sampling { Spot }
import ./tracing { Drop, Trace, care }
import ./well { WellId }

// `pull` is the producer's own strength. The drift and the shear are the other wells' doing.
pub type Inlet { site: Point, month: Int, pull: F64, drift: Point, shear: F64 }

pub fn Inlet.new(past: Past, producer: WellId, month: Int) -> Inlet {
  all = past.conditions[month]
  own = Current(all).radials.first_where(it => it.id == producer) else panic("it wasn't pumping")
  site = Point { x: own.x, y: own.y }
  others = Conditions { rock: all.rock, open: all.open.filter(it => it.id != producer) }
  probe = Current(others).probe(site)
  Inlet { site, month, pull: -own.strength, drift: probe.velocity, shear: probe.shear }
}

// The drop that's pumped at that spot. Equal turns bring in equal volumes.
pub fn Inlet.drop(self, spot: Spot, is_careful: Bool = false) -> Drop {
  // It starts `lead` months from the well, where the drift is at most a quarter of the pull and
  // nearly even. That's close enough to allow for the drift to first order, and saves many steps.
  longest_lead = min(spot.part, min(@pull / @drift.length_squared() / 32.0, 0.02 / @shear))
  lead = if is_careful { longest_lead / (care * care) } else { longest_lead }
  way = Point { x: (spot.turn * tau).cos(), y: (spot.turn * tau).sin() }
  radius = (2.0 * @pull * lead).sqrt() + way.dot(@drift) * lead * 4.0 / 3.0
  at = @site + way * radius - @drift * (2.0 * lead)
  Drop { at, time: F64(@month) + spot.part - lead, span: lead * 0.75 }
}

// Traces one of those drops. A single drop is enough to report a new injector's water, so one that
// seems to be that is traced again with care.
pub fn Inlet.trace_for_new_water(
  self,
  spot: Spot,
  known: [WellId],
  past: Past,
  edit steps: Int,
) -> Trace {
  quick = @drop(spot).trace(past, edit steps)
  if quick.new_source(known) is none { return quick }
  @drop(spot, is_careful: true).trace(past, edit steps, is_careful: true)
}
