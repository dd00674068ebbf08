// The whole field at one moment.
import ./gauge { Gauge }
import ./meter { Meter }
import ./months { Time }
import ./parcels { Parcels }
import ./past { Past }
import ./plan { Conditions }
import ./plume { Plume }
import ./sweep { Sweep }
import ./totals { Totals }
import ./well { WellId }

// There's a plume for every injector that could be drilled, so adding one changes nothing until it
// opens. There's likewise a gauge and a meter for every producer.
pub type Flood {
  pub readonly plumes: List<Plume>,
  pub readonly swept: Sweep,
  pub readonly gauges: List<Gauge>,
  pub readonly meters: List<Meter>,
  pub readonly parcels: Parcels,
  past: Past,
}
  claim @plumes.size == well.max_injectors
  claim every index, it in @plumes {
    it.source.role == :injector and it.source.number == index + 1
  }
  claim @gauges.size == well.max_producers and @meters.size == well.max_producers
  claim every index, it in @gauges {
    it.producer.role == :producer and it.producer.number == index + 1
  }

pub fn Flood.new() -> Flood {
  plumes = List.filled_by(well.max_injectors, index => Plume(well.injector(index + 1)))
  gauges = List.filled_by(well.max_producers, index => Gauge(well.producer(index + 1)))
  meters = List.filled(well.max_producers, Meter())
  Flood { plumes, swept: Sweep(), gauges, meters, parcels: Parcels(), past: Past() }
}

pub spec fn Flood.follows(self, before: Flood, conditions: Conditions) -> Bool {
  (every index, it in @plumes { it.follows(before.plumes[index], conditions) })
    and (every index, it in @gauges { it.follows(before.gauges[index], conditions, @plumes) })
}

// Each producer's month has been added to its totals, and the field has given no oil that it lacks.
pub spec fn Flood.meters_on_from(self, before: Flood, conditions: Conditions) -> Bool {
  (every index, it in @meters { it.follows(before.meters[index], conditions, @gauges[index]) })
    and oil_in(@meters) <= max(oil_in(before.meters), conditions.rock.movable_oil())
}

// What was swept stays so, and the cells that the markers are in now are swept too.
pub spec fn Flood.sweeps_on_from(self, before: Flood, time: Time) -> Bool {
  @swept.grows_from(before.swept, time)
    and (time == 0 or every it in @plumes { it.latest.lies_in(@swept) })
}

// The flood a month later, at `time`.
pub fn Flood.after(self, conditions: Conditions, time: Time) -> Flood {
  claim result.follows(self, conditions)
  claim result.sweeps_on_from(self, time)
  claim result.meters_on_from(self, conditions)

  var plumes = List<Plume>(), swept = @swept
  for index, before in @plumes {
    invariant plumes.size == index
    invariant every done, it in plumes { it.follows(@plumes[done], conditions) }
    invariant time == 0 or every it in plumes { it.latest.lies_in(swept) }

    plumes.push(before.after(conditions, time, edit swept))
  }

  var past = @past
  past.add(conditions)
  gauges = @gauges.map(it => it.after(conditions, plumes, past))
  parcels = @parcels.after(conditions)
  meters = @meters_after(conditions, gauges, parcels, past)
  Flood { plumes, swept, gauges, meters, parcels, past }
}

fn Flood.meters_after(
  self,
  conditions: Conditions,
  gauges: [Gauge],
  parcels: Parcels,
  past: Past,
) -> List<Meter> {
  require gauges.size == @meters.size
  claim result.size == @meters.size
  claim every index, it in result { it.follows(@meters[index], conditions, gauges[index]) }
  claim oil_in(result) <= max(oil_in(@meters), conditions.rock.movable_oil())

  room = max(conditions.rock.movable_oil() - @field_totals().oil, 0)
  var meters = List<Meter>(), oil_left = room
  for index, before in @meters {
    invariant meters.size == index and oil_left >= 0
    invariant every done, it in meters { it.follows(@meters[done], conditions, gauges[done]) }
    invariant oil_in(meters) + oil_left == oil_in(@meters[..index]) + room

    meter = before.after(conditions, gauges[index], parcels, past, oil_left)
    oil_left -= meter.totals.oil - before.totals.oil
    meters.push(meter)
  }

  meters
}

spec fn oil_in(meters: [Meter]) -> Int { meters.sum(it => it.totals.oil) }

pub fn Flood.totals_of(self, producer: WellId) -> Totals {
  require producer.role == :producer

  @meters[producer.number - 1].totals
}

pub fn Flood.field_totals(self) -> Totals {
  claim result.oil == oil_in(@meters)
  claim result.oil + result.water + result.outside
    == @meters.sum(it => it.totals.oil + it.totals.water + it.totals.outside)

  Totals {
    oil: @meters.sum(it => it.totals.oil),
    water: @meters.sum(it => it.totals.water),
    outside: @meters.sum(it => it.totals.outside),
  }
}

pub fn Flood.plume_of(self, source: WellId) -> read Plume {
  require source.role == :injector

  @plumes[source.number - 1]
}

// Whether the producer captured any of that injector's markers in the latest month.
pub spec fn Flood.has_delivered(self, source: WellId, producer: WellId) -> Bool {
  source.role == :injector
    and any it in @plumes[source.number - 1].latest.captured { it.producer == producer }
}

pub fn Flood.gauge_of(self, producer: WellId) -> read Gauge {
  require producer.role == :producer

  @gauges[producer.number - 1]
}

// Whether that injector's water has arrived at the producer, in this month or before.
pub fn Flood.has_reached(self, source: WellId, producer: WellId) -> Bool {
  producer.role == :producer and @gauge_of(producer).sources.has(source)
}

pub data Tally { released: Int, underground: Int, produced: Int, beyond: Int }

pub fn Flood.tally(self) -> Tally {
  claim result.released == result.underground + result.produced + result.beyond
  claim result.released == @plumes.sum(it => it.released)
  claim result.produced == @plumes.sum(it => it.produced)
    and result.beyond == @plumes.sum(it => it.beyond)

  Tally {
    released: @plumes.sum(it => it.released),
    underground: @plumes.sum(it => it.latest.underground.size),
    produced: @plumes.sum(it => it.produced),
    beyond: @plumes.sum(it => it.beyond),
  }
}
