// The whole field at one moment.
import ./months { Time }
import ./oil_account { OilAccount }
import ./parcels { Parcels }
import ./past { Past }
import ./plan { Conditions }
import ./plume { Plume }
import ./sweep { Sweep }
import ./totals { Totals }
import ./volume { Sixteenths }
import ./water_gauge { WaterGauge }
import ./well { WellId }

// There's a plume for every injector that could be drilled, so adding one changes nothing until it
// opens. There's likewise a water gauge and an oil account for every producer.
pub type Flood {
  pub readonly plumes: List<Plume>,
  pub readonly swept: Sweep,
  pub readonly gauges: List<WaterGauge>,
  pub readonly accounts: List<OilAccount>,
  pub readonly parcels: Parcels,
  past: Past,
}
  claim @plumes.size == well.max_injectors
  claim every index, it in @plumes {
    it.source.role == :injector and it.source.number == index + 1
  }
  claim @gauges.size == well.max_producers and @accounts.size == well.max_producers
  claim every index, it in @gauges {
    it.producer.role == :producer and it.producer.number == index + 1
  }

pub fn Flood.new() -> Flood {
  plumes = List.filled_by(well.max_injectors, index => Plume(well.injector(index + 1)))
  gauges = List.filled_by(well.max_producers, index => WaterGauge(well.producer(index + 1)))
  accounts = List.filled(well.max_producers, OilAccount())
  Flood { plumes, swept: Sweep(), gauges, accounts, parcels: Parcels(), past: Past() }
}

pub spec fn Flood.follows(self, before: Flood, conditions: Conditions) -> Bool {
  (every index, it in @plumes { it.follows(before.plumes[index], conditions) })
    and (every index, it in @gauges { it.follows(before.gauges[index], conditions, @plumes) })
}

// Each producer's month has been added to its totals, and the field has given no oil that it lacks.
pub spec fn Flood.accounts_follow(self, before: Flood, conditions: Conditions) -> Bool {
  (every index, it in @accounts {
    it.follows(before.accounts[index], conditions, @gauges[index])
  }) and oil_in(@accounts) <= max(oil_in(before.accounts), conditions.rock.movable_oil())
}

// What was swept stays so, and the cells that the markers are in now are swept too.
pub spec fn Flood.sweeps_on_from(self, before: Flood, time: Time) -> Bool {
  @swept.grows_from(before.swept, time)
    and (time == 0 or every it in @plumes { it.latest.lies_in(@swept) })
}

// The flood a month later, at `time`.
pub fn Flood.after(self, conditions: Conditions, time: Time) -> Flood {
  claim result.follows(self, conditions)
  claim result.sweeps_on_from(self, time)
  claim result.accounts_follow(self, conditions)

  var plumes = List<Plume>(), swept = @swept
  for index, before in @plumes {
    invariant plumes.size == index
    invariant every done, it in plumes { it.follows(@plumes[done], conditions) }
    invariant time == 0 or every it in plumes { it.latest.lies_in(swept) }

    plumes.push(before.after(conditions, time, edit swept))
  }

  var past = @past
  past.add(conditions)
  gauges = @gauges.map(it => it.after(conditions, plumes, past))
  parcels = @parcels.after(conditions)
  accounts = @accounts_after(conditions, gauges, parcels, past)
  Flood { plumes, swept, gauges, accounts, parcels, past }
}

fn Flood.accounts_after(
  self,
  conditions: Conditions,
  gauges: [WaterGauge],
  parcels: Parcels,
  past: Past,
) -> List<OilAccount> {
  require gauges.size == @accounts.size
  claim result.size == @accounts.size
  claim every index, it in result { it.follows(@accounts[index], conditions, gauges[index]) }
  claim oil_in(result) <= max(oil_in(@accounts), conditions.rock.movable_oil())

  room = max(conditions.rock.movable_oil() - @field_totals().oil, 0)
  var accounts = List<OilAccount>(), oil_left = room
  for index, before in @accounts {
    invariant accounts.size == index and oil_left >= 0
    invariant every done, it in accounts { it.follows(@accounts[done], conditions, gauges[done]) }
    invariant oil_in(accounts) + oil_left == oil_in(@accounts[..index]) + room

    account = before.after(conditions, gauges[index], parcels, past, oil_left)
    oil_left -= account.totals.oil - before.totals.oil
    accounts.push(account)
  }

  accounts
}

spec fn oil_in(accounts: [OilAccount]) -> Sixteenths { accounts.sum(it => it.totals.oil) }

pub fn Flood.totals_of(self, producer: WellId) -> Totals {
  require producer.role == :producer

  @accounts[producer.number - 1].totals
}

pub fn Flood.field_totals(self) -> Totals {
  claim result.oil == oil_in(@accounts)
  claim result.oil + result.water + result.outside
    == @accounts.sum(it => it.totals.oil + it.totals.water + it.totals.outside)

  Totals {
    oil: @accounts.sum(it => it.totals.oil),
    water: @accounts.sum(it => it.totals.water),
    outside: @accounts.sum(it => it.totals.outside),
  }
}

pub fn Flood.plume_of(self, source: WellId) -> read Plume {
  require source.role == :injector

  @plumes[source.number - 1]
}

// Whether the producer captured any of that injector's markers in the latest month.
pub spec fn Flood.has_delivered(self, source: WellId, producer: WellId) -> Bool {
  source.role == :injector
    and any it in @plumes[source.number - 1].latest.captured { it.producer == producer }
}

pub fn Flood.gauge_of(self, producer: WellId) -> read WaterGauge {
  require producer.role == :producer

  @gauges[producer.number - 1]
}

// Whether that injector's water has arrived at the producer, in this month or before.
pub fn Flood.has_reached(self, source: WellId, producer: WellId) -> Bool {
  producer.role == :producer and @gauge_of(producer).sources.has(source)
}

pub data Tally { released: Int, underground: Int, produced: Int, beyond: Int }

pub fn Flood.tally(self) -> Tally {
  claim result.released == result.underground + result.produced + result.beyond
  claim result.released == @plumes.sum(it => it.released)
  claim result.produced == @plumes.sum(it => it.produced)
    and result.beyond == @plumes.sum(it => it.beyond)

  Tally {
    released: @plumes.sum(it => it.released),
    underground: @plumes.sum(it => it.latest.underground.size),
    produced: @plumes.sum(it => it.produced),
    beyond: @plumes.sum(it => it.beyond),
  }
}
