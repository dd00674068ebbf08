// A forecast is a plan with its finished history, and says whose water reaches which producer.
import ./field { Site }
import ./flood { Flood }
import ./history { History }
import ./link { Link, are_links_of, captures, captures_match, links_in }
import ./mix { Cut }
import ./months { Time }
import ./plan { Plan }
import ./well { WellId }

pub type Forecast {
  pub readonly plan: Plan,
  pub readonly run: History,
  pub readonly links: List<Link>,
}
  claim @run.is_of(@plan) and @run.is_complete()
  claim are_links_of(@links, @run)

// Begins from a history of any plan, and works out whatever that can't supply.
pub fn Forecast.new(take plan: Plan, take start: History = History()) -> Forecast {
  claim result.plan == plan

  var run = start
  run.rewind_for(plan)
  while not run.is_complete() {
    invariant run.is_of(plan)

    run.extend(plan)
  }

  links = links_in(run)
  Forecast { plan, run, links }
}

pub fn Forecast.at(self, time: Time) -> Frozen<Flood> { @run.floods[time] }

pub fn Forecast.site_of(self, id: WellId) -> Site {
  @plan.find(id)?.site else panic("the well isn't in this forecast's plan")
}

pub fn Forecast.links_by_arrival(self) -> List<Link> { @links.sorted_by(it => it.first_time()) }

// When water first reaches a producer. Several injectors' water may get there in the same month.
pub data Breakthrough { time: Time, sources: List<WellId> }

pub fn Forecast.breakthrough(self, producer: WellId) -> Breakthrough? {
  // The producer captures nothing before that time, or ever if there's none.
  claim every time in 0..(result?.time else months.horizon + 1) {
    every source: WellId { not @run.floods[time].has_delivered(source, producer) }
  }

  // At that time it captures the markers of those injectors, and no others.
  claim if result is some(first) {
    first.sources.size > 0 and every source: WellId {
      first.sources.has(source) == @run.floods[first.time].has_delivered(source, producer)
    }
  }

  prove every source: WellId {
    every time: Time {
      @run.floods[time].has_delivered(source, producer)
        == any it in captures(@run.floods, source, producer) { it.time == time }
    }
  } by {
    captures_match(@run.floods, source, producer, time)
  }

  firsts = @links.filter_map(it => if it.producer == producer {
    (it.first_time(), it.source)
  } else {
    none
  })

  time = try firsts.map(it => it.0).min()
  sources = firsts.filter(it => it.0 == time).map(it => it.1)

  // A link that delivers at the earliest time must begin then, and so is among the sources.
  prove every it in firsts { it.0 != time or sources.has(it.1) }
  prove every it in @links {
    if it.producer == producer and @run.floods[time].has_delivered(it.source, producer) {
      firsts.has((it.first_time(), it.source)) and it.first_time() == time
    }
  }

  Breakthrough { time, sources }
}

// How many of an injector's markers a producer captured between two times.
pub spec fn Forecast.delivered(
  self,
  source: WellId,
  producer: WellId,
  from: Time,
  to: Time,
) -> Int {
  captures(@run.floods, source, producer).count(it => from < it.time <= to)
}

pub data Share { key source: WellId, markers: Int }

// The markers that a producer captured between two times, for each injector that sent it any.
pub fn Forecast.shares(self, producer: WellId, from: Time, to: Time) -> List<Share> {
  claim every it in result { 0 < it.markers == @delivered(it.source, producer, from, to) }
  claim every source: WellId {
    @delivered(source, producer, from, to) == 0 or any it in result { it.source == source }
  }

  claim result.strictly_sorted((one, other) => one.source.number < other.source.number)

  var found = List<Share>()
  for index, link in @links {
    invariant every it in found { 0 < it.markers == @delivered(it.source, producer, from, to) }
    invariant every it in found {
      any done in @links[..index] { done.source == it.source and done.producer == producer }
    }

    invariant every done in @links[..index] {
      done.producer != producer
        or @delivered(done.source, producer, from, to) == 0
        or any it in found { it.source == done.source }
    }

    invariant found.strictly_sorted((one, other) => one.source.number < other.source.number)

    if link.producer != producer { continue }
    markers = link.markers_by(to) - link.markers_by(from)
    if markers > 0 { found.push(Share { source: link.source, markers }) }
  }

  found
}

// The figure that's reported for a producer, or none for "no flow".
pub fn Forecast.water_cut(self, producer: WellId, time: Time) -> F64? {
  claim if result is some(cut) { 0.0 <= cut <= 1.0 }

  // There's a figure just when the well is flowing, and has pumped something to take a share of.
  claim every it in @plan.wells {
    is_flowing = it.schedule.rate_in(min(time, months.horizon - 1)) > 0
    has_pumped = any month in max(time - 12, 0)..time { it.schedule.rate_in(month) > 0 }
    if it.id == producer { (result is not none) == (is_flowing and has_pumped) }
  }

  if not @run.conditions[min(time, months.horizon - 1)].is_open(producer) { return none }
  if not @run.conditions[max(time - 12, 0)..time].any(it => it.is_open(producer)) { return none }
  @at(time).gauge_of(producer).mix().water_cut()
}

// Each injector's part of what a producer pumped in the year before `time`.
pub fn Forecast.water_cuts(self, producer: WellId, time: Time) -> List<Cut> {
  @at(time).gauge_of(producer).mix().cuts()
}
