// A forecast is a plan with its finished history, and says whose water reaches which producer.
import ./closing { cut_of }
import ./field { Site }
import ./flood { Flood }
import ./history { History, stays_closed }
import ./link { Link, are_links_of, captures_in, links_in }
import ./mix { CutPart }
import ./months { Time }
import ./plan { Plan }
import ./schedule { Rate }
import ./well { Well, WellId }

pub type Forecast {
  pub readonly plan: Plan,
  pub readonly run: History,
  pub readonly links: List<Link>,
}
  claim @run.is_of(@plan) and @run.is_complete()
  claim are_links_of(@links, @run)

// Begins from a history of any plan, and works out whatever that can't supply.
pub fn Forecast.new(take plan: Plan, take start: History = History()) -> Forecast {
  claim result.plan == plan

  var run = start
  run.rewind_for(plan)
  while not run.is_complete() {
    invariant run.is_of(plan)

    run.extend(plan)
  }

  links = links_in(run)
  Forecast { plan, run, links }
}

pub fn Forecast.at(self, time: Time) -> Frozen<Flood> { @run.floods[time] }

pub fn Forecast.site_of(self, id: WellId) -> Site {
  @plan.find(id)?.site else panic("the well isn't in this forecast's plan")
}

pub fn Forecast.is_closed(self, id: WellId, time: Time) -> Bool { @run.closed[time].has(id) }

// When the water-cut limit closes a producer.
pub fn Forecast.closing(self, id: WellId) -> Time? { @run.closed.find_where(it => it.has(id)) }

// The first time at which another plan has other rates, or its limit makes other closings.
pub fn Forecast.first_difference(self, other: Plan) -> Time? {
  claim if result is some(end) {
    (every month in 0..end { @plan.conditions_in(month) == other.conditions_in(month) })
      and (every time in 1..end { @run.has_closings_of(other, time) })
      and (plan.first_difference_in_conditions(@plan, other) == end
        or (end > 0 and not @run.has_closings_of(other, end)))
  }

  in_rates = plan.first_difference_in_conditions(@plan, other)
  for time in 1..=(in_rates else months.horizon) {
    if not @run.closes_alike(other, time) { return time }
  }

  in_rates
}

// The rate at which a well really flows from that time on. At the very end it's the last month's,
// unless the well closes just then.
pub fn Forecast.rate_at(self, of: Well, time: Time) -> Rate {
  if @is_closed(of.id, time) { 0 } else { of.schedule.rate_in(min(time, months.horizon - 1)) }
}

// The end of the first month in which an injector's water is found in what a producer pumps.
pub fn Forecast.arrival(self, source: WellId, producer: WellId) -> Time? {
  @run.floods.find_where(it => it.has_reached(source, producer))
}

pub data FirstArrival { source: WellId, producer: WellId, time: Time }

// Every injector's arrival at every producer, from the earliest on.
pub fn Forecast.first_arrivals(self) -> List<FirstArrival> {
  claim every it in result { @arrival(it.source, it.producer) == it.time }
  claim every index in 1..result.size { result[index - 1].time <= result[index].time }

  var found = List<FirstArrival>()
  for source in @plan.with_role(:injector) {
    for producer in @plan.with_role(:producer) {
      time = @arrival(source.id, producer.id) else continue
      found.push(FirstArrival { source: source.id, producer: producer.id, time })
    }
  }

  found.sorted_by(it => it.time)
}

// When water first reaches a producer. Several injectors' water may get there in the same month.
pub data FirstWater { time: Time, sources: List<WellId> }

pub fn Forecast.first_water(self, producer: WellId) -> FirstWater? {
  require producer.role == :producer

  // Nothing arrives before that time, or ever if there's none.
  claim every source: WellId {
    (@arrival(source, producer) else months.horizon + 1) >= (result?.time else months.horizon + 1)
  }

  // Those injectors arrive at that time, and no others.
  claim if result is some(first) {
    first.sources.size > 0 and every source: WellId {
      first.sources.has(source) == (@arrival(source, producer) == first.time)
    }
  }

  time = try @run.floods.find_where(it => it.gauge_of(producer).is_wet())
  FirstWater { time, sources: @at(time).gauge_of(producer).sources.sorted_by(it => it.number) }
}

// How many of an injector's markers a producer captured between two times.
pub spec fn Forecast.delivered(
  self,
  source: WellId,
  producer: WellId,
  from: Time,
  to: Time,
) -> Int {
  captures_in(@run.floods, source, producer).count(it => from < it.time <= to)
}

pub data Share { key source: WellId, markers: Int }

// The markers that a producer captured between two times, for each injector that sent it any.
pub fn Forecast.shares(self, producer: WellId, from: Time, to: Time) -> List<Share> {
  claim every it in result { 0 < it.markers == @delivered(it.source, producer, from, to) }
  claim every source: WellId {
    @delivered(source, producer, from, to) == 0 or any it in result { it.source == source }
  }

  claim result.strictly_sorted((one, other) => one.source.number < other.source.number)

  var found = List<Share>()
  for index, link in @links {
    invariant every it in found { 0 < it.markers == @delivered(it.source, producer, from, to) }
    invariant every it in found {
      any done in @links[..index] { done.source == it.source and done.producer == producer }
    }

    invariant every done in @links[..index] {
      done.producer != producer
        or @delivered(done.source, producer, from, to) == 0
        or any it in found { it.source == done.source }
    }

    invariant found.strictly_sorted((one, other) => one.source.number < other.source.number)

    if link.producer != producer { continue }
    markers = link.markers_by(to) - link.markers_by(from)
    if markers > 0 { found.push(Share { source: link.source, markers }) }
  }

  found
}

// The figure that's reported for a producer, or none for "no flow".
pub fn Forecast.water_cut(self, producer: WellId, time: Time) -> F64? {
  claim if result is some(cut) { 0.0 <= cut <= 1.0 }

  // There's a figure just when the well is flowing, and has pumped something to take a share of.
  claim every it in @plan.wells {
    is_flowing =
      it.schedule.rate_in(min(time, months.horizon - 1)) > 0 and not @is_closed(it.id, time)
    has_pumped = any month in max(time - 12, 0)..time { it.schedule.rate_in(month) > 0 }
    if it.id == producer { (result is not none) == (is_flowing and has_pumped) }
  }

  proof stays_closed(@plan, @run, producer, time)
  if not @run.conditions[min(time, months.horizon - 1)].is_open(producer) { return none }

  // A closing at the very end has no month to be left out of.
  if @is_closed(producer, time) { return none }
  cut_of(producer, @at(time), @run.conditions[..time])
}

// Each injector's part of what a producer pumped in the year before `time`.
pub fn Forecast.cut_parts(self, producer: WellId, time: Time) -> List<CutPart> {
  @at(time).gauge_of(producer).mix().parts()
}

// The field's oil by that time, as a fraction of the oil in place.
pub fn Forecast.recovery(self, time: Time) -> F64 {
  F64(@at(time).field_totals().oil) / F64(@plan.rock.oil_in_place())
}
