// A forecast is a plan with its finished history, and says whose water reaches which producer.
import ./field { Site }
import ./flood { Flood }
import ./history { History }
import ./mix { Cut }
import ./months { Time }
import ./plan { Plan }
import ./well { WellId }

// A marker's number, and the end of the month in which it was captured.
pub data Arrival { number: Int, time: Time }

// The markers that went from one injector to one producer, in the order that they arrived.
pub data Link { source: WellId, producer: WellId, arrivals: List<Arrival> } where arrivals.size > 0

pub fn Link.first_time(self) -> Time { @arrivals[0].time }

pub fn Link.markers_by(self, time: Int) -> Size { @arrivals.partition_point(it => it.time <= time) }

pub type Forecast {
  pub readonly plan: Plan,
  pub readonly run: History,
  pub readonly links: List<Link>,
}
  claim @run.is_of(@plan) and @run.is_complete()

// Begins from a history of any plan, and works out whatever that can't supply.
pub fn Forecast.new(take plan: Plan, take start: History = History()) -> Forecast {
  var run = start
  run.rewind_for(plan)
  while not run.is_complete() {
    invariant run.is_of(plan)

    run.extend(plan)
  }

  links = links_in(run)
  Forecast { plan, run, links }
}

fn links_in(run: History) -> List<Link> {
  var routes = Map<(WellId, WellId), List<Arrival>>()
  for time, moment in run.floods {
    for it in moment.plumes {
      for capture in it.latest.captured {
        arrival = Arrival { number: capture.number, time }
        routes.get_or_insert((it.source, capture.producer), []).push(arrival)
      }
    }
  }

  links = routes.map((route, arrivals) => Link { source: route.0, producer: route.1, arrivals })
  links.sorted_by(it => (it.source.number, it.producer.number))
}

pub fn Forecast.at(self, time: Time) -> Frozen<Flood> { @run.floods[time] }

pub fn Forecast.site_of(self, id: WellId) -> Site {
  @plan.find(id)?.site else panic("the well isn't in this forecast's plan")
}

pub fn Forecast.links_by_arrival(self) -> List<Link> { @links.sorted_by(it => it.first_time()) }

// When water first reaches a producer. Several injectors' water may get there in the same month.
pub data Breakthrough { time: Time, sources: List<WellId> }

pub fn Forecast.breakthrough(self, producer: WellId) -> Breakthrough? {
  firsts = @links.filter_map(it => if it.producer == producer {
    (it.first_time(), it.source)
  } else {
    none
  })

  time = try firsts.map(it => it.0).min()
  Breakthrough { time, sources: firsts.filter(it => it.0 == time).map(it => it.1) }
}

pub data Share { key source: WellId, markers: Int }

// The markers that a producer captured between two times, for each injector that sent it any.
pub fn Forecast.shares(self, producer: WellId, from: Time, to: Time) -> List<Share> {
  var found = List<Share>()
  for link in @links {
    if link.producer != producer { continue }
    markers = link.markers_by(to) - link.markers_by(from)
    if markers > 0 { found.push(Share { source: link.source, markers }) }
  }

  found
}

// The figure that's reported for a producer, or none for "no flow".
pub fn Forecast.water_cut(self, producer: WellId, time: Time) -> F64? {
  claim if result is some(cut) { 0.0 <= cut <= 1.0 }

  // There's a figure just when the well is flowing, and has pumped something to take a share of.
  claim every it in @plan.wells {
    is_flowing = it.schedule.rate_in(min(time, months.horizon - 1)) > 0
    has_pumped = any month in max(time - 12, 0)..time { it.schedule.rate_in(month) > 0 }
    if it.id == producer { (result is not none) == (is_flowing and has_pumped) }
  }

  if not @run.conditions[min(time, months.horizon - 1)].is_open(producer) { return none }
  if not @run.conditions[max(time - 12, 0)..time].any(it => it.is_open(producer)) { return none }
  @at(time).gauge_of(producer).mix().water_cut()
}

// Each injector's part of what a producer pumped in the year before `time`.
pub fn Forecast.water_cuts(self, producer: WellId, time: Time) -> List<Cut> {
  @at(time).gauge_of(producer).mix().cuts()
}
