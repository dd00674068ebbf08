// The brief's rules, stated all the way from the plan that's edited to the history that's shown.
// That every marker is counted is on the type `Plume` and in `Plume.follows`.
import ./forecast { Forecast }
import ./history { History }
import ./link { Link, captured_once }
import ./months { Month, Time }
import ./plan { Plan, if_open }
import ./plume { marker_volume }
import ./well { Well, WellId }

// In a month that one of its shutdown clips covers, a well neither releases nor captures markers.
pub proof fn shut_wells_do_nothing(plan: Plan, run: History, shut: Well, month: Month) {
  require run.is_of(plan) and month < run.end()
  require plan.wells.has(shut) and shut.schedule.is_shut(month)
  claim every index, it in run.floods[month + 1].plumes {
    if it.source == shut.id { it.released == run.floods[month].plumes[index].released }
  }

  claim every it in run.floods[month + 1].plumes {
    every capture in it.latest.captured { capture.producer != shut.id }
  }

  prove not run.conditions[month].is_open(shut.id)
  prove run.floods[month + 1].follows(run.floods[month], run.conditions[month])
}

// An injector has released one marker for each whole marker's worth of the water that its schedule
// has put in. A month is 365.25 / 12 days, and a marker fills the pores under 500 m².
pub proof fn injectors_release_their_water(plan: Plan, run: History, injector: Well, time: Time) {
  require run.is_of(plan) and time <= run.end()
  require plan.wells.has(injector) and injector.id.role == :injector

  spec volume = 500 * plan.rock.thickness * plan.rock.porosity / 100
  claim run.floods[time].plume_of(injector.id).released
    == total_rate(injector, time) * 36_525 / (1200 * volume)

  water_adds_up(plan, run, injector, time)
}

// A well's rates in all the months before a time, added up.
spec fn total_rate(of: Well, time: Time) -> Int {
  if time == 0 { 0 } else { total_rate(of, time - 1) + of.schedule.rate_in(time - 1) }
}

proof fn water_adds_up(plan: Plan, run: History, injector: Well, time: Time) {
  require run.is_of(plan) and time <= run.end()
  require plan.wells.has(injector) and injector.id.role == :injector

  spec markers = run.floods[time].plumes[injector.id.number - 1]
  spec volume = marker_volume(plan.rock)
  claim markers.injected(volume) == total_rate(injector, time) * 487 and markers.is_marked(volume)

  if time > 0 {
    water_adds_up(plan, run, injector, time - 1)
    prove run.floods[time].follows(run.floods[time - 1], run.conditions[time - 1])
  }
}

// The reports never count a marker twice, at one producer or at two. Any that they count was
// released, and is no longer underground at the end.
pub proof fn markers_arrive_once(forecast: Forecast, one: Link, other: Link, number: Int) {
  require forecast.links.has(one) and forecast.links.has(other) and one.source == other.source

  spec arrivals = one.arrivals + if other.producer == one.producer { [] } else { other.arrivals }
  claim forecast.run.floods[months.horizon].plumes[one.source.number - 1].has_room_for(
    number,
    arrivals.count(it => it.number == number),
  )

  captured_once(forecast.run, months.horizon, one.source, one.producer, other.producer, number)
}

// If an edit changes no rate before some time, the flood at that time is just as it was.
pub proof fn edits_leave_the_past(
  plan: Plan,
  edited: Plan,
  run: History,
  rerun: History,
  time: Time,
) {
  require run.is_of(plan) and rerun.is_of(edited) and time <= min(run.end(), rerun.end())
  require plan.rock == edited.rock
  require every month in 0..time { flow_alike(plan.wells, edited.wells, month) }
  claim identical(run.floods[time], rerun.floods[time])

  if time > 0 {
    edits_leave_the_past(plan, edited, run, rerun, time - 1)
    open_alike(plan.wells, edited.wells, time - 1)
    prove identical(run.conditions[time - 1], rerun.conditions[time - 1])
  }
}

// So are the water cuts, unless the edit opens or shuts that producer at that very time. With no
// edit at all, this says that a plan has the same cuts whatever history its forecast began from.
pub proof fn edits_leave_the_cuts(before: Forecast, after: Forecast, producer: WellId, time: Time) {
  require producer.role == :producer and before.plan.rock == after.plan.rock
  require every month in 0..time { flow_alike(before.plan.wells, after.plan.wells, month) }
  claim identical(before.water_cuts(producer, time), after.water_cuts(producer, time))

  spec now = min(time, months.horizon - 1)
  claim if before.run.conditions[now].is_open(producer)
      == after.run.conditions[now].is_open(producer) {
    identical(before.water_cut(producer, time), after.water_cut(producer, time))
  }

  edits_leave_the_past(before.plan, after.plan, before.run, after.run, time)
  prove every month in 0..time { before.run.conditions[month] == after.run.conditions[month] } by {
    open_alike(before.plan.wells, after.plan.wells, month)
  }
}

spec fn flow_alike(wells: [Well], others: [Well], month: Month) -> Bool {
  wells.size == others.size and every index, it in wells {
    other = others[index]
    it.id == other.id
      and it.site == other.site
      and it.schedule.rate_in(month) == other.schedule.rate_in(month)
  }
}

proof fn open_alike(wells: [Well], others: [Well], month: Month) {
  require flow_alike(wells, others, month)
  claim wells.filter_map(it => if_open(it, month)) == others.filter_map(it => if_open(it, month))

  if wells.size > 0 {
    open_alike(wells[..wells.size - 1], others[..others.size - 1], month)
  }
}
