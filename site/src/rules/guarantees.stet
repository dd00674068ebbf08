// The brief's rules, stated all the way from the plan that's edited to the history that's shown.
// That every marker is counted is on the type `Plume` and in `Plume.follows`.
import ./closing { cut_of }
import ./forecast { Forecast }
import ./history { History, stays_closed }
import ./link { TimedCapture, Link, captured_once, captures_in, captures_by }
import ./months { Month, Time }
import ./plan { OpenWell, Plan, are_alike_until, flow_alike, if_open }
import ./plume { marker_volume }
import ./schedule { Rate }
import ./sweep { Cell }
import ./well { Well, WellId }

part proofs/guarantees

// In a month that one of its shutdown clips covers, a well neither releases nor captures markers.
pub proof fn shut_wells_do_nothing(plan: Plan, run: History, shut: Well, month: Month) {
  require run.is_of(plan) and month < run.end()
  require plan.wells.has(shut) and shut.schedule.is_shut(month)
  claim every index, it in run.floods[month + 1].plumes {
    if it.source == shut.id { it.released == run.floods[month].plumes[index].released }
  }

  claim every it in run.floods[month + 1].plumes {
    every capture in it.latest.captured { capture.producer != shut.id }
  }

  prove not run.conditions[month].is_open(shut.id)
}

// An injector has released one marker for each whole marker's worth of the water that its schedule
// has put in. A month is 365.25 / 12 days, and a marker fills the movable pores under 500 m².
pub proof fn injectors_release_their_water(plan: Plan, run: History, injector: Well, time: Time) {
  require run.is_of(plan) and time <= run.end()
  require plan.wells.has(injector) and injector.id.role == :injector

  spec movable = 100 - plan.rock.water_at_start - plan.rock.oil_left_behind
  spec volume = 500 * plan.rock.thickness * plan.rock.porosity * movable / 10_000
  claim run.floods[time].plume_of(injector.id).released
    == total_rate(injector, time) * 36_525 / (1200 * volume)

  water_adds_up(plan, run, injector, time)
}

// A well's rates in all the months before a time, added up.
spec fn total_rate(of: Well, time: Time) -> Int {
  if time == 0 { 0 } else { total_rate(of, time - 1) + of.schedule.rate_in(time - 1) }
}

// The reports never count a marker twice, at one producer or at two. Any that they count was
// released, and is no longer underground at the end.
pub proof fn markers_are_captured_once(forecast: Forecast, one: Link, other: Link, number: Int) {
  require forecast.links.has(one) and forecast.links.has(other) and one.source == other.source

  spec captures = one.captures + if other.producer == one.producer { [] } else { other.captures }
  claim forecast.run.floods[months.horizon].plumes[one.source.number - 1].has_room_for(
    number,
    captures.count(it => it.number == number),
  )

  captured_once(forecast.run, months.horizon, one.source, one.producer, other.producer, number)
}

// The Sweep map draws every earlier time from the last flood, which gives just what was swept then.
pub proof fn the_last_sweep_remembers(run: History, time: Time, end: Time, cell: Cell) {
  require time <= end <= run.end()
  claim run.floods[end].swept.was_swept_by(cell, time) == run.floods[time].swept.is_swept(cell)
  claim run.floods[end].swept.was_swept_by(cell, end) == run.floods[end].swept.is_swept(cell)

  if end > 0 {
    the_last_sweep_remembers(run, min(time, end - 1), end - 1, cell)
  }
}

// No marker is ever shown in a cell that's reported as never swept.
pub proof fn markers_lie_in_swept_cells(run: History, time: Time, end: Time) {
  require time <= end <= run.end()
  claim every it in run.floods[time].plumes { it.latest.lies_in(run.floods[end].swept) }

  if time < end { markers_lie_in_swept_cells(run, time, end - 1) }
}

// Water only arrives at the end of a month in which the producer pumped, and so was neither shut
// nor idle.
pub proof fn water_arrives_while_pumping(
  forecast: Forecast,
  source: WellId,
  pump: Well,
  time: Time,
) {
  require forecast.plan.wells.has(pump) and forecast.arrival(source, pump.id) == time
  claim time > 0 and pump.schedule.rate_in(time - 1) > 0 and not pump.schedule.is_shut(time - 1)

  arrives_anew(forecast, source, pump.id, time)
}

// A producer never captures an injector's marker before that injector's arrival.
pub proof fn water_arrives_by_its_markers(
  forecast: Forecast,
  source: WellId,
  producer: WellId,
  time: Time,
) {
  require forecast.run.floods[time].has_delivered(source, producer)
  claim forecast.arrival(source, producer) is some(arrival) and arrival <= time

  prove forecast.run.floods[time].follows(
    forecast.run.floods[time - 1],
    forecast.run.conditions[time - 1],
  )
  prove forecast.run.floods[time].has_reached(source, producer)
}

// From First water on, and not before, Sources knows that the producer has had water.
pub proof fn producers_stay_wet(forecast: Forecast, producer: WellId, time: Time) {
  require producer.role == :producer
  claim forecast.run.floods[time].gauge_of(producer).is_wet()
    == (forecast.first_water(producer) is some(first) and first.time <= time)

  if time > 0 {
    producers_stay_wet(forecast, producer, time - 1)
    prove forecast.run.floods[time].follows(
      forecast.run.floods[time - 1],
      forecast.run.conditions[time - 1],
    )
  }
}

// A water cut is 0% until First water, and has no parts. At First water it's more than 0%.
pub proof fn cuts_begin_at_first_water(forecast: Forecast, producer: WellId, time: Time) {
  require producer.role == :producer

  spec first_water = forecast.first_water(producer)?.time else months.horizon + 1
  claim if time < first_water { forecast.cut_parts(producer, time).is_empty() }
  claim if time <= first_water and forecast.water_cut(producer, time) is some(cut) {
    if time < first_water { cut == 0.0 } else { cut > 0.0 }
  }

  if time == first_water and forecast.first_water(producer) is some(first) {
    parts_begin_at_arrival(forecast, first.sources[0], producer, time)
  }
}

// An injector has no part in a producer's cut before its arrival, and has some at it.
pub proof fn parts_begin_at_arrival(
  forecast: Forecast,
  source: WellId,
  producer: WellId,
  time: Time,
) {
  require producer.role == :producer

  spec arrival = forecast.arrival(source, producer) else months.horizon + 1
  claim if forecast.cut_parts(producer, time) returns parts {
    time > arrival or (time == arrival) == any it in parts { it.source == source }
  }

  if time == arrival { arrives_anew(forecast, source, producer, time) }
}

// The injectors' parts add up to the water cut, but for rounding in the twelfth decimal place.
pub proof fn parts_add_up_to_the_cut(forecast: Forecast, producer: WellId, time: Time) {
  require producer.role == :producer
  claim if forecast.water_cut(producer, time) is some(cut) {
    (forecast.cut_parts(producer, time).sum(it => it.fraction) - cut).abs() <= 1e-12
  }
}

// A producer's oil, water and outside add up to what it has pumped: its schedule's rates until it
// closed, for 365.25 / 12 days each.
pub proof fn totals_add_up(forecast: Forecast, pump: Well, time: Time) {
  require forecast.plan.wells.has(pump) and pump.id.role == :producer

  spec found = forecast.run.floods[time].totals_of(pump.id)
  claim Int(found.oil + found.water + found.outside) * 1200
    == total_pumped(forecast, pump, time) * 36_525 * 16

  if time > 0 {
    totals_add_up(forecast, pump, time - 1)
    totals_only_grow(forecast, pump, time - 1)
  }
}

spec fn total_pumped(forecast: Forecast, pump: Well, time: Time) -> Int {
  if time == 0 { return 0 }
  total_pumped(forecast, pump, time - 1)
    + if forecast.is_closed(pump.id, time - 1) { 0 } else { pump.schedule.rate_in(time - 1) }
}

// None of them ever falls, or grows in a month when the producer is shut, idle or closed.
pub proof fn totals_only_grow(forecast: Forecast, pump: Well, month: Month) {
  require forecast.plan.wells.has(pump) and pump.id.role == :producer

  spec before = forecast.run.floods[month].totals_of(pump.id)
  spec after = forecast.run.floods[month + 1].totals_of(pump.id)
  claim after.grows_from(before)
  claim Int(after.pumped()) == Int(before.pumped()) + forecast.rate_at(pump, month) * 487
  claim if pump.schedule.rate_in(month) == 0 or forecast.is_closed(pump.id, month) {
    after == before
  }

  account_follows(forecast.run, pump.id, month)
}

// There's no water in a producer's totals before First water.
pub proof fn water_begins_at_first_water(forecast: Forecast, producer: WellId, time: Time) {
  require producer.role == :producer
  require time < (forecast.first_water(producer)?.time else months.horizon + 1)
  claim forecast.run.floods[time].totals_of(producer).water == 0

  if time > 0 {
    water_begins_at_first_water(forecast, producer, time - 1)
    account_follows(forecast.run, producer, time - 1)
  }
}

// The field's oil never exceeds its movable pores, which are under 2,000 by 1,200 m.
pub proof fn oil_stays_within_the_pores(plan: Plan, run: History, time: Time) {
  require run.is_of(plan) and time <= run.end()

  spec movable = 100 - plan.rock.water_at_start - plan.rock.oil_left_behind
  claim Int(run.floods[time].accounts.sum(it => it.totals.oil)) * 10_000
    <= 2000 * 1200 * plan.rock.thickness * plan.rock.porosity * movable * 16

  if time > 0 {
    oil_stays_within_the_pores(plan, run, time - 1)
    prove run.conditions[time - 1].rock == plan.rock
    prove run.floods[time].accounts_follow(run.floods[time - 1], run.conditions[time - 1])
  }
}

// No producer ever reads a cut at the limit, or above it.
pub proof fn cuts_stay_under_the_limit(forecast: Forecast, producer: WellId, time: Time) {
  require producer.role == :producer
  claim if forecast.plan.cut_limit is some(limit)
      and forecast.water_cut(producer, time) is some(cut) {
    cut < F64(limit) / 100.0
  }

  if time > 0 { prove forecast.run.has_closings_of(forecast.plan, time) }
}

// Nor does one close for any other reason: at its closing its schedule has it flowing, and it would
// have read the limit or more.
pub proof fn only_the_limit_closes(forecast: Forecast, closed: Well, time: Time) {
  require forecast.plan.wells.has(closed) and forecast.closing(closed.id) == time
  claim closed.id.role == :producer and closed.schedule.rate_in(min(time, months.horizon - 1)) > 0
  claim forecast.plan.cut_limit is some(limit)
    and cut_of(closed.id, forecast.run.floods[time], forecast.run.conditions[..time]) is some(cut)
    and cut >= F64(limit) / 100.0

  prove forecast.run.has_closings_of(forecast.plan, time)
}

// From its closing on, and not before, a producer is closed. It then reads "no flow", is out of the
// field's flow, and captures no marker.
pub proof fn closings_are_for_good(forecast: Forecast, id: WellId, time: Time) {
  spec has_closed = forecast.closing(id) is some(closing) and closing <= time
  claim forecast.is_closed(id, time) == has_closed
  claim if has_closed { forecast.water_cut(id, time) is none }
  claim if has_closed and time < months.horizon {
    not forecast.run.conditions[time].is_open(id)
      and every it in forecast.run.floods[time + 1].plumes { not it.has_just_reached(id) }
  }

  stays_closed(forecast.plan, forecast.run, id, time)
}

// After a change of limit, the green line ends at `first_difference`. Up to that time the flood is
// just as it was, with its totals, and so are the closings before it.
pub proof fn edits_leave_the_green_line(before: Forecast, after: Forecast, end: Time, time: Time) {
  require before.first_difference(after.plan) == end and time <= end
  claim identical(before.run.floods[time], after.run.floods[time])
  claim if time < end {
    are_the_same(before.run.closed[time], after.run.closed[time])
  }

  // It ends no sooner than it has to: there either a rate differs, or a closing does.
  claim if time == end and plan.first_difference_in_conditions(before.plan, after.plan) != end {
    not are_the_same(before.run.closed[time], after.run.closed[time])
  }

  same_past(before.plan, after.plan, before.run, after.run, time)
  if time > 0 { prove after.run.has_closings_of(after.plan, time) }
}

spec fn are_the_same(closed: [WellId], others: [WellId]) -> Bool {
  every id: WellId { closed.has(id) == others.has(id) }
}

// From a hold on, the flood has the well at just that rate, unless it's shut or closed.
pub proof fn holds_run_at_their_rate(
  before: Plan,
  after: Forecast,
  held: Well,
  from: Month,
  rate: Rate,
  month: Month,
) {
  require before.wells.has(held) and after.plan.is_held(before, held.id, from, rate)
  require from <= month

  spec is_stopped = held.schedule.is_shut(month) or after.is_closed(held.id, month)
  claim after.run.conditions[month].rate_of(held.id) == if is_stopped { 0 } else { rate }
}

// A hold changes no rate before it, even on a ramp. So the guarantees below cover it too.
pub proof fn holds_leave_the_past(before: Plan, after: Plan, id: WellId, from: Month, rate: Rate) {
  require after.is_held(before, id, from, rate)
  claim are_alike_until(before, after, from)
}

// If an edit changes no rate before some time, the flood at that time is just as it was, with its
// totals. So are the closings before it.
pub proof fn edits_leave_the_past(
  plan: Plan,
  edited: Plan,
  run: History,
  rerun: History,
  time: Time,
) {
  require run.is_of(plan) and rerun.is_of(edited) and time <= min(run.end(), rerun.end())
  require are_alike_until(plan, edited, time)
  claim identical(run.floods[time], rerun.floods[time])
  claim identical(run.conditions[..time], rerun.conditions[..time])
  claim every earlier in 0..time { are_the_same(run.closed[earlier], rerun.closed[earlier]) }

  prove every month in 0..time { plan.conditions_in(month) == edited.conditions_in(month) } by {
    open_alike(plan.wells, edited.wells, month)
  }

  prove every earlier in 1..time { run.has_closings_of(edited, earlier) } by {
    prove run.has_closings_of(plan, earlier)
  }

  same_past(plan, edited, run, rerun, time)
}

// So are the water cuts, unless the edit opens or shuts that producer at that very time. With no
// edit at all, this says that a plan has the same cuts whatever history its forecast began from.
pub proof fn edits_leave_the_cuts(before: Forecast, after: Forecast, producer: WellId, time: Time) {
  require producer.role == :producer and are_alike_until(before.plan, after.plan, time)
  claim identical(before.cut_parts(producer, time), after.cut_parts(producer, time))

  spec now = min(time, months.horizon - 1)
  claim if before.run.conditions[now].is_open(producer)
      == after.run.conditions[now].is_open(producer) {
    identical(before.water_cut(producer, time), after.water_cut(producer, time))
  }

  edits_leave_the_past(before.plan, after.plan, before.run, after.run, time)
}

// So are the captures up to that time: the same markers reach the same producers in the same
// months. With the two forecasts swapped, this says that the edit adds no earlier capture either.
pub proof fn edits_leave_the_captures(
  before: Forecast,
  after: Forecast,
  earlier: Link,
  time: Time,
) {
  require are_alike_until(before.plan, after.plan, time)
  require before.links.has(earlier) and earlier.first_time() <= time
  claim any it in after.links {
    it.source == earlier.source
      and it.producer == earlier.producer
      and it.first_time() == earlier.first_time()
      and it.captures.filter(capture => capture.time <= time)
        == earlier.captures.filter(capture => capture.time <= time)
  }

  same_captures(before, after, earlier.source, earlier.producer, time)
}

// So are the shares that Sources gives for that time, or for any span that ends by then.
pub proof fn edits_leave_the_shares(
  before: Forecast,
  after: Forecast,
  producer: WellId,
  from: Time,
  time: Time,
) {
  require are_alike_until(before.plan, after.plan, time)
  claim before.shares(producer, from, time) == after.shares(producer, from, time)

  prove every source: WellId {
    before.delivered(source, producer, from, time) == after.delivered(source, producer, from, time)
  } by {
    same_captures(before, after, source, producer, time)
    count_within(captures_in(before.run.floods, source, producer), from, time)

    // Both counts are then of the same captures.
    count_within(captures_in(after.run.floods, source, producer), from, time)
  }

  same_members_sorted(
    before.shares(producer, from, time),
    after.shares(producer, from, time),
    (one, other) => one.source.number < other.source.number,
  )
}

// So is each injector's arrival, if it had come by then. If it hadn't, it still hasn't.
pub proof fn edits_leave_each_arrival(
  before: Forecast,
  after: Forecast,
  source: WellId,
  producer: WellId,
  time: Time,
) {
  require are_alike_until(before.plan, after.plan, time)
  claim min(before.arrival(source, producer) else time + 1, time + 1)
    == min(after.arrival(source, producer) else time + 1, time + 1)

  same_floods(before, after, time)
}

// So is First water, if it had come by then. If it hadn't, it still hasn't.
pub proof fn edits_leave_first_water(
  before: Forecast,
  after: Forecast,
  producer: WellId,
  time: Time,
) {
  require producer.role == :producer and are_alike_until(before.plan, after.plan, time)

  spec was = before.first_water(producer)
  spec now = after.first_water(producer)
  claim min(was?.time else time + 1, time + 1) == min(now?.time else time + 1, time + 1)
  claim if was is some(first) and now is some(again) and first.time <= time {
    every source: WellId { first.sources.has(source) == again.sources.has(source) }
  }

  same_floods(before, after, time)
}
