// Lemmas that the guarantees rest on.
part of guarantees

proof fn water_adds_up(plan: Plan, run: History, injector: Well, time: Time) {
  require run.is_of(plan) and time <= run.end()
  require plan.wells.has(injector) and injector.id.role == :injector

  spec markers = run.floods[time].plumes[injector.id.number - 1]
  spec volume = marker_volume(plan.rock)
  claim markers.injected(volume) == total_rate(injector, time) * 487 and markers.is_marked(volume)

  if time > 0 {
    water_adds_up(plan, run, injector, time - 1)
    prove run.floods[time].follows(run.floods[time - 1], run.conditions[time - 1])
  }
}

proof fn open_alike(wells: [Well], others: [Well], month: Month) {
  require flow_alike(wells, others, month)
  claim wells.filter_map(it => if_open(it, month)) == others.filter_map(it => if_open(it, month))

  if wells.size > 0 {
    open_alike(wells[..wells.size - 1], others[..others.size - 1], month)
  }
}

proof fn same_floods(before: Forecast, after: Forecast, time: Time) {
  require are_alike_until(before.plan, after.plan, time)
  claim every earlier in 0..=time {
    identical(before.run.floods[earlier], after.run.floods[earlier])
  } by {
    edits_leave_the_past(before.plan, after.plan, before.run, after.run, earlier)
  }
}

proof fn same_captures(
  before: Forecast,
  after: Forecast,
  source: WellId,
  producer: WellId,
  time: Time,
) {
  require are_alike_until(before.plan, after.plan, time)
  claim captures_in(before.run.floods, source, producer).filter(it => it.time <= time)
    == captures_in(after.run.floods, source, producer).filter(it => it.time <= time)

  same_floods(before, after, time)
  captures_by(before.run.floods, source, producer, time)

  // Both sides are then the captures of the same floods.
  captures_by(after.run.floods, source, producer, time)
}

proof fn count_within(captures: [TimedCapture], from: Time, to: Time) {
  claim captures.count(it => from < it.time <= to)
    == captures.filter(it => it.time <= to).count(it => from < it.time)
}

proof fn arrives_anew(forecast: Forecast, source: WellId, producer: WellId, time: Time) {
  require forecast.arrival(source, producer) == time
  claim time > 0 and forecast.run.conditions[time - 1].is_open(producer)
  claim forecast.run.floods[time].gauge_of(producer).has_seen(source)

  prove forecast.run.floods[time].follows(
    forecast.run.floods[time - 1],
    forecast.run.conditions[time - 1],
  )
}

proof fn account_follows(run: History, producer: WellId, month: Month) {
  require producer.role == :producer and month < run.end()

  spec index = producer.number - 1
  spec gauge = run.floods[month + 1].gauges[index]
  claim gauge.producer == producer
  claim run.floods[month + 1].accounts[index].follows(
    run.floods[month].accounts[index],
    run.conditions[month],
    gauge,
  )
}

// Until two plans differ in a rate or a closing, their histories are the same.
proof fn same_past(plan: Plan, edited: Plan, run: History, rerun: History, time: Time) {
  require run.is_of(plan) and rerun.is_of(edited) and time <= min(run.end(), rerun.end())
  require every month in 0..time { plan.conditions_in(month) == edited.conditions_in(month) }
  require every earlier in 1..time { run.has_closings_of(edited, earlier) }
  claim identical(run.floods[time], rerun.floods[time])
  claim identical(run.conditions[..time], rerun.conditions[..time])
  claim every earlier in 0..time { are_the_same(run.closed[earlier], rerun.closed[earlier]) }

  if time > 0 {
    same_past(plan, edited, run, rerun, time - 1)
    if time > 1 {
      prove run.has_closings_of(edited, time - 1) and rerun.has_closings_of(edited, time - 1)
    }

    left_open_alike(plan.conditions_in(time - 1).open, run.closed[time - 1], rerun.closed[time - 1])
    prove run.conditions[time - 1] == run.conditions_under(plan, time - 1)
    prove rerun.conditions[time - 1] == rerun.conditions_under(edited, time - 1)
    prove identical(run.conditions[time - 1], rerun.conditions[time - 1])
  }
}

proof fn left_open_alike(open: [OpenWell], closed: [WellId], others: [WellId]) {
  require are_the_same(closed, others)
  claim open.filter(it => not closed.has(it.id)) == open.filter(it => not others.has(it.id))

  if open.size > 0 { left_open_alike(open[..open.size - 1], closed, others) }
}
