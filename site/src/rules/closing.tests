import ./field { Rock }
import ./forecast { Forecast }
import ./months { Time }
import ./plan { CutLimit }
import ./schedule { Shutdown }
import ./samples {
  fast_drain, in_a_row, is_within_5_points, limited_flood, limited_step, markerless_flood,
  near_and_far, steady_plan, with_limit, with_shutdown,
}
import ./well { producer }

fn closing_of(forecast: Forecast) -> Time {
  forecast.closing(producer(1)) else panic("P1 never closes")
}

test "a producer closes just when it would read the limit, and is then a shut well" {
  (free, limited) = (Forecast(near_and_far()), Forecast(limited_flood()))
  time = closing_of(limited)
  expect 28 <= time <= 30 and limited.closing(producer(2)) is none
  for earlier in 0..=time {
    expect is_at(80, free.water_cut(producer(1), earlier)) == (earlier == time)
  }

  shut = Forecast(with_shutdown(near_and_far(), time, 240))
  expect limited.run.floods == shut.run.floods and limited.plan.wells == free.plan.wells
  for later in 0..=240 {
    for id in [producer(1), producer(2)] {
      expect limited.water_cut(id, later) == shut.water_cut(id, later)
    }
  }
}

test "a later keyframe doesn't reopen a closed producer, but blanking the limit does" {
  before = Forecast(limited_flood())
  stepped = Forecast(limited_step())
  expect stepped.run == before.run
  free = Forecast(with_limit(limited_step(), none), stepped.run)
  expect free.closing(producer(1)) is none and free.run.conditions[120].open[1].rate == 500
}

test "a higher limit closes a producer later, and leaves all before the old closing" {
  before = Forecast(limited_step())
  after = Forecast(with_limit(limited_step(), 90), before.run)
  time = closing_of(before)
  expect time < closing_of(after) and 30 <= closing_of(after) <= 37
  expect after.run.floods[..=time] == before.run.floods[..=time]
  expect Forecast(limited_step(), after.run).run == before.run
}

test "a producer doesn't close while it's shut, but may as it reopens" {
  forecast = Forecast(with_shutdown(limited_flood(), 24, 34))
  expect is_within_5_points(forecast.water_cut(producer(1), 23), 0.46)
  expect closing_of(forecast) == 34
  expect forecast.at(240).totals_of(producer(1)) == forecast.at(24).totals_of(producer(1))
}

test "a producer can close at its First water" {
  forecast = Forecast(with_limit(with_shutdown(markerless_flood(), 180, 228), 90))
  expect closing_of(forecast) == 229 and forecast.first_water(producer(1))?.time == 229
  expect forecast.water_cut(producer(1), 229) is none
}

test "a producer can close at the very end" {
  forecast = Forecast(with_limit(with_shutdown(markerless_flood(), 180, 239), 90))
  expect closing_of(forecast) == 240 and forecast.water_cut(producer(1), 240) is none
  expect Forecast(with_limit(forecast.plan, none), forecast.run).water_cut(producer(1), 240) == 1.0
}

test "what's drawn from outside never closes a producer" {
  forecast = Forecast(with_limit(fast_drain(), 50))
  expect forecast.closing(producer(1)) is none and forecast.first_water(producer(1)) is none
}

test "several producers can close at once" {
  plan = in_a_row([(:producer, 930, 20), (:injector, 1000, 300), (:producer, 1070, 20)])
  forecast = Forecast(with_limit(plan, 50))
  expect forecast.closing(producer(2)) == closing_of(forecast)
}

// Three producers that drown one after another, each of which changes the flow to the next.
fn drowning_trio() -> Plan {
  steady_plan(Rock { thickness: 30 }, [
    (:injector, 900, 600, 200), (:producer, 1000, 600, 40), (:producer, 760, 520, 60),
    (:producer, 950, 800, 50),
  ])
}

// The slow way has no limit. It adds a shutdown for the earliest cut that's too high, and starts
// over.
fn shut_by_hand(take plan: Plan, limit: Int) -> Forecast {
  forecast = Forecast(plan)
  for time in 0..240 {
    drowned = plan.with_role(:producer).filter(it => {
      forecast.water_cut(it.id, time) is some(cut) and cut * 100.0 >= F64(limit)
    })

    for pump in drowned {
      plan.reschedule(pump.id, it => it.add_shutdown(Shutdown { from: time, to: 240 }))
    }

    if drowned.size > 0 { return shut_by_hand(plan, limit) }
  }

  forecast
}

test "a limit does what shutting by hand would, whatever the plan was before" (
  limit: CutLimit,
  old_limit: CutLimit?,
  from: u8,
) {
  set_time_limit(3m)
  plan = with_shutdown(drowning_trio(), from / 4, from / 4 + 6)
  before = Forecast(with_limit(plan, old_limit))
  limited = Forecast(with_limit(plan, limit), before.run)
  expect limited.run.floods == shut_by_hand(plan, limit).run.floods
  expect limited.run == Forecast(limited.plan).run

  // Either forecast can tell where the green line ends.
  first =
    List.filled_by(241, time => before.run.closed[time] != limited.run.closed[time]).find(true)
  expect before.first_difference(limited.plan) == first
  expect limited.first_difference(before.plan) == first
}
