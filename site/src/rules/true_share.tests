// Checks the water cuts, arrivals, oil totals and recovery against the slow model. A true share is
// the part of what a producer pumped that came from an injector without crossing the boundary.
import math { tau }
import random
import ./drawn_plans {
  drawn_plan, drawn_plan_in_any_rock, fast_flood, flooded_producer, stopped_flood, thinnest_rock,
  up_to,
}
import ./field { Rock, Site }
import ./forecast { Forecast }
import ./months { Time }
import ./plan { Plan }
import ./plume
import ./samples { history_of, is_within_5_points, steady_plan }
import ./schedule { Approach, Keyframe, Schedule, Shutdown }
import ./slow_model { has_truly_come, is_due, true_recovery, true_shares, true_totals }
import ./well { Role, Well, injector, producer }

fn expect_true_cuts(forecast: Forecast, pump: Well, time: Time) {
  cut = forecast.water_cut(pump.id, time) else return
  parts = forecast.cut_parts(pump.id, time)
  expect 0.0 <= cut <= 1.0 and (parts.sum(it => it.fraction) - cut).abs() < 1e-9
  if time < (forecast.first_water(pump.id)?.time else 241) { expect cut == 0.0 }
  truth = true_shares(forecast.plan, pump, time)
  expect is_within_5_points(cut, truth.values().sum())
  for number in 1..=well.max_injectors {
    part = parts.first_where(it => it.source == injector(number))?.fraction else 0.0
    expect is_within_5_points(part, truth.get(injector(number)) else 0.0)
  }
}

// Checks each total at every time from the producer's twelfth month of pumping on.
fn expect_true_totals(forecast: Forecast, pump: Well) {
  for index, truth in true_totals(forecast.plan, pump) {
    if index + 1 < 12 { continue }
    found = forecast.at(truth.time).totals_of(pump.id)
    for (amount, wanted) in [
      (found.oil, truth.oil),
      (found.water, truth.water),
      (found.outside, truth.outside),
    ] {
      expect (F64(amount) / 16.0 - wanted).abs() <= truth.pumped * 0.03
    }
  }
}

fn track_of(keyframes: [(Int, Int, Approach)], shutdowns: [(Int, Int)]) -> Schedule {
  var track = Schedule.steady(0)
  for (month, rate, approach) in keyframes {
    track.set_keyframe(Keyframe { month, rate, approach })
  }

  for (from, to) in shutdowns { track.add_shutdown(Shutdown { from, to }) }
  track
}

fn in_bursts(bursts: [(Int, Int, Int)]) -> Schedule {
  keyframes =
    bursts.flat_map(((from, to, rate)) => { [(from, rate, Approach.step), (to, 0, Approach.step)] })

  track_of(keyframes, [])
}

test "a water cut and its parts are within 5 points of the true shares" (seed: u32) {
  set_time_limit(3m)
  var dice = random.new(seed)
  forecast = Forecast(drawn_plan_in_any_rock(edit dice))
  for pump in forecast.plan.with_role(:producer) {
    // A cut is hardest to get right as the water arrives, and when the well has just reopened.
    first_water = forecast.first_water(pump.id)?.time else 240
    reopened = (pump.schedule.shutdowns.last()?.to else 0) + dice.below(3)
    for time in [first_water - 1, first_water, reopened, dice.below(241)] {
      expect_true_cuts(forecast, pump, time)
    }
  }
}

test "a cut and its parts are true in all the years after injectors are stopped" (seed: u32) {
  set_time_limit(3m)
  var dice = random.new(seed)
  forecast = Forecast(stopped_flood(edit dice))
  pump = forecast.plan.find(producer(1)) else panic("it's in the plan")
  for time in 24 + dice.below(24)..=240 by 24 { expect_true_cuts(forecast, pump, time) }
}

test "a cut is true for water that was pushed just over the boundary and drawn back" {
  var plan = Plan()
  plan.rock = Rock { thickness: 7, porosity: 27 }
  pushing = track_of(
    [(0, 557, :ramp), (77, 1705, :ramp), (79, 68, :ramp)],
    [(44, 58), (91, 96), (117, 124)],
  )
  pulling =
    track_of([(0, 600, :ramp), (23, 27, :ramp), (54, 4, :step), (113, 579, :ramp)], [(189, 197)])
  _ = plan.add(:injector, Site { x: 775, y: 806 }, pushing)
  _ = plan.add(:producer, Site { x: 886, y: 677 }, pulling)
  _ = plan.add(:producer, Site { x: 913, y: 805 }, track_of([(0, 2, :ramp)], [(25, 36)]))
  expect_true_cuts(Forecast(plan), plan.wells[2], 197)
}

test "a cut is true though a change of rate sends its borders round in step with the drops" {
  rock = Rock { thickness: 28, porosity: 21, water_at_start: 22, oil_left_behind: 5 }
  var plan = steady_plan(rock, [(:injector, 337, 195, 53), (:injector, 401, 116, 40)])
  pulling = track_of([(0, 465, :ramp), (91, 141, :step), (137, 0, :ramp)], [(55, 72)])
  _ = plan.add(:producer, Site { x: 455, y: 226 }, pulling)
  forecast = Forecast(plan)
  for time in 91..=120 { expect_true_cuts(forecast, plan.wells[2], time) }
}

test "water that's a tenth of the pumping for three months has arrived by the third" (seed: u32) {
  set_time_limit(3m)
  var dice = random.new(seed)
  forecast = Forecast(drawn_plan(edit dice))
  for pump in forecast.plan.with_role(:producer) {
    for source in forecast.plan.with_role(:injector) {
      arrival = forecast.arrival(source.id, pump.id) else 241
      for time in [arrival - 1, dice.below(arrival)] {
        expect not is_due(forecast.plan, source.id, pump, time)
      }
    }
  }
}

// After eleven months' shutdown a cut is of one month alone, in which water may have been missed.
test "a cut is true on reopening, though the shutdown began just as water came" {
  set_time_limit(3m)
  var dice = random.new(each(0..16))
  var plan = drawn_plan(edit dice)
  before = Forecast(plan)
  arrival = before.first_arrivals().last_where(it => it.time < 228) else return
  clip = Shutdown { from: arrival.time - 1, to: arrival.time + 10 }
  plan.reschedule(arrival.producer, it => it.add_shutdown(clip))
  pump = plan.find(arrival.producer) else panic("it's in the plan")
  after = Forecast(plan, before.run)
  expect (after.arrival(arrival.source, pump.id) else 241) > clip.to
  for time in [clip.to, clip.to + 1] { expect_true_cuts(after, pump, time) }
}

test "no water arrives before it truly comes" {
  set_time_limit(3m)
  var dice = random.new(each(0..24))
  forecast = Forecast(drawn_plan(edit dice))
  for pump in forecast.plan.with_role(:producer) {
    for source in forecast.plan.with_role(:injector) {
      arrival = forecast.arrival(source.id, pump.id) else continue
      expect has_truly_come(forecast.plan, source.id, pump, arrival)
    }
  }
}

// Muskat's time is π φ h d² / 3q. The water is a tenth of the pumping once 4.1% more has passed.
test "any equal pair's First water is the textbook's, or a little after it" (seed: u32) {
  set_time_limit(3m)
  var dice = random.new(seed)
  rock = Rock { thickness: up_to(edit dice, 5, 100), porosity: 10 + dice.below(31) }
  (rate, east, south) = (up_to(edit dice, 5, 400), up_to(edit dice, 60, 200), dice.below(400) - 200)
  x = if dice.below(2) == 0 { 1000 + east } else { 1000 - east }
  plan = steady_plan(rock, [(:injector, 1000, 600, rate), (:producer, x, 600 + south, rate)])
  pores = F64(rock.thickness) * F64(rock.porosity) / 100.0 * F64(east * east + south * south)
  textbook = tau / 2.0 * pores / (3.0 * F64(rate) * 365.25 / 12.0)
  first_water = F64(Forecast(plan).first_water(producer(1))?.time else 241)
  expect min(textbook, 241.0) <= first_water <= (textbook * 1.041).ceil() + 3.0
}

// A steady flow spreads its markers evenly, so a count is only ever a few from its true figure.
test "the markers that a producer captures are the water that it pumps" (seed: u32) {
  set_time_limit(3m)
  var dice = random.new(seed)
  plan = flooded_producer(edit dice)
  pump = plan.wells[0]
  yearly = F64(pump.schedule.rate_in(0)) * 365.25 / F64(plume.marker_volume(plan.rock))
  var water = 0.0
  for year in 1..=3 {
    water += yearly * true_shares(plan, pump, year * 12).values().sum()
  }

  captured = history_of(plan, until: 36).floods[36].tally().produced
  expect (F64(captured) - water).abs() <= 4.0 + water * 0.02
}

test "each total is within 3% of all that its producer has pumped" {
  set_time_limit(3m)
  var dice = random.new(each(0..12))
  forecast = Forecast(drawn_plan_in_any_rock(edit dice))
  for pump in forecast.plan.with_role(:producer) { expect_true_totals(forecast, pump) }
}

test "the totals are true for oil that bursts of pumping carried over the boundary and back" {
  set_time_limit(3m)
  rock = Rock { thickness: 9, porosity: 12, water_at_start: 33, oil_left_behind: 2 }
  var plan = steady_plan(rock, [(:producer, 1107, 305, 11), (:producer, 1028, 628, 102)])
  _ = plan.add(:producer, Site { x: 959, y: 655 }, in_bursts([(3, 7, 1796), (31, 36, 664)]))
  _ = plan.add(:injector, Site { x: 955, y: 367 }, in_bursts([(56, 57, 1230), (103, 105, 1973)]))
  _ = plan.add(:injector, Site { x: 972, y: 436 }, in_bursts([(0, 2, 1614)]))
  forecast = Forecast(plan)
  for pump in plan.with_role(:producer) { expect_true_totals(forecast, pump) }
}

test "the recovery is within 2 points, even if the field is pumped many times over" {
  set_time_limit(3m)
  var dice = random.new(each(0..8))
  plan = if each(true, false) { fast_flood(edit dice) } else { drawn_plan_in_any_rock(edit dice) }
  forecast = Forecast(plan)
  for time in [1 + dice.below(24), 240] {
    expect (forecast.recovery(time) - true_recovery(plan, time)).abs() <= 0.02
  }
}

// Without the parcels, the drops' errors can add up to over a point in plans like these.
test "the recovery is true when the last oil comes in thin streaks" {
  six: List<(Int, Int)> = [
    (200, 750), (1600, 1000), (100, 400), (1550, 850), (950, 1100), (600, 150),
  ]
  sites = if each(true, false) { six } else { [(1850, 200)] }
  plan = steady_plan(thinnest_rock, sites.map(((x, y)) => (Role.producer, x, y, 2000)))
  expect (Forecast(plan).recovery(240) - true_recovery(plan, 240)).abs() <= 0.01
}

// The last oil gathers between the strong producers, when the totals have nearly reached all of it.
test "a weak producer still gets its oil as the field runs out" {
  set_time_limit(3m)
  plan = steady_plan(thinnest_rock, [
    (:producer, 400, 550, 300), (:producer, 1300, 200, 300), (:producer, 850, 375, 1),
  ])
  expect_true_totals(Forecast(plan), plan.wells[2])
}
