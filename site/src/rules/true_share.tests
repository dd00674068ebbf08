// Checks the water cuts against a slow, plain model of the true share: the part of what a producer
// pumped that came from an injector without crossing the boundary. It uses none of the page's flow.
// The oil totals and the recovery are checked against the same model.
import math { tau }
import random
import ./field { Point, Rock, Site }
import ./forecast { Forecast }
import ./months { Time }
import ./plan { Plan }
import ./plume
import ./samples { drowned_well, history_of, pair, slow_trio, steady_plan }
import ./schedule { Approach, Keyframe, Schedule, Shutdown }
import ./well { Role, Well, WellId, injector, producer }

// A well that puts this many square meters of fluid into the rock a month, or takes them out.
type Spring { id: WellId, at: Point, area: F64 }

fn springs_in(plan: Plan, month: Int) -> List<Spring> {
  movable = 1.0 - F64(plan.rock.water_at_start + plan.rock.oil_left_behind) / 100.0
  depth = F64(plan.rock.thickness) * F64(plan.rock.porosity) / 100.0 * movable
  plan.wells.filter(it => it.schedule.rate_in(month) > 0).map(it => {
    area = F64(it.schedule.rate_in(month)) * 365.25 / 12.0 / depth
    Spring {
      id: it.id,
      at: it.site.point(),
      area: if it.id.role == :injector { area } else { -area },
    }
  })
}

fn velocity(springs: [Spring], at: Point) -> Point {
  var sum = Point { x: 0.0, y: 0.0 }
  for it in springs {
    sum = sum + (at - it.at) * (it.area / tau / (at - it.at).length_squared())
  }

  sum
}

type Origin = field | outside | well(WellId)

// Runs the flow backward in small steps, none of which goes past the start of a month.
fn origin_of(flows: [List<Spring>], start: Point, last_month: Int, part: F64) -> Origin {
  var at = start
  for month in reverse 0..=last_month {
    springs = flows[month]
    var left = if month == last_month { part } else { 1.0 }
    while left > 0.0 {
      if not (0.0 <= at.x < 2000.0 and 0.0 <= at.y < 1200.0) { return :outside }
      var nearest = 100.0, top_speed = 0.0
      for it in springs {
        distance = (at - it.at).length_squared().sqrt()
        if it.area > 0.0 and distance < 0.1 { return :well(it.id) }
        nearest = min(nearest, distance)
        top_speed += it.area.abs() / tau / distance
      }

      step = min(left, 0.15 * nearest / top_speed)
      at = at - velocity(springs, at - velocity(springs, at) * (step / 2.0)) * step
      left -= step
    }
  }

  :field
}

const drops_a_month = 89

// The drop starts so close to the well that its own pull is all that counts.
fn origin_pumped(flows: [List<Spring>], pump: Well, month: Int, part: F64, angle: F64) -> Origin {
  radius = F64(pump.schedule.rate_in(month)) / 20_000.0
  origin_of(
    flows,
    pump.site.point() + Point { x: angle.cos(), y: angle.sin() } * radius,
    month,
    part,
  )
}

// Each injector's share of what the producer pumped in so many months before `time`.
fn true_shares(plan: Plan, pump: Well, time: Time, span: Int = 12) -> Map<WellId, F64> {
  flows = List.filled_by(time, month => springs_in(plan, month))
  period = List.filled_by(min(time, span), age => time - 1 - age)
  pumped = period.sum(month => pump.schedule.rate_in(month))
  var shares = Map<WellId, F64>()
  for month in period {
    rate = pump.schedule.rate_in(month)
    if rate == 0 { continue }
    for index in 0..drops_a_month {
      angle = tau * (F64(index * 55) + F64(month * 7 % 12) / 12.0) / F64(drops_a_month)
      part = (F64(index) + 0.5) / F64(drops_a_month)
      :well(source) = origin_pumped(flows, pump, month, part, angle) else continue
      shares.get_or_insert(source, 0.0) += F64(rate) / F64(pumped * drops_a_month)
    }
  }

  shares
}

// These shares were worked out apart from this program.
test "the model gives the known shares" {
  (plan, number, years, percent) = each(
    (slow_trio(), 1, 17, 61.0),
    (slow_trio(), 2, 16, 59.0),
    (drowned_well(), 1, 10, 100.0),
    (pair(), 1, 20, 49.0),
  )
  pump = plan.find(producer(number)) else panic("it's in the plan")
  expect (true_shares(plan, pump, years * 12).values().sum() * 100.0 - percent).abs() < 1.0
}

fn expect_true_cuts(forecast: Forecast, pump: Well, time: Time) {
  cut = forecast.water_cut(pump.id, time) else return
  parts = forecast.cut_parts(pump.id, time)
  expect 0.0 <= cut <= 1.0 and (parts.sum(it => it.fraction) - cut).abs() < 1e-9
  if time < (forecast.first_water(pump.id)?.time else 241) { expect cut == 0.0 }
  truth = true_shares(forecast.plan, pump, time)
  expect (cut - truth.values().sum()).abs() <= 0.05
  for number in 1..=well.max_injectors {
    part = parts.first_where(it => it.source == injector(number))?.fraction else 0.0
    expect (part - (truth.get(injector(number)) else 0.0)).abs() <= 0.05
  }
}

// Small numbers are as likely as large ones, by their number of digits.
fn up_to(edit dice: random.Rng, low: Int, high: Int) -> Int {
  (F64(low) * (F64(high) / F64(low)).pow(dice.float())).round().to_int_clamped()
}

// Up to five wells, near enough for water to get about, and sometimes near the boundary. They have
// steady rates, or else ramps, steps and shutdowns.
fn drawn_plan(edit dice: random.Rng) -> Plan {
  var plan = Plan()
  plan.rock = Rock { thickness: up_to(edit dice, 5, 100), porosity: 10 + dice.below(31) }
  (room, changes) = (up_to(edit dice, 150, 700), dice.below(4))
  (west, north) = (40 + dice.below(600), 40 + dice.below(400))
  for role in [Role.injector, :producer, :producer, :injector, :producer] {
    var track = Schedule.steady(up_to(edit dice, if role == :injector { 50 } else { 5 }, 2000))
    for _ in 0..dice.below(changes + 1) {
      approach = Approach.all[dice.below(2)]
      track.set_keyframe(Keyframe {
        month: dice.below(240),
        rate: up_to(edit dice, 1, 2000),
        approach,
      })

      from = dice.below(216)
      track.add_shutdown(Shutdown { from, to: from + up_to(edit dice, 1, 24) })
    }

    site = Site { x: west + dice.below(room), y: north + dice.below(room) }
    _ = plan.add(role, site, track) catch _ { continue }
  }

  plan
}

// Half of these have pores that carry no flow.
fn drawn_plan_in_any_rock(edit dice: random.Rng) -> Plan {
  var plan = drawn_plan(edit dice)
  if dice.below(2) == 0 {
    plan.rock.water_at_start = dice.below(41)
    plan.rock.oil_left_behind = dice.below(41)
  }

  plan
}

test "a water cut and its parts are within 5 points of the true shares" (seed: u32) {
  set_time_limit(3m)
  var dice = random.new(seed)
  forecast = Forecast(drawn_plan_in_any_rock(edit dice))
  for pump in forecast.plan.with_role(:producer) {
    // A cut is hardest to get right as the water arrives, and when the well has just reopened.
    first_water = forecast.first_water(pump.id)?.time else 240
    reopened = (pump.schedule.shutdowns.last()?.to else 0) + dice.below(3)
    for time in [first_water - 1, first_water, reopened, dice.below(241)] {
      expect_true_cuts(forecast, pump, time)
    }
  }
}

// One or two injectors flood over the boundary, near or far, and are then stopped, cut back or
// shut. In the years that are left, the producer pumps as much as they put in, or up to twice that.
fn stopped_flood(edit dice: random.Rng) -> Plan {
  var plan = Plan()
  plan.rock = Rock { thickness: 5, porosity: 10, water_at_start: dice.below(41) }
  (x, y) = (400 + dice.below(1200), up_to(edit dice, 40, 400))
  var injected = 0
  for index in 0..=dice.below(2) {
    (rate, until) = (up_to(edit dice, 500, 2000), up_to(edit dice, 2, 24))
    var track = Schedule.steady(rate)
    match dice.below(3) {
      0 => track.hold(until, 0)
      1 => track.hold(until, 1 + dice.below(10))
      else => track.add_shutdown(Shutdown { from: until, to: 240 })
    }

    _ = plan.add(:injector, Site { x: x + index * 200, y }, track) catch _ { continue }
    injected += rate * until
  }

  site = Site { x: x - 150 + dice.below(300), y: y + 60 + dice.below(240) }
  rate = injected * (1 + dice.below(2)) / 240
  _ = plan.add(:producer, site, Schedule.steady(rate)) catch _ { panic("it's 60 m south") }
  plan
}

test "a cut and its parts are true in all the years after injectors are stopped" (seed: u32) {
  set_time_limit(3m)
  var dice = random.new(seed)
  forecast = Forecast(stopped_flood(edit dice))
  pump = forecast.plan.find(producer(1)) else panic("it's in the plan")
  for time in 24 + dice.below(24)..=240 by 24 { expect_true_cuts(forecast, pump, time) }
}

fn track_of(keyframes: [(Int, Int, Approach)], shutdowns: [(Int, Int)]) -> Schedule {
  var track = Schedule.steady(0)
  for (month, rate, approach) in keyframes {
    track.set_keyframe(Keyframe { month, rate, approach })
  }

  for (from, to) in shutdowns { track.add_shutdown(Shutdown { from, to }) }
  track
}

test "a cut is true for water that was pushed just over the boundary and drawn back" {
  var plan = Plan()
  plan.rock = Rock { thickness: 7, porosity: 27 }
  pushing = track_of(
    [(0, 557, :ramp), (77, 1705, :ramp), (79, 68, :ramp)],
    [(44, 58), (91, 96), (117, 124)],
  )
  pulling =
    track_of([(0, 600, :ramp), (23, 27, :ramp), (54, 4, :step), (113, 579, :ramp)], [(189, 197)])
  _ = plan.add(:injector, Site { x: 775, y: 806 }, pushing)
  _ = plan.add(:producer, Site { x: 886, y: 677 }, pulling)
  _ = plan.add(:producer, Site { x: 913, y: 805 }, track_of([(0, 2, :ramp)], [(25, 36)]))
  expect_true_cuts(Forecast(plan), plan.wells[2], 197)
}

test "a cut is true though a change of rate sends its borders round in step with the drops" {
  rock = Rock { thickness: 28, porosity: 21, water_at_start: 22, oil_left_behind: 5 }
  var plan = steady_plan(rock, [(:injector, 337, 195, 53), (:injector, 401, 116, 40)])
  pulling = track_of([(0, 465, :ramp), (91, 141, :step), (137, 0, :ramp)], [(55, 72)])
  _ = plan.add(:producer, Site { x: 455, y: 226 }, pulling)
  forecast = Forecast(plan)
  for time in 91..=120 { expect_true_cuts(forecast, plan.wells[2], time) }
}

// Whether that injector's water was a tenth of the pumping in each of the three months before.
fn is_due(plan: Plan, source: WellId, pump: Well, time: Time) -> Bool {
  time >= 3 and [0, 1, 2].all(age => {
    (true_shares(plan, pump, time - age, span: 1).get(source) else 0.0) >= 0.1
  })
}

test "water that's a tenth of the pumping for three months has arrived by the third" (seed: u32) {
  set_time_limit(3m)
  var dice = random.new(seed)
  forecast = Forecast(drawn_plan(edit dice))
  for pump in forecast.plan.with_role(:producer) {
    for source in forecast.plan.with_role(:injector) {
      arrival = forecast.arrival(source.id, pump.id) else 241
      for time in [arrival - 1, dice.below(arrival)] {
        expect not is_due(forecast.plan, source.id, pump, time)
      }
    }
  }
}

// After eleven months' shutdown a cut is of one month alone, in which water may have been missed.
test "a cut is true on reopening, though the shutdown began just as water came" {
  set_time_limit(3m)
  var dice = random.new(each(0..16))
  var plan = drawn_plan(edit dice)
  before = Forecast(plan)
  arrival = before.first_arrivals().last_where(it => it.time < 228) else return
  clip = Shutdown { from: arrival.time - 1, to: arrival.time + 10 }
  plan.reschedule(arrival.producer, it => it.add_shutdown(clip))
  pump = plan.find(arrival.producer) else panic("it's in the plan")
  after = Forecast(plan, before.run)
  expect (after.arrival(arrival.source, pump.id) else 241) > clip.to
  for time in [clip.to, clip.to + 1] { expect_true_cuts(after, pump, time) }
}

// A first tongue of water can be very thin, so this tries many drops from the month's end.
fn has_truly_come(plan: Plan, source: WellId, pump: Well, time: Time) -> Bool {
  if true_shares(plan, pump, time, span: 1).has(source) { return true }
  flows = List.filled_by(time, month => springs_in(plan, month))
  for index in 0..4181 {
    angle = tau * F64(index * 2584) / 4181.0
    if origin_pumped(flows, pump, time - 1, 1.0, angle) == :well(source) { return true }
  }

  false
}

test "no water arrives before it truly comes" {
  set_time_limit(3m)
  var dice = random.new(each(0..24))
  forecast = Forecast(drawn_plan(edit dice))
  for pump in forecast.plan.with_role(:producer) {
    for source in forecast.plan.with_role(:injector) {
      arrival = forecast.arrival(source.id, pump.id) else continue
      expect has_truly_come(forecast.plan, source.id, pump, arrival)
    }
  }
}

// Muskat's time is π φ h d² / 3q. The water is a tenth of the pumping once 4.1% more has passed.
test "any equal pair's First water is the textbook's, or a little after it" (seed: u32) {
  set_time_limit(3m)
  var dice = random.new(seed)
  rock = Rock { thickness: up_to(edit dice, 5, 100), porosity: 10 + dice.below(31) }
  (rate, east, south) = (up_to(edit dice, 5, 400), up_to(edit dice, 60, 200), dice.below(400) - 200)
  x = if dice.below(2) == 0 { 1000 + east } else { 1000 - east }
  plan = steady_plan(rock, [(:injector, 1000, 600, rate), (:producer, x, 600 + south, rate)])
  pores = F64(rock.thickness) * F64(rock.porosity) / 100.0 * F64(east * east + south * south)
  textbook = tau / 2.0 * pores / (3.0 * F64(rate) * 365.25 / 12.0)
  first_water = F64(Forecast(plan).first_water(producer(1))?.time else 241)
  expect min(textbook, 241.0) <= first_water <= (textbook * 1.041).ceil() + 3.0
}

// One producer, as weak as can be, that one or two injectors flood from close by.
fn flooded_producer(edit dice: random.Rng) -> Plan {
  rock = Rock { thickness: up_to(edit dice, 5, 15), porosity: 15 }
  var plan = steady_plan(rock, [(:producer, 1000, 600, up_to(edit dice, 1, 100))])
  for _ in 0..=dice.below(2) {
    site = Site { x: 900 + dice.below(201), y: 500 + dice.below(201) }
    _ = plan.add(:injector, site, Schedule.steady(up_to(edit dice, 600, 2000))) catch _ { continue }
  }

  plan
}

// A steady flow spreads its markers evenly, so a count is only ever a few from its true figure.
test "the markers that a producer captures are the water that it pumps" (seed: u32) {
  set_time_limit(3m)
  var dice = random.new(seed)
  plan = flooded_producer(edit dice)
  pump = plan.wells[0]
  yearly = F64(pump.schedule.rate_in(0)) * 365.25 / F64(plume.marker_volume(plan.rock))
  var water = 0.0
  for year in 1..=3 {
    water += yearly * true_shares(plan, pump, year * 12).values().sum()
  }

  captured = history_of(plan, until: 36).floods[36].tally().produced
  expect (F64(captured) - water).abs() <= 4.0 + water * 0.02
}

// Checks each total at every time from the producer's twelfth month of pumping on.
fn expect_true_totals(forecast: Forecast, pump: Well, until: Time) {
  flows = List.filled_by(until, month => springs_in(forecast.plan, month))
  var oil = 0.0, water = 0.0, outside = 0.0, months_pumped = 0
  for month in 0..until {
    volume = F64(pump.schedule.rate_in(month)) * 365.25 / 12.0
    if volume == 0.0 { continue }
    months_pumped += 1
    pumped = oil + water + outside + volume
    (drops, turns) = if volume > pumped / 12.0 { (377, 233) } else { (21, 13) }
    for index in 0..drops {
      angle = tau * (F64(index * turns) + F64(month) * 2.0.sqrt()) / F64(drops)
      match origin_pumped(flows, pump, month, (F64(index) + 0.5) / F64(drops), angle) {
        :field => oil += volume / F64(drops)
        :well(_) => water += volume / F64(drops)
        :outside => outside += volume / F64(drops)
      }
    }

    if months_pumped < 12 { continue }
    found = forecast.at(month + 1).totals_of(pump.id)
    for (amount, truth) in [(found.oil, oil), (found.water, water), (found.outside, outside)] {
      expect (F64(amount) / 16.0 - truth).abs() <= pumped * 0.03
    }
  }
}

test "each total is within 3% of all that its producer has pumped" {
  set_time_limit(3m)
  var dice = random.new(each(0..12))
  forecast = Forecast(drawn_plan_in_any_rock(edit dice))
  for pump in forecast.plan.with_role(:producer) { expect_true_totals(forecast, pump, 240) }
}

fn in_bursts(bursts: [(Int, Int, Int)]) -> Schedule {
  keyframes =
    bursts.flat_map(((from, to, rate)) => { [(from, rate, Approach.step), (to, 0, Approach.step)] })

  track_of(keyframes, [])
}

test "the totals are true for oil that bursts of pumping carried over the boundary and back" {
  set_time_limit(3m)
  rock = Rock { thickness: 9, porosity: 12, water_at_start: 33, oil_left_behind: 2 }
  var plan = steady_plan(rock, [(:producer, 1107, 305, 11), (:producer, 1028, 628, 102)])
  _ = plan.add(:producer, Site { x: 959, y: 655 }, in_bursts([(3, 7, 1796), (31, 36, 664)]))
  _ = plan.add(:injector, Site { x: 955, y: 367 }, in_bursts([(56, 57, 1230), (103, 105, 1973)]))
  _ = plan.add(:injector, Site { x: 972, y: 436 }, in_bursts([(0, 2, 1614)]))
  forecast = Forecast(plan)
  for pump in plan.with_role(:producer) { expect_true_totals(forecast, pump, 240) }
}

// With the months and the wells both reversed, running the flow backward shows where oil goes.
fn true_recovery(plan: Plan, time: Time) -> F64 {
  flows = List.filled_by(time, age => {
    springs_in(plan, time - 1 - age).map(it => Spring { ..it, area: -it.area })
  })

  var won = 0
  for index in 0..2584 {
    at = Point { x: F64(index) + 0.5, y: F64(index * 1597 % 2584) + 0.5 } / 2584.0
    if origin_of(flows, Point { x: at.x * 2000.0, y: at.y * 1200.0 }, time - 1, 1.0) is :well(_) {
      won += 1
    }
  }

  oil = F64(100 - plan.rock.water_at_start)
  F64(won) / 2584.0 * (oil - F64(plan.rock.oil_left_behind)) / oil
}

const thinnest_rock = Rock { thickness: 5, porosity: 10 }

// Up to six strong producers and two weak injectors, anywhere in the thinnest rock.
fn fast_flood(edit dice: random.Rng) -> Plan {
  var plan = Plan()
  plan.rock = Rock { ..thinnest_rock, water_at_start: dice.below(41) }
  producers = 1 + dice.below(6)
  for index in 0..producers + dice.below(3) {
    (role, least) = if index < producers { (Role.producer, 1000) } else { (Role.injector, 20) }
    track = Schedule.steady(up_to(edit dice, least, least * 2), from: dice.below(3) * 10)
    site = Site { x: 40 + dice.below(1921), y: 40 + dice.below(1121) }
    _ = plan.add(role, site, track) catch _ { continue }
  }

  plan
}

test "the recovery is within 2 points, even if the field is pumped many times over" {
  set_time_limit(3m)
  var dice = random.new(each(0..8))
  plan = if each(true, false) { fast_flood(edit dice) } else { drawn_plan_in_any_rock(edit dice) }
  forecast = Forecast(plan)
  for time in [1 + dice.below(24), 240] {
    expect (forecast.recovery(time) - true_recovery(plan, time)).abs() <= 0.02
  }
}

// Without the parcels, the drops' errors can add up to over a point in plans like these.
test "the recovery is true when the last oil comes in thin streaks" {
  six: List<(Int, Int)> = [
    (200, 750), (1600, 1000), (100, 400), (1550, 850), (950, 1100), (600, 150),
  ]
  sites = if each(true, false) { six } else { [(1850, 200)] }
  plan = steady_plan(thinnest_rock, sites.map(((x, y)) => (Role.producer, x, y, 2000)))
  expect (Forecast(plan).recovery(240) - true_recovery(plan, 240)).abs() <= 0.01
}

// The last oil gathers between the strong producers, when the totals have nearly reached all of it.
test "a weak producer still gets its oil as the field runs out" {
  set_time_limit(3m)
  plan = steady_plan(thinnest_rock, [
    (:producer, 400, 550, 300), (:producer, 1300, 200, 300), (:producer, 850, 375, 1),
  ])
  expect_true_totals(Forecast(plan), plan.wells[2], 240)
}
