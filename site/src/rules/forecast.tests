import ./examples { Example }
import ./field { Rock, Site }
import ./link { TimedCapture }
import ./samples {
  corner_pair, crossed_pairs, drowned_well, in_a_row, is_within_5_points, late_markers,
  markerless_flood, ordinary_pair, pair, slow_trio, steady_plan, thick_rock, unmarked_source,
  with_injector_held, with_shutdown,
}
import ./schedule { Keyframe, Schedule, Shutdown }
import ./well { Role, injector, producer }

// Muskat's formula gives 82.6 months.
test "a pair has its First water when the textbook says" {
  expect Forecast(pair()).first_water(producer(1))
    == FirstWater { time: 83, sources: [injector(1)] }
}

// That's 55% of 82.6 months, and 2,191,500 m³ in markers of 550.
test "water comes sooner, and in more markers, where some of the pores carry no flow" {
  forecast = Forecast(ordinary_pair())
  expect first_water_time(forecast) == 46 and forecast.at(240).tally().released == 3984
}

test "a producer that's shut throughout stays dry, though water flows over it" {
  var plan = in_a_row([(:injector, 900, 100), (:producer, 1000, 100)])
  plan.reschedule(producer(1), it => it.add_shutdown(Shutdown { from: 0, to: 240 }))
  forecast = Forecast(plan)
  expect forecast.first_water(producer(1)) is none and forecast.links.is_empty()
}

test "the nearer injector's water comes first, and neither supplies more than it injects" {
  forecast =
    Forecast(in_a_row([(:injector, 800, 300), (:producer, 1000, 400), (:injector, 1100, 100)]))
  expect forecast.first_water(producer(1))?.sources == [injector(2)]
  expect forecast.cut_parts(producer(1), 0).is_empty()

  // In a year the near one releases 36.5 markers, and the far one 109.6.
  [far, near] = forecast.shares(producer(1), 228, 240) else panic("two injectors feed it")
  expect 36 <= near.markers <= 37 < far.markers <= 110
}

// Water that leaves at an angle θ takes 3 (1 - θ cot θ) / sin² θ times as long as the first. Midway
// through the last year that gives θ = 1.534, and a cut of θ / π.
test "a pair's water cut is the textbook's" {
  [part] = Forecast(pair()).cut_parts(producer(1), 240) else panic("one injector feeds it")
  expect (part.fraction - 0.488).abs() < 0.01
}

fn cut_after(forecast: Forecast, number: Int, years: Int) -> F64? {
  forecast.water_cut(producer(number), years * 12)
}

test "a steady flood's water cuts are true, though few markers are captured" {
  forecast = Forecast(slow_trio())
  for (years, first, second) in [(16, 0.58, 0.59), (17, 0.61, 0.61), (18, 0.64, 0.62)] {
    expect is_within_5_points(cut_after(forecast, 1, years), first)
      and is_within_5_points(cut_after(forecast, 2, years), second)
  }
}

test "a weak producer's water cut is true beside a strong one" {
  forecast = Forecast(steady_plan(Rock {}, [
    (:injector, 700, 600, 300), (:producer, 1000, 600, 50), (:producer, 500, 350, 250),
  ]))
  for (years, truth) in [(12, 0.81), (13, 0.83), (14, 0.84)] {
    expect is_within_5_points(cut_after(forecast, 1, years), truth)
  }
}

test "a producer that pumps only water reads 100%" {
  forecast = Forecast(drowned_well())
  for years in 10..=20 { expect forecast.water_cut(producer(1), years * 12) == 1.0 }
}

// P1's true cuts are given as pairs of a time and a share. I1's part is the whole of each.
fn expect_cuts(plan: Plan, cuts: [(Time, F64)]) {
  forecast = Forecast(plan)
  for (time, truth) in cuts {
    [part] = forecast.cut_parts(producer(1), time) else panic("one injector feeds it")
    expect is_within_5_points(part.fraction, truth)
    expect forecast.water_cut(producer(1), time) == part.fraction
  }
}

test "a cut is true years after an injector by the boundary is stopped, shut or cut back" {
  set_time_limit(3m)
  var shut = corner_pair()
  shut.reschedule(injector(1), it => it.add_shutdown(Shutdown { from: 60, to: 240 }))
  for plan in [with_injector_held(corner_pair(), 60, 0), shut] {
    expect_cuts(plan, [(180, 0.37), (184, 0.35), (192, 0.31)])
  }

  expect_cuts(with_injector_held(corner_pair(), 60, 10), [(180, 0.44)])
  midway = steady_plan(Rock {}, [(:injector, 1000, 60, 1000), (:producer, 1000, 340, 300)])
  expect_cuts(with_injector_held(midway, 84, 0), [(180, 0.53), (184, 0.51)])
}

test "a cut is true years after an injector well inside the field is stopped" {
  rock = Rock { thickness: 5, porosity: 10, water_at_start: 20, oil_left_behind: 30 }
  plan = steady_plan(rock, [(:injector, 1160, 820, 1450), (:producer, 1110, 690, 45)])
  expect_cuts(with_injector_held(plan, 4, 0), [(168, 0.25), (184, 0.14), (192, 0.11)])
}

fn monthly_cuts(forecast: Forecast) -> List<(F64?, F64?)> {
  List.filled_by(
    241,
    time => (forecast.water_cut(producer(1), time), forecast.water_cut(producer(2), time)),
  )
}

test "a step leaves every earlier water cut, and taking it back restores them all" {
  var stepped = slow_trio()
  stepped.reschedule(producer(2), it => it.set_keyframe(Keyframe {
    month: 180,
    rate: 500,
    approach: :step,
  }))

  before = Forecast(slow_trio())
  after = Forecast(stepped, before.run)
  expect monthly_cuts(Forecast(stepped)) == monthly_cuts(after)
  expect monthly_cuts(after)[..=180] == monthly_cuts(before)[..=180]
  expect is_within_5_points(cut_after(after, 1, 17), 0.53)
    and is_within_5_points(cut_after(after, 2, 17), 0.52)
  expect monthly_cuts(Forecast(slow_trio(), after.run)) == monthly_cuts(before)
}

test "the links hold every produced marker" (wells: [(Role, Site, u8); 5], time: Time) {
  set_time_limit(2m)
  var plan = Plan()
  for (role, site, rate) in wells {
    _ = plan.add(role, site, Schedule.steady(rate / 2)) catch _ { continue }
  }

  forecast = Forecast(plan)
  for it in forecast.at(time).plumes {
    expect it.produced
      == forecast.links.filter(link => link.source == it.source).sum(link => link.markers_by(time))
  }

  expect_true_links(forecast)
}

// Each route's markers as read straight from the history, and each producer's First water as read
// from the list of first arrivals.
fn expect_true_links(forecast: Forecast) {
  listed = forecast.first_arrivals()
  expect listed.map(it => it.time) == listed.map(it => it.time).sorted()
  for pump in forecast.plan.with_role(:producer) {
    var first: FirstWater? = none
    for source in forecast.plan.with_role(:injector) {
      var captures = List<TimedCapture>()
      for time in 0..=240 {
        for it in forecast.at(time).plume_of(source.id).latest.captured {
          if it.producer == pump.id { captures.push(TimedCapture { number: it.number, time }) }
        }
      }

      links = forecast.links.filter(it => it.source == source.id and it.producer == pump.id)
      expect links.flat_map(it => it.captures) == captures and links.size == min(captures.size, 1)

      arrival = forecast.arrival(source.id, pump.id)
      entries = listed.filter(it => it.source == source.id and it.producer == pump.id)
      expect entries.size <= 1 and entries.first()?.time == arrival
      expect (arrival else 241) <= (captures.first()?.time else 241)
      time = arrival else continue
      if time < (first?.time else 241) { first = FirstWater { time, sources: [] } }
      if edit first is some(found) and found.time == time { found.sources.push(source.id) }
    }

    expect forecast.first_water(pump.id) == first
  }
}

test "the examples' links and first waters are those of their histories" {
  set_time_limit(2m)
  expect_true_links(Forecast(each(Example.phased, Example.five_spot, Example.line_drive).plan()))
}

// Muskat's formula gives 6.9 months for 100 m, and 15.5 for 150 m.
test "two pairs that are far apart each keep their own water" {
  forecast = Forecast(crossed_pairs())
  expect forecast.links.map(it => (it.source, it.producer))
    == [(injector(1), producer(2)), (injector(2), producer(1))]
  expect forecast.first_water(producer(1)) == FirstWater { time: 16, sources: [injector(2)] }
  expect forecast.first_water(producer(2)) == FirstWater { time: 7, sources: [injector(1)] }
}

// Muskat's formula gives 82.6 months for 600 m, and 20.7 for 300 m.
test "in any direction, first water is never early and only a little late" {
  (meters, earliest, latest) = each((600.0, 83, 84), (300.0, 21, 22))
  angle = F64(each(0..12) * 30).to_radians()
  (x, y) = (
    (angle.cos() * meters / 2.0).round().to_int_clamped(),
    (angle.sin() * meters / 2.0).round().to_int_clamped(),
  )
  var plan = Plan()
  _ = plan.add(:injector, Site { x: 1000 - x, y: 600 - y }, Schedule.steady(300))
  _ = plan.add(:producer, Site { x: 1000 + x, y: 600 + y }, Schedule.steady(300))
  expect earliest <= (Forecast(plan).first_water(producer(1))?.time else 0) <= latest
}

test "an injector has its part of the cut even if none of its markers are captured" {
  forecast = Forecast(unmarked_source())
  expect forecast.links.map(it => it.source) == [injector(1)]
  expect forecast.cut_parts(producer(1), 240).map(it => it.source) == [injector(1), injector(2)]
}

test "a symmetric pattern's water doesn't slip between the drops" {
  var plan = steady_plan(thick_rock, [(:producer, 1000, 600, 900)])
  for (x, y) in [
    (300, 0), (212, 212), (0, 300), (-212, 212), (-300, 0), (-212, -212), (0, -300), (212, -212),
  ] {
    _ = plan.add(:injector, Site { x: 1000 + x, y: 600 + y }, Schedule.steady(60))
  }

  // The true share is 5.2% then.
  expect Forecast(plan).water_cut(producer(1), 70) is some(cut) and (cut - 0.052).abs() < 0.025
}

// In twenty years it pumps 7,305 m³, nearly all of it water, and a marker is 1,000 m³.
test "a weak producer beside a strong injector captures only the water that it pumps" {
  forecast = Forecast(in_a_row([(:injector, 900, 2000), (:producer, 960, 1)]))
  expect 6 <= forecast.at(240).tally().produced <= 9
}

// P1's First water, or 241 if it stays dry.
fn first_water_time(forecast: Forecast) -> Int { forecast.first_water(producer(1))?.time else 241 }

test "a flooded producer has its First water and its cuts, though no marker comes" {
  forecast = Forecast(markerless_flood())
  expect 202 <= first_water_time(forecast) <= 205
  expect forecast.first_water(producer(1))?.sources == [injector(1)]
  expect forecast.water_cut(producer(1), 201) == 0.0
  expect is_within_5_points(forecast.water_cut(producer(1), 210), 0.39)
  expect is_within_5_points(cut_after(forecast, 1, 18), 0.77)
    and is_within_5_points(cut_after(forecast, 1, 20), 1.0)
  expect forecast.at(240).tally().released == 467 and forecast.at(240).tally().underground == 467
}

test "a producer that's flooded while it's shut has its First water once it has pumped again" {
  reopened = Forecast(with_shutdown(markerless_flood(), 180, 228))
  expect first_water_time(reopened) == 229 and reopened.water_cut(producer(1), 229) == 1.0
  expect Forecast(with_shutdown(markerless_flood(), 180, 240)).first_water(producer(1)) is none
}

test "two injectors' water counts from when it comes, and the first alone is named" {
  forecast = Forecast(late_markers())
  expect 188 <= first_water_time(forecast) <= 193
  expect forecast.first_water(producer(1))?.sources == [injector(1)]
  expect 211 <= (forecast.arrival(injector(2), producer(1)) else 0) <= 217
  expect is_within_5_points(cut_after(forecast, 1, 18), 0.32)
    and is_within_5_points(cut_after(forecast, 1, 20), 0.63)
  [one, other] = forecast.cut_parts(producer(1), 240) else panic("two injectors feed it")
  expect is_within_5_points(one.fraction, 0.38) and is_within_5_points(other.fraction, 0.25)
}

test "a shutdown before the first marker leaves First water and the earlier cuts" {
  plan = steady_plan(thick_rock, [(:injector, 900, 600, 400), (:producer, 720, 360, 5)])
  before = Forecast(plan)
  expect 162 <= first_water_time(before) <= 164
  expect is_within_5_points(cut_after(before, 1, 14), 0.35)
    and is_within_5_points(cut_after(before, 1, 15), 0.94)
  after = Forecast(with_shutdown(plan, 168, 240))
  expect after.first_water(producer(1)) == before.first_water(producer(1))
  expect monthly_cuts(after)[..168] == monthly_cuts(before)[..168]
}

test "a close pair's First water doesn't wait for a marker to leave the right way" {
  (x, y, latest) = each((940, 520, 28), (1100, 600, 25))
  plan = steady_plan(thick_rock, [(:injector, 1000, 600, 110), (:producer, x, y, 110)])
  expect 24 <= first_water_time(Forecast(plan)) <= latest
}
