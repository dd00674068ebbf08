import ./field { Rock }
import ./forecast { Forecast }
import ./months { Time }
import ./samples {
  corner_pair, fast_drain, limited_flood, markerless_flood, near_and_far, ordinary_pair, pair,
  steady_plan, with_injector_held, with_limit, with_shutdown,
}
import ./volume { Sixteenths }
import ./well { producer }

fn in_thousands(sixteenths: Sixteenths) -> F64 { F64(sixteenths) / 16_000.0 }

fn totals_at(forecast: Forecast, number: Int, time: Time) -> Totals {
  forecast.at(time).totals_of(producer(number))
}

// Oil, water and outside, in thousands of m³.
fn figures(found: Totals) -> List<Text> {
  [found.oil, found.water, found.outside].map(it => in_thousands(it).to_fixed(1))
}

// Each is within 3% of all that has been pumped.
fn is_about(found: Totals, oil: F64, water: F64, outside: F64) -> Bool {
  [(found.oil, oil), (found.water, water), (found.outside, outside)].all(((amount, truth)) => {
    (in_thousands(amount) - truth).abs() <= in_thousands(found.pumped()) * 0.03
  })
}

test "the oil in place is the field's pores less the water at start" {
  (rock, thousands) = each(
    (Rock {}, 4800.0),
    (ordinary_pair().rock, 3840.0),
    (Rock { water_at_start: 40, oil_left_behind: 40 }, 2880.0),
    (fast_drain().rock, 960.0),
  )
  expect in_thousands(rock.oil_in_place()) == thousands
}

test "the pair pumps only oil until First water, and then the textbook's water" {
  forecast = Forecast(pair())
  expect totals_at(forecast, 1, 0) == Totals {}
  expect totals_at(forecast, 1, 60) == Totals { oil: 547_875 * 16 }
  end = totals_at(forecast, 1, 240)
  expect end.pumped() == 2_191_500 * 16 and is_about(end, 1661.0, 530.0, 0.0)
  expect (forecast.recovery(240) - 0.346).abs() <= 0.02
}

test "a shutdown leaves the earlier totals, and holds them still" {
  (before, after) = (Forecast(pair()), Forecast(with_shutdown(pair(), 120, 132)))
  for time in 0..=120 {
    expect totals_at(after, 1, time) == totals_at(before, 1, time)
  }

  expect totals_at(after, 1, 132) == totals_at(after, 1, 120)
  end = totals_at(after, 1, 240)
  expect end.pumped() == 2_081_925 * 16 and is_about(end, 1580.0, 502.0, 0.0)
}

test "ordinary rock gives less oil, but much the same recovery" {
  forecast = Forecast(ordinary_pair())
  expect is_about(totals_at(forecast, 1, 240), 1339.0, 838.0, 14.0)
  expect (forecast.recovery(240) - 0.349).abs() <= 0.02
}

test "a lone producer drains the field, and then draws from outside it" {
  forecast = Forecast(fast_drain())
  expect figures(totals_at(forecast, 1, 4)) == ["243.5", "0.0", "0.0"]
  expect is_about(totals_at(forecast, 1, 12), 538.0, 0.0, 192.0)
  end = totals_at(forecast, 1, 240)
  expect end.pumped() == 14_610_000 * 16 and end.water == 0
  expect 0.605 <= forecast.recovery(240) <= 0.625
}

test "each producer has totals of its own, and the field has their sums" {
  end = Forecast(near_and_far()).at(240)
  (near, far) = (end.totals_of(producer(1)), end.totals_of(producer(2)))
  expect is_about(near, 34.0, 405.0, 0.0) and end.field_totals() == near.plus(far)
}

// In its fifteenth year it pumps 54.8 thousand m³, and 5% of that is 2.7.
test "a stopped injector's water counts as outside once it has been over the boundary" {
  forecast = Forecast(with_injector_held(corner_pair(), 60, 0))
  in_that_year = totals_at(forecast, 1, 180).water - totals_at(forecast, 1, 168).water
  expect (in_thousands(in_that_year) - 20.3).abs() <= 2.7
  expect is_about(totals_at(forecast, 1, 240), 151.0, 702.0, 243.0)
}

test "a closing ends one producer's totals, and sends its water to the other" {
  forecast = Forecast(limited_flood())
  expect is_about(totals_at(forecast, 1, 240), 33.0, 20.0, 0.0)
  expect is_about(totals_at(forecast, 2, 240), 1580.0, 795.0, 109.0)
}

test "a producer that reopens under water pumps one month of it before it closes" {
  forecast = Forecast(with_limit(with_shutdown(markerless_flood(), 180, 228), 90))
  expect figures(totals_at(forecast, 1, 240)) == ["27.4", "0.2", "0.0"]
}

// The producer soon gets all of the injector's water, which is under a twentieth of what it pumps.
test "a steady trickle of water adds up to what was injected" {
  plan =
    steady_plan(Rock { thickness: 11 }, [(:injector, 873, 565, 77), (:producer, 1000, 600, 1702)])
  injected = 77.0 * 365.25 * 20.0 / 1000.0
  expect (in_thousands(totals_at(Forecast(plan), 1, 240).water) - injected).abs() < injected * 0.1
}
