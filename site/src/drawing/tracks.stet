// The shapes on a well's track. They're drawn with months across, and the rate upward.
import ../rules/forecast { Forecast }
import ../rules/months { Month, horizon }
import ../rules/plan { Plan }
import ../rules/well { WellId }

// How far along a lane a time is.
pub fn percent(time: Int) -> F64 { F64(time) * 100.0 / F64(horizon) }

// The rate at the top of every track. They share it, so that their heights can be compared.
pub fn ceiling(plan: Plan) -> Int {
  highest = plan.wells.flat_map(it => it.schedule.keyframes.map(keyframe => keyframe.rate)).max()
  max(highest else 0, 1).ceil_div(100) * 100
}

// A rate holds for a whole month, so even a ramp is a flight of small steps.
pub fn steps(rate_in: fn(Month) -> Int) -> Text {
  var level = rate_in(0)
  var path = "M0 {level}"
  for month in 1..horizon {
    rate = rate_in(month)
    if rate != level { path.add("H{month}V{rate}") }
    level = rate
  }

  "{path}H{horizon}"
}

pub fn area(rate_in: fn(Month) -> Int) -> Text { "{steps(month => rate_in(month))}V0H0Z" }

pub data Band { key source: WellId, path: Text }

// The water in a producer's rate. Each band reaches down to zero, and the tallest comes first, so
// that they stack when they're painted in order.
pub fn water_bands(result: Forecast, producer: WellId) -> List<Band> {
  pump = result.plan.find(producer) else return []
  parts = List.filled_by(horizon, month => result.cut_parts(producer, month + 1))
  sources = result.plan.with_role(:injector)
    .map(it => it.id)
    .filter(id => result.arrival(id, producer) is not none)
  sources.reversed().map(source => {
    path = area(month => {
      stacked = parts[month].filter(it => it.source.number <= source.number)
      whole_rate(stacked.sum(it => it.fraction) * F64(result.rate_at(pump, month)))
    })

    Band { source, path }
  })
}

// Rounding never turns a little into nothing, so that a band begins at its first water.
fn whole_rate(rate: F64) -> Int {
  if 0.0 < rate < 1.0 { 1 } else { rate.round().to_int_clamped() }
}
