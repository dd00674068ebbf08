import ../rules/examples { Example }
import ../rules/samples { uneven_trio, unmarked_source }
import ../rules/schedule { Keyframe, Shutdown }
import ../rules/well { injector, producer }

// The height in each month of a path that `area` wrote.
fn heights_of(path: Str) -> List<Int> {
  outline = path.strip_prefix("M0 ")?.strip_suffix("V0H0Z") else panic("it isn't an area")
  var heights = List<Int>()
  for stretch in outline.split('V') {
    (height, some(end)) = stretch.cut('H') else panic("a stretch has no end")
    while heights.size < (end.to_int() else panic("no month")) {
      heights.push(height.to_int() else panic("no height"))
    }
  }

  heights
}

expect heights_of("M0 7H2V0H3V5H4V0H0Z") == [7, 7, 0, 5]

// The producer ramps up and is shut for a while, and one injector stops for good.
fn changing_trio() -> Plan {
  var plan = uneven_trio()
  plan.reschedule(producer(1), it => it.set_keyframe(Keyframe { month: 200, rate: 900 }))
  plan.reschedule(producer(1), it => it.add_shutdown(Shutdown { from: 60, to: 66 }))
  plan.reschedule(injector(2), it => it.add_shutdown(Shutdown { from: 100, to: 240 }))
  plan
}

test "what shows of each band is its injector's part of that month's rate" {
  forecast = Forecast(each(changing_trio(), unmarked_source(), Example.phased.plan()))
  for pump in forecast.plan.with_role(:producer) {
    bands = water_bands(forecast, pump.id)
    heights = bands.map(it => heights_of(it.path))
    expect heights.all(it => it.size == horizon)
    for month in 0..horizon {
      rate = pump.schedule.rate_in(month)
      parts = forecast.cut_parts(pump.id, month + 1)
      expect parts.all(part => bands.any(it => it.source == part.source))

      // Each band is painted over those before it, so it shows down to the top of the next.
      for index, band in bands {
        top = heights[index][month]
        bottom = if index + 1 < bands.size { heights[index + 1][month] } else { 0 }
        part = parts.first_where(it => it.source == band.source)?.fraction else 0.0
        expect bottom <= top <= rate and (F64(top - bottom) - part * F64(rate)).abs() < 1.5
        if part == 0.0 { expect top == bottom }
      }
    }
  }
}
