// The figures behind the Oil report's chart.
import ../rules/flood { Flood }
import ../rules/forecast { Forecast }
import ../rules/months
import ../rules/totals { Totals }
import ../rules/volume { Sixteenths }
import ../rules/well { WellId }

// What a producer pumped in each year, or the field if there's none.
pub fn yearly(result: Forecast, producer: WellId?) -> List<Totals> {
  List.filled_by(months.years, year => {
    totals_in(result.at(year * 12 + 12), producer).since(totals_in(result.at(year * 12), producer))
  })
}

fn totals_in(flood: Flood, producer: WellId?) -> Totals {
  if producer is some(id) { flood.totals_of(id) } else { flood.field_totals() }
}

// The top of the scale. It's a round volume that no year exceeds, and half of it is whole hundreds
// of cubic meters, so that its label is exact too.
pub fn ceiling(years: [Totals]) -> Sixteenths {
  highest = years.map(it => it.pumped()).max() else 0
  var step = volume.from_cubic_meters(200)
  while highest > step * 10 { step *= 10 }
  max(Int(highest).ceil_div(Int(step)), 1) * step
}

test "the scale is round, and tops every year" {
  (highest, top) = each((0, 200), (365, 400), (2000, 2000), (2001, 4000), (109_575, 120_000))
  half = volume.from_cubic_meters(highest) / 2
  expect ceiling([Totals { oil: 1 }, Totals { water: half, outside: half }])
    == volume.from_cubic_meters(top)
}
