// What was pumped in each of the twenty years, by the selected producer or else the field.
import ../drawing/chart
import ../drawing/formats { as_thousands }
import ../drawing/tracks { percent }
import ../rules/months { years }
import ../rules/totals { Totals }
import ../rules/volume { Sixteenths }
import ../state/editor
import ../state/playback
import ../state/results

pub view OilChart() {
  live producer = if editor.selected is some(well) and well.id.role == :producer {
    well.id
  } else {
    none
  }

  live pumped = chart.yearly(results.latest, @producer)
  live ceiling = chart.ceiling(@pumped)

  <h2>"{@producer?.name() else "The field"} in each year, thousand m³"</h2>
  <div class="chart">
    <div class="volumes">
      for halves in reverse 0..=2 { <span>{as_thousands(@ceiling * halves / 2)}</span> }
    </div>
    <div class="plot">
      for year, totals in @pumped key year {
        <Bar year={year} totals={totals} ceiling={@ceiling}/>
      }
      <div class="now" style.left="{percent(playback.time)}%"></div>
    </div>
    <div class="years" aria-hidden="true">
      for year in 0..=years by 5 { <span>"{year}y"</span> }
    </div>
  </div>
  <p class="legend">
    <span class="oil">"Oil"</span>
    <span class="water">"Water"</span>
    <span class="outside">"Outside"</span>
  </p>
}

view Bar(year: Int, totals: Totals, ceiling: Sixteenths) {
  summary = "{year}y to {year + 1}y: {as_thousands(totals.oil)} oil, "
    + "{as_thousands(totals.water)} water, {as_thousands(totals.outside)} outside"

  <div class="year" role="img" aria-label={summary} data-tip={summary}>
    <i class="oil" style.height="{height_of(totals.oil, ceiling)}%"></i>
    <i class="water" style.height="{height_of(totals.water, ceiling)}%"></i>
    <i class="outside" style.height="{height_of(totals.outside, ceiling)}%"></i>
  </div>
}

fn height_of(amount: Sixteenths, ceiling: Sixteenths) -> F64 {
  (F64(amount) * 100.0 / F64(ceiling)).round_to(2)
}
