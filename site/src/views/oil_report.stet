// How much of what has been pumped is oil, and how much of the field's oil that is.
import fields
import extra/data_table { column }
import ../drawing/formats { as_thousands }
import ../rules/months
import ../rules/totals { Totals }
import ../rules/volume { Sixteenths }
import ../rules/well
import ../state/playback
import ../state/results
import ./chips { EventRow, WellChip }
import ./oil_chart { OilChart }

pub view OilReport() {
  <dl class="figures">
    <div>
      <dt>"Recovery by {months.label(playback.time)}"</dt>
      <dd><b>"{(results.latest.recovery(playback.time) * 100.0).to_fixed(1)}%"</b></dd>
    </div>
    <div>
      <dt>"Oil in place, thousand m³"</dt>
      <dd><b>{as_thousands(results.latest.plan.rock.oil_in_place())}</b></dd>
    </div>
  </dl>
  <OilChart/>
  <h2>"Pumped by {months.label(playback.time)}, thousand m³"</h2>
  <Pumped/>
  <p class="note">
    "Outside was drawn in over the boundary. It could be oil or water, and counts as neither."
  </p>
  if results.latest.plan.cut_limit is some(limit) {
    <h2>"Closings at a water cut of {limit}%"</h2>
    <Closings/>
  }
}

view Closings() {
  live closings = results.latest.plan.with_role(:producer)
    .filter_map(it => results.latest.closing(it.id).map(time => (time, it.id)))
    .sorted_by(it => it.0)

  if @closings.is_empty() { <p class="note">"No producer reaches it."</p> }
  <ol class="events">
    for (time, producer) in @closings key producer {
      <EventRow time={time}><WellChip id={producer}/>" closes"</EventRow>
    }
  </ol>
}

// The field's row has no producer.
data Row { producer: Int?, oil: Sixteenths, water: Sixteenths, outside: Sixteenths }
Row is fields.Fields

fn row_of(producer: Int?, pumped: Totals) -> Row {
  Row { producer, oil: pumped.oil, water: pumped.water, outside: pumped.outside }
}

view Pumped() {
  live rows = results.latest.plan.with_role(:producer)
      .map(it => row_of(it.id.number, results.now.totals_of(it.id)))
    + [row_of(none, results.now.field_totals())]

  live columns = [
    column("producer", "Well", sortable: false),
    column("oil", "Oil", sortable: false),
    column("water", "Water", sortable: false),
    column("outside", "Outside", sortable: false),
  ]
  live table = data_table.table(@rows, row => "{row.producer else 0}", @columns)

  <data_table.Table table={@table} label="Pumped" class="pumped" cards={false}>
    view cell(row, field) {
      match field {
        "producer" => if row.producer is some(number) {
          <WellChip id={well.producer(number)}/>
        } else {
          "Field"
        }
        "oil" => "{as_thousands(row.oil)}"
        "water" => "{as_thousands(row.water)}"
        else => "{as_thousands(row.outside)}"
      }
    }
  </data_table.Table>
}
