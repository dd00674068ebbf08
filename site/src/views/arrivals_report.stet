// When water first reaches each producer.
import fields
import extra/data_table { column }
import ../drawing/formats { as_percent }
import ../rules/months { Time }
import ../rules/well { WellId }
import ../state/playback
import ../state/results
import ./chips { EventRow, TimeLink, WellChip }

data Row { producer: Int, first_water: Time?, water_cut: F64? }
Row is fields.Fields

fn row_for(id: WellId) -> Row {
  first_water = results.latest.first_water(id)?.time
  Row { producer: id.number, first_water, water_cut: results.latest.water_cut(id, playback.time) }
}

pub view ArrivalsReport() {
  live rows = results.latest.plan.with_role(:producer).map(it => row_for(it.id))
  live columns = [
    column("producer", "Well", sortable: false),
    column("first_water", "First water"),
    column("from", "From", cell_class: "wrap", has_data: false),
    column("water_cut", "Water cut"),
  ]
  live table = data_table.table(@rows, row => "{row.producer}", @columns)

  <data_table.Table
    table={@table}
    label="First water"
    class="first-water"
    cards={false}
    empty="There are no producers yet."
  >
    view cell(row, field) {
      id = well.producer(row.producer)
      match field {
        "producer" => <WellChip id={id}/>
        "first_water" => if row.first_water is some(time) {
          <TimeLink time={time}/>
        } else {
          "stays dry"
        }
        "from" => for source in results.latest.first_water(id)?.sources else [] key source {
          <WellChip id={source}/>
        }
        else => if row.water_cut is some(cut) { {as_percent(cut)} } else { "no flow" }
      }
    }
  </data_table.Table>
  <p class="note">
    "Water cut is water's share of what was pumped in the year before the playhead."
  </p>
  if not results.first_arrivals.is_empty() {
    <h2>"Every injector's first arrival"</h2>
    <ol class="events">
      for arrival in results.first_arrivals key (arrival.source, arrival.producer) {
        <EventRow time={arrival.time}>
          <WellChip id={arrival.source}/>" reaches "<WellChip id={arrival.producer}/>
        </EventRow>
      }
    </ol>
  }
  if not @rows.is_empty() {
    <p class="note">
      "An arrival can be a month or two late. A trickle, under a tenth of what a producer pumps, "
      "may be found much later, or missed."
    </p>
  }
}
