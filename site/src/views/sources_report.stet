// Whose water each producer has had, and where each injector's has gone.
import fields
import extra/data_table { column }
import ../drawing/formats { as_percent }
import ../rules/months
import ../rules/plume
import ../rules/well { WellId }
import ../state/playback
import ../state/results
import ./chips { WellChip }

pub view SourcesReport() {
  <h2>"Water produced by {months.label(playback.time)}"</h2>
  <Producers/>
  <h2>"Where each injector's markers are"</h2>
  <Injectors/>
  <p class="note">
    "One marker is {plume.marker_volume(results.latest.plan.rock).with_commas()} m³ of water."
  </p>
}

data ProducerRow { number: Int, markers: Int }
ProducerRow is fields.Fields

view Producers() {
  live rows = results.latest.plan.with_role(:producer).map(it => {
    shares = results.latest.shares(it.id, 0, playback.time)
    ProducerRow { number: it.id.number, markers: shares.sum(share => share.markers) }
  })

  live columns = [
    column("number", "Well", sortable: false),
    column("markers", "Markers"),
    column("from", "From", cell_class: "wrap", has_data: false),
  ]
  live table = data_table.table(@rows, row => "{row.number}", @columns)

  <data_table.Table
    table={@table}
    label="Water produced"
    class="produced-water"
    cards={false}
    empty="There are no producers yet."
  >
    view cell(row, field) {
      match field {
        "number" => <WellChip id={well.producer(row.number)}/>
        "markers" => "{row.markers.with_commas()}"
        else => <Shares producer={well.producer(row.number)}/>
      }
    }
  </data_table.Table>
}

view Shares(producer: WellId) {
  shares = results.latest.shares(producer, 0, playback.time)
  total = F64(shares.sum(it => it.markers))

  if shares.is_empty() {
    is_wet = results.now.gauge_of(producer).is_wet()
    <span class="muted">
      if is_wet { "water, but no marker yet" } else { "no water so far" }
    </span>
  }
  <div class="share-bar" aria-hidden="true">
    for share in shares {
      <i data-well={share.source.name()} style.flex-grow={share.markers}></i>
    }
  </div>
  for share in shares {
    <span class="share" data-well={share.source.name()}>
      "{share.source.name()} {as_percent(F64(share.markers) / total)}"
    </span>" "
  }
}

data InjectorRow { number: Int, underground: Int, produced: Int, beyond: Int }
InjectorRow is fields.Fields

view Injectors() {
  live rows = results.latest.plan.with_role(:injector).map(it => {
    water = results.now.plume_of(it.id)
    underground = water.latest.underground.size
    InjectorRow {
      number: it.id.number,
      underground,
      produced: water.produced,
      beyond: water.beyond,
    }
  })

  live columns = [
    column("number", "Well", sortable: false),
    column("underground", "Underground", sortable: false),
    column("produced", "Produced", sortable: false),
    column("beyond", "Beyond", sortable: false),
  ]
  live table = data_table.table(@rows, row => "{row.number}", @columns)

  <data_table.Table
    table={@table}
    label="Markers by injector"
    class="injected-water"
    cards={false}
    empty="There are no injectors yet."
  >
    view cell(row, field) {
      match field {
        "number" => <WellChip id={well.injector(row.number)}/>
        "underground" => "{row.underground.with_commas()}"
        "produced" => "{row.produced.with_commas()}"
        else => "{row.beyond.with_commas()}"
      }
    }
  </data_table.Table>
}
