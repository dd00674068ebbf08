// How much of the field the water has swept, and which patches it never does.
import fields
import extra/data_table { column }
import ../drawing/formats { as_percent }
import ../rules/months
import ../rules/patches { hectares }
import ../rules/sweep { cell_count }
import ../state/playback
import ../state/results

pub view SweepReport() {
  unswept = results.never_swept

  <dl class="areas">
    <Area label="Swept by {months.label(playback.time)}" cells={results.now.swept.swept_cells()}/>
    <Area
      label="Never swept in {months.years} years"
      cells={unswept.patches.sum(it => it.cells) + unswept.scattered_cells}
    />
  </dl>
  <h2>"Patches that are never swept"</h2>
  <Patches/>
  if unswept.scattered_cells > 0 {
    <p class="note">
      "Specks under half a hectare add {hectares(unswept.scattered_cells).to_fixed(1)} ha."
    </p>
  }
}

view Area(label: Str, cells: Int) {
  <div>
    <dt>{label}</dt>
    <dd><b>{as_percent(F64(cells) / F64(cell_count))}</b>" {hectares(cells).to_fixed(1)} ha"</dd>
  </div>
}

data Row { number: Int, place: Text, area: F64 }
Row is fields.Fields

view Patches() {
  live rows = List.filled_by(results.never_swept.patches.size, index => {
    patch = results.never_swept.patches[index]
    place = if patch.is_enclosed { "{patch.whereabouts()}, enclosed" } else { patch.whereabouts() }
    Row { number: index + 1, place, area: hectares(patch.cells) }
  })

  live columns = [
    column("number", "Patch", sortable: false),
    column("place", "Widest in"),
    column("area", "Area"),
  ]
  live table = data_table.table(@rows, row => "{row.number}", @columns)

  <data_table.Table
    table={@table}
    label="Patches"
    class="patches"
    cards={false}
    empty="No patch is left unswept."
  >
    view cell(row, field) {
      match field {
        "number" => <span class="patch-number">{row.number}</span>
        "place" => "{row.place}"
        else => "{row.area.to_fixed(1)} ha"
      }
    }
  </data_table.Table>
  if @table.page_count > 1 { <data_table.Footer table={@table}/> }
}
