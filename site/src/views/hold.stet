// The form that holds a well at one rate from the playhead on.
import ../rules/months { Month, horizon }
import ../rules/schedule { max_rate }
import ../rules/well { WellId }
import ../state/editor
import ../state/playback
import ./number_field

pub view Hold(id: WellId) {
  var typed: Int? = none

  fn hold() {
    from = Month.of(playback.time) else return
    rate = number_field.accept(@typed, "The rate to hold", 0, max_rate) else return
    editor.change(it => it.hold(id, from, rate))
  }

  <form class="hold" novalidate on.submit={hold()}>
    <input aria-label="Rate to hold" inputmode="numeric" placeholder="m³/day" value={edit @typed}/>
    <button class="small" disabled={playback.time == horizon}>
      "Hold from {months.label(playback.time)}"
    </button>
  </form>
}
