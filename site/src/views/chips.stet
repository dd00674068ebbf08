// Small pieces that the reports share.
import ../rules/months { Time }
import ../rules/well { WellId }
import ../state/playback

pub view WellChip(id: WellId) {
  <span class="well-chip" data-well={id.name()}>{id.name()}</span>
}

pub view TimeLink(time: Time) {
  <button class="link" data-tip="Move the playhead here" on.click={playback.seek(time)}>
    {months.label(time)}
  </button>
}

// A row in a list of what happens when, which says if the playhead hasn't got there yet.
pub view EventRow(time: Time, children: view()) {
  is_ahead = time > playback.time

  <li class.ahead={is_ahead}>
    <TimeLink time={time}/>" "
    children()
    if is_ahead { <small>" still to come"</small> }
  </li>
}
