// Small pieces that the reports share.
import ../rules/months { Time }
import ../rules/well { WellId }
import ../state/playback

pub view WellChip(id: WellId) {
  <span class="well-chip" data-well={id.name()}>{id.name()}</span>
}

pub view TimeLink(time: Time) {
  <button class="link" data-tip="Move the playhead here" on.click={playback.seek(time)}>
    {months.label(time)}
  </button>
}
