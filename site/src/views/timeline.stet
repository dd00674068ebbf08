// The ruler, the playhead, and a track for each well.
import ../drawing/tracks { percent }
import ../rules/months { horizon, years }
import ../rules/well { Role }
import ../state/editor
import ../state/playback
import ../state/results
import ./track { Track }

pub view Timeline() {
  // If the scale shrank during a drag, the keyframe would slip from under the pointer.
  live ceiling = max(tracks.ceiling(editor.current), tracks.ceiling(editor.kept))

  <section class="timeline" aria-label="Timeline">
    <div class="sheet">
      <Ruler ceiling={@ceiling}/>
      for role in Role.all {
        for it in editor.current.with_role(role) { <Track well={it} ceiling={@ceiling}/> }
      }
      if editor.current.wells.is_empty() {
        <p class="no-tracks">
          "Each well that you add gets a track here, for its rates and shutdowns."
        </p>
      }
      <div class="over-lanes">
        <div class="playhead" style.left="{percent(playback.time)}%"></div>
      </div>
    </div>
  </section>
}

view Ruler(ceiling: Int) {
  <div class="ruler">
    <span class="units">"0–{ceiling.with_commas()} m³/day"</span>
    <div class="ticks">
      for year in 0..years { <span aria-hidden="true">"{year}y"</span> }
      if results.first_affected is some(month) {
        <div class="unchanged" style.width="{percent(month)}%"></div>
      }
      <input
        type="range"
        aria-label="Playhead"
        aria-valuetext={months.label(playback.time)}
        min="0"
        max={horizon}
        value={playback.time}
        on.input={playback.seek(value)}
      />
      <div class="thumb" style.left="{percent(playback.time)}%"></div>
    </div>
  </div>
}
