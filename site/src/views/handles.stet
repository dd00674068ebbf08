// The parts of a track that can be dragged, nudged by the arrow keys, or deleted.
import ../drawing/tracks { percent }
import ../rules/months
import ../rules/schedule { Grip, Keyframe, Shutdown }
import ../rules/well { WellId }
import ../state/editor
import ../state/gestures

pub view KeyframeHandle(id: WellId, index: Size, keyframe: Keyframe, ceiling: Int) {
  <button
    class="plain keyframe {keyframe.approach.name}"
    class.late={keyframe.month > months.horizon / 2}
    aria-label="{id.name()} keyframe: {keyframe.rate} at {months.label(keyframe.month)}"
    style.left="{percent(keyframe.month)}%"
    style.bottom="{F64(keyframe.rate) * 100.0 / F64(ceiling)}%"
    on.pointerdown={gestures.grab(event, id, :keyframe(index))}
    on.pointermove={}
    on.click={editor.select(id)}
    on.keydown={gestures.press(event, id, :keyframe(index))}
  >
    <span>"{keyframe.rate.with_commas()} at {months.label(keyframe.month)}"</span>
  </button>
}

pub view ShutdownClip(id: WellId, index: Size, clip: Shutdown) {
  <button
    class="plain clip"
    aria-label="{id.name()} shutdown: {months.label(clip.from)} to {months.label(clip.to)}"
    style.left="{percent(clip.from)}%"
    style.width="{percent(clip.to - clip.from)}%"
    on.pointerdown={if event.target_is_self { gestures.grab(event, id, :shutdown(index, :whole)) }}
    on.pointermove={}
    on.click={editor.select(id)}
    on.keydown={gestures.press(event, id, :shutdown(index, :whole))}
  >
    <span>"{months.label(clip.from)} – {months.label(clip.to)}"</span>
    for grip in [Grip.start, Grip.end] {
      <i
        class="grip-{grip.name}"
        on.pointerdown={gestures.grab(event, id, :shutdown(index, grip))}
      ></i>
    }
  </button>
}
