// A well's keyframes and shutdowns, as fields to type in.
import icons { Icon }
import widgets/toasts
import ../rules/months { Time, horizon }
import ../rules/schedule { Approach, Keyframe, Shutdown }
import ../rules/well { Well }
import ../state/editor
import ../state/identity
import ../state/playback
import ./hold { Hold }
import ./number_field { NumberInput }

pub view Keyframes(well: Well) {
  <h2>"Rate keyframes"</h2>
  if well.schedule.keyframes.is_empty() {
    <p class="note">"The well is idle until it has one."</p>
  } else {
    <div class="entry headings" aria-hidden="true">
      <span>"When"</span><span>"m³/day"</span><span>"Reached by"</span>
    </div>
  }
  for index, keyframe in well.schedule.keyframes key identity.key_of(well.id, index) {
    <KeyframeEntry well={well} index={index} keyframe={keyframe}/>
  }
  <button
    class="small add"
    aria-label="Add keyframe"
    disabled={well.schedule.has_keyframe(playback.month)}
    on.click={editor.reschedule(well.id, it => it.split_at(playback.month))}
  >
    <Icon name={icons.plus}/>"Add keyframe at {months.label(playback.month)}"
  </button>
  <Hold id={well.id}/>
}

view KeyframeEntry(well: Well, index: Size, keyframe: Keyframe) {
  fn move_to(time: Time) {
    month = min(time, horizon - 1)
    if month != keyframe.month and well.schedule.has_keyframe(month) {
      toasts.show("{well.id.name()} already has a keyframe at {months.label(month)}.")
    } else {
      identity.move_keyframe(well.id, index, month)
    }
  }

  <div class="entry">
    <TimeField label="Keyframe {index + 1} time" time={keyframe.month} on.pick={move_to(value)}/>
    <NumberInput
      label="Keyframe {index + 1} rate"
      number={keyframe.rate}
      least={0}
      most={schedule.max_rate}
      on.pick={editor.reschedule(well.id, it => it.set_rate(index, value))}
    />
    if index == 0 {
      <span class="note">"start"</span>
    } else {
      <select
        aria-label="Keyframe {index + 1} approach"
        value={keyframe.approach}
        on.change={editor.reschedule(well.id, it => it.set_approach(index, value))}
      >
        for approach in Approach.all { <option value={approach.name}>{approach.name}</option> }
      </select>
    }
    <RemoveButton
      label="Remove keyframe {index + 1}"
      on.remove={editor.delete(well.id, :keyframe(index))}
    />
  </div>
}

pub view Shutdowns(well: Well) {
  fn shut_for_a_year() {
    clip = Shutdown { from: playback.month, to: min(playback.month + 12, horizon) }
    editor.reschedule(well.id, it => it.add_shutdown(clip))
  }

  <h2>"Shutdowns"</h2>
  for index, clip in well.schedule.shutdowns key index {
    <ShutdownEntry well={well} index={index} clip={clip}/>
  }
  <button
    class="small add"
    aria-label="Add shutdown"
    disabled={well.schedule.is_shut(playback.month)}
    on.click={shut_for_a_year()}
  >
    <Icon name={icons.plus}/>"Add shutdown at {months.label(playback.month)}"
  </button>
}

view ShutdownEntry(well: Well, index: Size, clip: Shutdown) {
  fn set_span(from: Time, to: Time) {
    if from >= to { return toasts.show("A shutdown has to end after it starts.") }
    editor.reschedule(well.id, it => it.set_shutdown(index, Shutdown { from, to }))
  }

  // People type the start first, so a start that passes the end takes the end along.
  fn start_at(from: Time) {
    set_span(from, if from < clip.to { clip.to } else { min(from + clip.to - clip.from, horizon) })
  }

  <div class="entry span">
    <TimeField label="Shutdown {index + 1} start" time={clip.from} on.pick={start_at(value)}/>
    <span class="note">"to"</span>
    <TimeField
      label="Shutdown {index + 1} end"
      time={clip.to}
      on.pick={set_span(clip.from, value)}
    />
    <RemoveButton
      label="Remove shutdown {index + 1}"
      on.remove={editor.delete(well.id, :shutdown(index, :whole))}
    />
  </div>
}

view TimeField(label: Str, time: Time, on.pick: Time) {
  fn enter(text: Str) {
    typed = months.parse(text)
      else return toasts.show("Enter a time from 0 to {months.years} years, such as 6y 3m.")
    on.pick(typed)
  }

  <input aria-label={label} value={months.label(time)} on.change={enter(value)}/>
}

view RemoveButton(label: Str, on.remove) {
  // The next row moves up under the pointer, and a double click mustn't remove that too.
  <button
    class="ghost icon small"
    aria-label={label}
    on.click={if event.click_count < 2 { on.remove() }}
  >
    <Icon name={icons.x}/>
  </button>
}
