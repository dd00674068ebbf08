// One well's row of the timeline.
import icons { Icon }
import ../drawing/tracks { percent }
import ../rules/months { Time, horizon }
import ../rules/well { Well, WellId }
import ../state/editor
import ../state/gestures
import ../state/identity
import ../state/playback
import ../state/results
import ./handles { KeyframeHandle, ShutdownClip }

pub view Track(well: Well, ceiling: Int) {
  <div class="track" class.selected={editor.selection == well.id} data-well={well.id.name()}>
    <Head well={well}/>
    <div class="lane" on.pointermove={gestures.follow(event)}>
      <Backdrop id={well.id}/>
      <Graph well={well} ceiling={ceiling}/>
      if results.latest.closing(well.id) is some(time) { <Closing time={time}/> }
      <Arrivals producer={well.id}/>
      for index, clip in well.schedule.shutdowns key index {
        <ShutdownClip id={well.id} index={index} clip={clip}/>
      }
      for index, keyframe in well.schedule.keyframes key identity.key_of(well.id, index) {
        <KeyframeHandle id={well.id} index={index} keyframe={keyframe} ceiling={ceiling}/>
      }
    </div>
  </div>
}

// The empty part of a lane scrubs, and a double click on it adds a keyframe. Selecting waits for
// the click, since only then has a finger taken the focus from a field, and so kept its entry.
view Backdrop(id: WellId) {
  var is_scrubbing = false

  <div
    class="backdrop"
    role="presentation"
    on.pointerdown={
      if event.button != 0 { return }
      @is_scrubbing = true

      // A finger may only be starting to scroll the page.
      if not event.touch { playback.seek(time_under(event)) }
    }
    on.pointermove={if @is_scrubbing { playback.seek(time_under(event)) }}
    on.pointerup={
      if not @is_scrubbing { return }
      @is_scrubbing = false
      playback.seek(time_under(event))
    }
    on.click={editor.select(id)}
    on.pointercancel={@is_scrubbing = false}
    on.dblclick={editor.reschedule(id, it => it.split_at(min(time_under(event), horizon - 1)))}
  ></div>
}

fn time_under(event: PointerEvent) -> Time {
  (event.x / event.width * F64(horizon)).round().to_int_clamped(0, horizon)
}

view Head(well: Well) {
  <button
    class="plain head"
    aria-label="{well.id.name()} track"
    aria-pressed={editor.selection == well.id}
    on.click={editor.select(well.id)}
  >
    <b>{well.id.name()}</b>
    if results.stoppage_now(well) is some(stoppage) {
      <em class="rate">{stoppage.name}</em>
    } else {
      <span class="rate">{results.rate_now(well).with_commas()}</span>
    }
  </button>
}

view Graph(well: Well, ceiling: Int) {
  <svg
    class="graph"
    viewBox="0 0 {horizon} {ceiling}"
    preserveAspectRatio="none"
    aria-hidden="true"
  >
    <path class="flow-area" d={tracks.area(month => results.latest.rate_at(well, month))}/>
    if well.id.role == :producer { <WaterBands producer={well.id}/> }
    <path class="curve" d={tracks.steps(month => well.schedule.keyed_rate_in(month))}/>
  </svg>
}

view WaterBands(producer: WellId) {
  for band in tracks.water_bands(results.latest, producer) {
    <path class="band" data-well={band.source.name()} d={band.path}/>
  }
}

// It isn't part of the schedule, so it can't be grabbed, and the pointer goes through to the lane.
view Closing(time: Time) {
  <div class="closing" class.late={time > horizon / 2} style.left="{percent(time)}%">
    <span><Icon name={icons.lock}/>"Closed at {months.label(time)}"</span>
  </div>
}

// A drop marks the first water from each injector.
view Arrivals(producer: WellId) {
  for arrival in results.first_arrivals key (arrival.source, arrival.producer) {
    if arrival.producer != producer { continue }
    news =
      "Water from {arrival.source.name()} reaches {producer.name()} at {months.label(arrival.time)}"
    <button
      class="plain drop"
      data-well={arrival.source.name()}
      data-tip={news}
      aria-label={news}
      style.left="{percent(arrival.time)}%"
      on.click={playback.seek(arrival.time)}
    >
      <Icon name={icons.droplet}/>
    </button>
  }
}
