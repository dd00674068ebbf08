// The field from above, with its wells.
import ../rules/field { Point, Site, height, width }
import ../rules/well { Well }
import ../state/editor
import ../state/gestures
import ../state/placing
import ../state/playback
import ../state/results
import ./layers
import ./report

pub view PlanView() {
  <section class="stage" aria-label="Plan of the field">
    <div
      class="ground"
      role="presentation"
      class.placing={placing.role is not none}
      on.click={if event.target_is_self { click_ground(event) }}
      on.pointermove={gestures.follow(event)}
    >
      <svg class="water" viewBox="0 0 {width} {height}" role="img" aria-label="The injected water">
        <layers.Grid/>
        match report.topic {
          :arrivals => { <layers.Pools/> <layers.Markers/> }
          :sources => { <layers.Pools/> <layers.Routes/> }
          :sweep => { <layers.SweptBands/> <layers.NeverSwept/> }
          :oil => <layers.Pools/>
        }
      </svg>
      if report.topic == :sweep { <PatchNumbers/> }
      <span class="scale">"400 m"</span>
      if editor.current.wells.is_empty() and report.topic != :sweep {
        <p class="hint">"Add an injector and a producer to begin."</p>
      }
      for it in editor.current.wells { <WellPin well={it}/> }
    </div>
  </section>
}

fn click_ground(event: PointerEvent) {
  role = placing.role else return editor.select(none)
  point = Point { x: event.x / event.width * F64(width), y: event.y / event.height * F64(height) }
  placing.place(role, Site.nearest(point))
}

fn percent_across(point: Point) -> F64 { point.x * 100.0 / F64(width) }
fn percent_down(point: Point) -> F64 { point.y * 100.0 / F64(height) }

view PatchNumbers() {
  for index, patch in results.never_swept.patches key index {
    <span
      class="patch-number"
      style.left="{percent_across(patch.heart)}%"
      style.top="{percent_down(patch.heart)}%"
    >
      {index + 1}
    </span>
  }
}

view WellPin(well: Well) {
  <button
    class="plain pin"
    class.idle={results.rate_now(well) == 0}
    data-well={well.id.name()}
    aria-label="{well.id.role.title} {well.id.name()}"
    style.left="{percent_across(well.site.point())}%"
    style.top="{percent_down(well.site.point())}%"
    aria-pressed={editor.selection == well.id}
    on.click={editor.select(well.id)}
    on.pointerdown={gestures.grab(event, well.id, :site)}
    on.pointermove={}
    on.keydown={gestures.press(event, well.id, :site)}
  >
    <svg viewBox="-16 -16 32 32" aria-hidden="true">
      <circle class="pad" r="16"/>
      match well.id.role {
        :injector => <path class="core" d="M-9-6H9L0 10Z"/>
        :producer => <CutRing well={well}/>
      }
    </svg>
    <span class="name">
      {well.id.name()}
      if results.stoppage_now(well) is some(stoppage) { <em>" {stoppage.name}"</em> }
    </span>
  </button>
}

// A producer's ring is the color of oil, and fills with each injector's share of what it pumps.
view CutRing(well: Well) {
  parts = results.latest.cut_parts(well.id, playback.time)

  <circle class="core" r="4.5"/>
  <circle class="ring" r="11"/>
  for index, part in parts key part.source {
    <circle
      class="ring cut"
      r="11"
      pathLength="100"
      data-well={part.source.name()}
      stroke-dasharray="{(part.fraction * 100.0).round_to(1)} 100"
      transform="rotate({(parts[..index].sum(it => it.fraction) * 360.0 - 90.0).round()})"
    />
  }
}
