// Exact figures for the selected well, or for the rock and the limit if no well is selected.
import icons { Icon }
import ../rules/field { Site }
import ../rules/months
import ../rules/plan
import ../rules/well { Role, Well }
import ../state/editor
import ../state/results
import ./number_field { NumberField, OptionalNumberField }
import ./schedule_form { Keyframes, Shutdowns }

pub view Inspector() {
  <aside class="inspector" aria-label="Inspector" tabindex="-1">
    if editor.selected is some(well) { <WellForm well={well} key={well.id}/> } else { <FieldForm/> }
  </aside>
}

view WellForm(well: Well) {
  fn move_to(site: Site) { editor.change(it => it.move(well.id, site)) }

  <div class="title" data-well={well.id.name()}>
    <h2>"{well.id.role.title} {well.id.name()}"</h2>
    <button
      class="ghost icon small"
      aria-label="Remove well"
      data-tip="Remove well"
      on.click={editor.delete(well.id, :site)}
    >
      <Icon name={icons.trash_2}/>
    </button>
    <button
      class="ghost icon small"
      aria-label="Deselect"
      data-tip="Deselect"
      on.click={editor.select(none)}
    >
      <Icon name={icons.x}/>
    </button>
  </div>
  <div class="pair">
    <NumberField
      label="East (m)"
      number={well.site.x}
      least={field.setback}
      most={field.width - field.setback}
      on.pick={move_to(Site { ..well.site, x: value })}
    />
    <NumberField
      label="South (m)"
      number={well.site.y}
      least={field.setback}
      most={field.height - field.setback}
      on.pick={move_to(Site { ..well.site, y: value })}
    />
  </div>
  if results.latest.closing(well.id) is some(time) {
    <p class="note">"The water-cut limit closes it for good at {months.label(time)}."</p>
  }
  <Keyframes well={well}/>
  <Shutdowns well={well}/>
}

view FieldForm() {
  <h2>"Whose water gets where?"</h2>
  <ul class="tips">
    <li><b>"Play"</b>", or scrub through the years."</li>
    <li><b>"Drag a well"</b>" to move it."</li>
    <li><b>"Click a well"</b>" to keyframe its rate or shut it down."</li>
  </ul>
  <h2>"Rock"</h2>
  <div class="pair">
    <NumberField
      label="Thickness (m)"
      number={editor.current.rock.thickness}
      least={field.min_thickness}
      most={field.max_thickness}
      on.pick={editor.change(it => it.rock.thickness = value)}
    />
    <NumberField
      label="Porosity (%)"
      number={editor.current.rock.porosity}
      least={field.min_porosity}
      most={field.max_porosity}
      on.pick={editor.change(it => it.rock.porosity = value)}
    />
    <NumberField
      label="Water at start (%)"
      number={editor.current.rock.water_at_start}
      least={0}
      most={field.max_unmoving}
      on.pick={editor.change(it => it.rock.water_at_start = value)}
    />
    <NumberField
      label="Oil left behind (%)"
      number={editor.current.rock.oil_left_behind}
      least={0}
      most={field.max_unmoving}
      on.pick={editor.change(it => it.rock.oil_left_behind = value)}
    />
  </div>
  <h2>"Closing drowned producers"</h2>
  <div class="pair">
    <OptionalNumberField
      label="Water-cut limit (%)"
      number={editor.current.cut_limit}
      least={plan.min_cut_limit}
      most={plan.max_cut_limit}
      on.pick={editor.change(it => it.cut_limit = value)}
    />
  </div>
  <h2>"Field rates at the playhead"</h2>
  <dl class="pair totals">
    <div><dt>"Injected"</dt><dd><b>{total_rate(:injector).with_commas()}</b>" m³/day"</dd></div>
    <div><dt>"Produced"</dt><dd><b>{total_rate(:producer).with_commas()}</b>" m³/day"</dd></div>
  </dl>
}

fn total_rate(role: Role) -> Int {
  editor.current.with_role(role).sum(it => results.rate_now(it))
}
