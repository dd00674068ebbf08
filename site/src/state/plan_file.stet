// A plan as a file, to keep or to send to a colleague.
import browser
import json { Json }
import widgets/toasts
import ../rules/examples { Example }
import ../rules/plan { Plan }
import ../rules/schedule { Shutdown }
import ./editor

// A Plan's fields all have defaults, so without this wrapper any JSON would read as an empty field.
data PlanFile { water_flood_plan: Plan }
PlanFile is Json

pub fn download() {
  text = json.encode(PlanFile { water_flood_plan: editor.kept })
  Files.download(File([text], "water-flood.json"))
}

pub action open(file: File) {
  queue if running

  text = await Files.read_text(file) else ""
  if stray_name(text) is some(name) {
    refuse("That file wasn't opened, since it has the name \"{name}\" where a plan doesn't.")
  } else if json.try_decode<PlanFile>(text) is some(found) {
    editor.replace_with(found.water_flood_plan)
  } else {
    refuse("That file isn't a water flood plan.")
  }
}

fn refuse(reason: Str) { toasts.show(reason, kind: :error) }

// The first name that a plan doesn't have in that place, which reading the file would skip.
// `json.decode_strict` won't do, since it also refuses values such as 12.0.
fn stray_name(text: Str) -> Text? {
  lenient = json.Options { allow_duplicates: true, keep_deeper_raw: true }
  given = json.parse_with(text, lenient) catch _ { return none }
  known = json.parse(json.encode(with_every_name())) catch _ { panic("it's our own JSON") }
  stray_name_in(given.root(), known.root())
}

fn stray_name_in(given: json.Node, known: json.Node) -> Text? {
  match given.value() {
    :object(members) => for it in members {
      expected = known.get(it.name) else return it.name
      if stray_name_in(it.value, expected) is some(name) { return name }
    }
    :list(items) => for it in items {
      if stray_name_in(it, known.item(0)) is some(name) { return name }
    }
    else => {}
  }

  none
}

// It has something in each list, and leaves out nothing that's optional.
fn with_every_name() -> PlanFile {
  var full = Example.pair.plan()
  full.cut_limit = plan.max_cut_limit
  full.reschedule(full.wells[0].id, it => it.add_shutdown(Shutdown { from: 0, to: 1 }))
  PlanFile { water_flood_plan: full }
}

test "no file that the page writes has a stray name" (written: PlanFile) {
  expect stray_name(json.encode(written)) is none
}
