// A plan as a file, to keep or to send to a colleague.
import browser
import json { Json }
import widgets/toasts
import ../rules/plan { Plan }
import ./editor

// A Plan's fields all have defaults, so without this wrapper any JSON would read as an empty field.
data PlanFile { water_flood_plan: Plan }
PlanFile is Json

pub fn download() {
  text = json.encode(PlanFile { water_flood_plan: editor.kept })
  Files.download(File([text], "water-flood.json"))
}

pub action open(file: File) {
  queue if running

  if await Files.read_text(file) is some(text) and json.try_decode<PlanFile>(text) is some(found) {
    editor.replace_with(found.water_flood_plan)
  } else {
    toasts.show("That file isn't a water flood plan.", kind: :error)
  }
}
