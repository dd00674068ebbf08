// Steps that the page tests share.
import json
import test_tabs { BrowserTab, becomes_true, css, open_blank_tab, open_tab, wait }
import ./rules/plan { Plan }

// Waits for the flood to be worked out.
pub fn settle(tab: BrowserTab) {
  expect becomes_true(20s, () => tab.count(css("progress")) == 0)
}

pub fn open_example(title: Str) -> BrowserTab {
  tab = open_tab("/")
  tab.click("Examples")
  tab.click(title)
  settle(tab)
  tab
}

// I1 is at 700 m east and P1 at 1,300 m, both 600 m south and at 300 m³ a day.
pub fn open_pair() -> BrowserTab { open_example("Textbook pair") }

pub fn open_file(tab: BrowserTab, text: Str) {
  tab.add_file("plan.json", "application/json", text.bytes)
  tab.type(css("input[type=file]"), "plan.json")
  wait(100ms)
}

pub fn open_plan(wanted: Plan) -> BrowserTab {
  tab = open_tab("/")
  open_file(tab, "\{\"water_flood_plan\":{json.encode(wanted)}}")
  settle(tab)
  tab
}

// Opens the page in a browser that has this text saved as its plan.
pub fn open_saved(text: Str) -> BrowserTab {
  tab = open_blank_tab()
  tab.store(:local, "plan", text)
  tab.visit("/")
  tab
}

// Moves the playhead, once the flood has been worked out.
pub fn seek(tab: BrowserTab, time: Int) {
  settle(tab)
  tab.type("Playhead", "{time}")
}

// What the page shows at that time, in each element that the selector finds.
pub fn texts_at(tab: BrowserTab, time: Int, selector: Str) -> List<Text> {
  seek(tab, time)
  tab.texts(css(selector))
}

// The markers that are released, underground, produced and beyond the boundary.
pub const ledger = ".ledger b"

pub fn clock(tab: BrowserTab) -> Text { tab.texts(css(".clock")).join("") }

// Each keyframe's rate and time, in order.
pub fn keyframes_of(tab: BrowserTab, name: Str) -> List<Text> {
  handle = "[data-well={name}] .keyframe"
  List.filled_by(tab.count(css(handle)), index => {
    tab.name_of(css("{handle}:nth-child({index + 1} of .keyframe)"))
      .replace("{name} keyframe: ", "")
  })
}

// The subpaths of an SVG path that's made of straight lines, each as its points.
pub fn lines_of(tab: BrowserTab, selector: Str) -> List<List<(F64, F64)>> {
  path = tab.attribute(css(selector), "d") else panic("it has no path data")
  var lines = List<List<(F64, F64)>>()
  for part in path.replace("h0", "").replace("Z", "").split('M') {
    numbers = part.split(' ').list().filter_map(it => it.to_float())
    if numbers.size > 0 {
      lines.push(List.filled_by(numbers.size / 2, i => (numbers[2 * i], numbers[2 * i + 1])))
    }
  }

  lines
}

pub fn enter(tab: BrowserTab, label: Str, text: Str) {
  tab.type(label, text)
  tab.press("enter")
}
