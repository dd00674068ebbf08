import json
import test_tabs { BrowserTab, css, open_tab, wait }
import ../driver { enter, open_file, open_pair, open_plan, open_saved, settle }
import ../rules/plan { Plan }
import ../rules/samples { near_and_far }

with test_tabs

test "a plan outlasts a reload, and goes to another browser as a file" {
  tab = open_pair()
  tab.click("P1 track")
  tab.click("Add shutdown")
  tab.reload()
  tab.click("Download")

  other = open_tab("/", browser: "colleague")
  open_file(other, tab.downloads()[0].text())
  expect other.texts(css(".pin")) == ["I1", "P1 shut"]
}

test "a file that breaks a plan's rules changes nothing" {
  tab = open_pair()
  tab.click("Download")
  good = tab.downloads()[0].text()
  open_file(
    tab,
    each(
      "oil",
      `{}`,
      good.replace("1300", "700"),
      good.replace("producer", "injector"),
      good.replace(":300", ":-300"),
      good.replace(`"water_at_start":0`, `"water_at_start":41`),
      good.replace(`"oil_left_behind":0`, `"oil_left_behind":-1`),
      good.replace(`"wells"`, `"cut_limit":49,"wells"`),
      good.replace(`"wells"`, `"cut_limit":100,"wells"`),
      good.replace(`"wells"`, `"cut_limit":80.5,"wells"`),
      good.replace(`"keyframes":[`, `"keyframes":[{"month":9,"rate":1,"approach":"ramp"},`),
    ),
  )
  expect tab.is_visible("That file isn't a water flood plan.")
  expect tab.texts(css(".pin")) == ["I1", "P1"]
}

fn refusal_of(name: Str) -> Text {
  "That file wasn't opened, since it has the name \"{name}\" where a plan doesn't."
}

test "a file with a misspelled name is refused, and leaves the plan and Undo as they were" {
  set_time_limit(3m)
  tab = open_pair()
  enter(tab, "Water-cut limit (%)", "80")
  tab.click("P1 track")
  tab.click("Add shutdown")
  tab.click("Download")
  good = tab.downloads()[0].text()
  own = tab.stored(:local, "plan")
  for (name, misspelled) in [
    ("wells", "Wells"), ("shutdowns", "Shutdowns"), ("cut_limit", "Cut_limit"),
  ] {
    open_file(tab, good.replace(name, misspelled))
    expect tab.is_visible(refusal_of(misspelled)) and not tab.is_visible("Replace")
    expect tab.stored(:local, "plan") == own
  }

  tab.click("Undo")
  expect tab.count(css(".clip")) == 0
  open_file(tab, good)
  tab.click("Replace")
  expect tab.stored(:local, "plan") == own
}

// Every name that a plan has, twice over if it's in a list. No well pumps, so it's quick to open.
const fullest_file = `{"water_flood_plan":{`
  + `"rock":{"thickness":12,"porosity":25,"water_at_start":5,"oil_left_behind":6},"wells":[`
  + `{"id":{"role":"injector","number":1},"site":{"x":700,"y":600},"schedule":{"keyframes":[],`
  + `"shutdowns":[]}},{"id":{"role":"producer","number":2},"site":{"x":900,"y":500},"schedule":{`
  + `"keyframes":[{"month":0,"rate":0,"approach":"ramp"},{"month":9,"rate":0,"approach":"step"}],`
  + `"shutdowns":[{"from":1,"to":2},{"from":5,"to":7}]}}],"cut_limit":80}}`

fn expect_refusal(tab: BrowserTab, text: Str, name: Str) {
  open_file(tab, text)
  expect tab.is_visible(refusal_of(name)) and tab.is_disabled("Undo")
  wait(1m)
  expect not tab.is_visible(refusal_of(name))
}

test "any name that's misspelled, added or out of place is given, at any depth" {
  set_time_limit(3m)
  tab = open_saved(json.encode(Plan()))
  for at, byte in fullest_file.bytes {
    (before, after) = (fullest_file[..at], fullest_file[at..])
    if byte == '{' {
      // A plan has each of these names, but only in one place.
      extra = if after.starts_with(`{"month"`) { "rock" } else { "rate" }
      expect_refusal(tab, "{before}\{\"{extra}\":null,{after[1..]}", extra)
    } else if after.starts_with(`":`) {
      expect_refusal(tab, "{before}s{after}", "{before.cut_last('"').1 else ""}s")
    }
  }

  // It's given even if a value before it is wrong too.
  expect_refusal(tab, fullest_file.replace(":12", ":0").replace("cut_limit", "limit"), "limit")
  open_file(tab, fullest_file)
  tab.click("Download")
  expect tab.downloads()[0].text() == fullest_file
}

test "a file may still leave names out, or write a value as other programs do" {
  tab = open_saved(json.encode(Plan()))
  open_file(tab, `{"water_flood_plan":{"rock":{"thickness":12.0},"wells":null,"cut_limit":null}}`)
  expect tab.value("Thickness (m)") == "12" and tab.value("Porosity (%)") == "20"
  expect new_entries(tab) == ["0", "0", ""]
}

fn new_entries(tab: BrowserTab) -> List<Text> {
  ["Water at start (%)", "Oil left behind (%)", "Water-cut limit (%)"].map(it => tab.value(it))
}

test "the rock and the limit outlast a reload, and go in the file" {
  set_time_limit(3m)
  tab = open_plan(near_and_far())
  enter(tab, "Water-cut limit (%)", "80")
  tab.reload()
  tab.click("Download")
  other = open_tab("/", browser: "colleague")
  open_file(other, tab.downloads()[0].text())
  for it in [tab, other] {
    settle(it)
    expect new_entries(it) == ["20", "25", "80"]
    expect it.texts(css("[data-well=P1] .closing")) == ["Closed at 2y 5m"]
  }
}

test "a plan from before there were such entries has 0, 0 and no limit" {
  earlier = `{"rock":{"thickness":12,"porosity":20},"wells":[]}`
  saved = open_saved(earlier)
  opened = open_tab("/", browser: "colleague")
  open_file(opened, "\{\"water_flood_plan\":{earlier}}")
  for it in [saved, opened] {
    expect it.value("Thickness (m)") == "12" and new_entries(it) == ["0", "0", ""]
  }
}

test "another tab's edit shows here, and can't be erased by Undo" {
  tab = open_pair()
  other = open_tab("/")
  other.press_in("Injector I1", "delete")
  wait(100ms)
  expect tab.texts(css(".pin")) == ["P1"] and tab.is_disabled("Undo")
}

test "editing goes on when the browser won't save" {
  tab = open_pair()
  tab.set_storage_full(true)
  tab.press_in("Injector I1", "delete")
  wait(100ms)
  expect tab.texts(css(".pin")) == ["P1"]
}

// A tab that the browser has frozen doesn't hear that another has moved P1 to 1,500 m east.
fn miss_a_save(tab: BrowserTab) {
  saved = tab.stored(:local, "plan") else panic("nothing is saved")
  tab.store(:local, "plan", saved.replace("1300", "1500"), is_heard: false)
}

fn east_of(tab: BrowserTab, well: Str) -> Text {
  tab.click(well)
  tab.value("East (m)")
}

test "a tab that missed another's edit doesn't save over it" {
  tab = open_pair()
  miss_a_save(tab)
  tab.press_in("Injector I1", "left")
  tab.reload()
  expect east_of(tab, "Producer P1") == "1500"
}

test "no way of changing the plan saves over an edit that the tab hasn't seen" {
  set_time_limit(3m)
  tab = open_pair()
  for _ in 0..2 { tab.press_in("Injector I1", "left") }
  tab.click("Undo")
  miss_a_save(tab)
  theirs = tab.stored(:local, "plan")
  (target, key) = each(
    ("Injector I1", "left"),
    ("Producer P1", "delete"),
    ("Add producer", "enter"),
    ("Undo", "enter"),
    ("Redo", "enter"),
  )
  tab.press_in(target, key)
  expect tab.stored(:local, "plan") == theirs
  expect tab.is_visible("Another tab had changed the plan, so this is now its version. Try again.")
  expect tab.is_disabled("Undo") and tab.is_disabled("Redo")

  // The tab has now caught up, and can go on from there.
  tab.press_in("Producer P1", "right")
  tab.reload()
  expect east_of(tab, "Producer P1") == "1510"
}

test "edits that couldn't be saved aren't taken for another tab's" {
  tab = open_pair()
  tab.set_storage_full(true)
  for _ in 0..3 { tab.press_in("Producer P1", "right") }
  tab.set_storage_full(false)
  tab.press_in("Producer P1", "right")
  tab.reload()
  expect east_of(tab, "Producer P1") == "1340"
}

test "a tab keeps its plan when the saved one is erased" {
  tab = open_pair()
  tab.store(:local, "plan", none)
  wait(100ms)
  expect tab.texts(css(".pin")) == ["I1", "P1"] and tab.is_enabled("Undo")
}

test "a save that holds no plan, heard or not, costs the tab nothing" {
  set_time_limit(3m)
  tab = open_pair()
  tab.store(:local, "plan", each(none, some(`{"wells":7}`)), is_heard: each(true, false))
  wait(100ms)
  tab.press_in("Producer P1", "right")
  tab.reload()
  expect east_of(tab, "Producer P1") == "1310"
}

test "the page says so just when it opens with a saved plan that it can't read" {
  (text, is_unreadable) =
    each(("oil", true), (`{"rock":{"thickness":0}}`, true), (`{"rock":{"thickness":5}}`, false))
  tab = open_saved(text)
  expect tab.is_visible("The saved plan couldn't be read, so this is an example.") == is_unreadable
}

test "looking at an example in a second tab doesn't take the first tab's plan" {
  tab = open_pair()
  tab.press_in("Producer P1", "right")
  other = open_tab("/")
  other.click("Examples")
  other.click("Five-spot")
  other.close()
  wait(100ms)
  expect east_of(tab, "Producer P1") == "1310"
}

test "a plan of one's own is only replaced once that's been agreed to" {
  set_time_limit(3m)
  tab = open_pair()
  tab.press_in("Producer P1", "right")
  own = tab.stored(:local, "plan")
  if each(true, false) {
    tab.click("Examples")
    tab.click("Empty field")
  } else {
    open_file(tab, `{"water_flood_plan":{"wells":[]}}`)
  }

  expect tab.stored(:local, "plan") == own
  is_agreed = each(true, false)
  tab.click(if is_agreed { "Replace" } else { "Cancel" })
  expect tab.count(css(".pin")) == if is_agreed { 0 } else { 2 }
  if is_agreed { tab.click("Undo") }
  expect tab.stored(:local, "plan") == own
}

test "Undo goes back to a replaced plan through over a thousand edits, and Redo comes forward" {
  set_time_limit(5m)
  tab = open_pair()
  tab.press_in("Producer P1", "right")
  tab.click("Examples")
  tab.click("Empty field")
  tab.click("Replace")
  tab.press_in("Add injector", "enter")

  // This is one more step, and leaves the others no flood to work out.
  enter(tab, "Keyframe 1 rate", "0")
  tab.focus(css(".keyframe"))
  for _ in 0..505 {
    for key in ["right", "left"] { tab.press(key) }
  }

  for _ in 0..1013 { tab.press("ctrl+z") }
  expect tab.texts(css(".pin")) == ["I1", "P1"] and east_of(tab, "Producer P1") == "1310"
  tab.click("Undo")
  expect tab.value("East (m)") == "1300"

  for _ in 0..1013 { tab.press("ctrl+shift+z") }
  expect tab.is_visible("I1 keyframe: 0 at 0y 1m")
  tab.click("Redo")
  expect tab.is_visible("I1 keyframe: 0 at 0y 0m") and tab.is_disabled("Redo")
}

test "the question before a plan is replaced gives every way of losing the chance to undo" {
  tab = open_pair()
  tab.press_in("Producer P1", "right")
  tab.click("Examples")
  tab.click("Empty field")
  expect tab.has_text(
    css("dialog"),
    "Undo can bring it back until this tab is closed or reloaded, or the plan is edited in another tab.",
  )
}
