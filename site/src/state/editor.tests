import test_tabs { BrowserTab, css, open_tab, wait }
import ../driver { enter, open_file, open_pair, open_saved }

with test_tabs

test "another tab's edit shows here, and can't be erased by Undo" {
  tab = open_pair()
  other = open_tab("/")
  other.press_in("Injector I1", "delete")
  wait(100ms)
  expect tab.texts(css(".pin")) == ["P1"] and tab.is_disabled("Undo")
}

test "editing goes on when the browser won't save" {
  tab = open_pair()
  tab.set_storage_full(true)
  tab.press_in("Injector I1", "delete")
  wait(100ms)
  expect tab.texts(css(".pin")) == ["P1"]
}

// A tab that the browser has frozen doesn't hear that another has moved P1 to 1,500 m east.
fn miss_a_save(tab: BrowserTab) {
  text = tab.stored(:local, "plan") else panic("nothing is saved")
  tab.store(:local, "plan", text.replace("1300", "1500"), is_heard: false)
}

fn east_of(tab: BrowserTab, well: Str) -> Text {
  tab.click(well)
  tab.value("East (m)")
}

test "a tab that missed another's edit doesn't save over it" {
  tab = open_pair()
  miss_a_save(tab)
  tab.press_in("Injector I1", "left")
  tab.reload()
  expect east_of(tab, "Producer P1") == "1500"
}

test "no way of changing the plan saves over an edit that the tab hasn't seen" {
  set_time_limit(3m)
  tab = open_pair()
  for _ in 0..2 { tab.press_in("Injector I1", "left") }
  tab.click("Undo")
  miss_a_save(tab)
  theirs = tab.stored(:local, "plan")
  (target, key) = each(
    ("Injector I1", "left"),
    ("Producer P1", "delete"),
    ("Add producer", "enter"),
    ("Undo", "enter"),
    ("Redo", "enter"),
  )
  tab.press_in(target, key)
  expect tab.stored(:local, "plan") == theirs
  expect tab.is_visible("Another tab had changed the plan, so this is now its version. Try again.")
  expect tab.is_disabled("Undo") and tab.is_disabled("Redo")

  // The tab has now caught up, and can go on from there.
  tab.press_in("Producer P1", "right")
  tab.reload()
  expect east_of(tab, "Producer P1") == "1510"
}

test "edits that couldn't be saved aren't taken for another tab's" {
  tab = open_pair()
  tab.set_storage_full(true)
  for _ in 0..3 { tab.press_in("Producer P1", "right") }
  tab.set_storage_full(false)
  tab.press_in("Producer P1", "right")
  tab.reload()
  expect east_of(tab, "Producer P1") == "1340"
}

test "a tab keeps its plan when the saved one is erased" {
  tab = open_pair()
  tab.store(:local, "plan", none)
  wait(100ms)
  expect tab.texts(css(".pin")) == ["I1", "P1"] and tab.is_enabled("Undo")
}

test "a save that holds no plan, heard or not, costs the tab nothing" {
  set_time_limit(3m)
  tab = open_pair()
  tab.store(:local, "plan", each(none, some(`{"wells":7}`)), is_heard: each(true, false))
  wait(100ms)
  tab.press_in("Producer P1", "right")
  tab.reload()
  expect east_of(tab, "Producer P1") == "1310"
}

test "the page says so just when it opens with a saved plan that it can't read" {
  (text, is_unreadable) =
    each(("oil", true), (`{"rock":{"thickness":0}}`, true), (`{"rock":{"thickness":5}}`, false))
  tab = open_saved(text)
  expect tab.is_visible("The saved plan couldn't be read, so this is an example.") == is_unreadable
}

test "looking at an example in a second tab doesn't take the first tab's plan" {
  tab = open_pair()
  tab.press_in("Producer P1", "right")
  other = open_tab("/")
  other.click("Examples")
  other.click("Five-spot")
  other.close()
  wait(100ms)
  expect east_of(tab, "Producer P1") == "1310"
}

test "a plan of one's own is only replaced once that's been agreed to" {
  set_time_limit(3m)
  tab = open_pair()
  tab.press_in("Producer P1", "right")
  own = tab.stored(:local, "plan")
  if each(true, false) {
    tab.click("Examples")
    tab.click("Empty field")
  } else {
    open_file(tab, `{"water_flood_plan":{"wells":[]}}`)
  }

  expect tab.stored(:local, "plan") == own
  is_agreed = each(true, false)
  tab.click(if is_agreed { "Replace" } else { "Cancel" })
  expect tab.count(css(".pin")) == if is_agreed { 0 } else { 2 }
  if is_agreed { tab.click("Undo") }
  expect tab.stored(:local, "plan") == own
}

test "Undo goes back to a replaced plan through over a thousand edits, and Redo comes forward" {
  set_time_limit(5m)
  tab = open_pair()
  tab.press_in("Producer P1", "right")
  tab.click("Examples")
  tab.click("Empty field")
  tab.click("Replace")
  tab.press_in("Add injector", "enter")

  // This is one more step, and leaves the others no flood to work out.
  enter(tab, "Keyframe 1 rate", "0")
  tab.focus(css(".keyframe"))
  for _ in 0..505 {
    for key in ["right", "left"] { tab.press(key) }
  }

  for _ in 0..1013 { tab.press("ctrl+z") }
  expect tab.texts(css(".pin")) == ["I1", "P1"] and east_of(tab, "Producer P1") == "1310"
  tab.click("Undo")
  expect tab.value("East (m)") == "1300"

  for _ in 0..1013 { tab.press("ctrl+shift+z") }
  expect tab.is_visible("I1 keyframe: 0 at 0y 1m")
  tab.click("Redo")
  expect tab.is_visible("I1 keyframe: 0 at 0y 0m") and tab.is_disabled("Redo")
}

test "the question before a plan is replaced gives every way of losing the chance to undo" {
  tab = open_pair()
  tab.press_in("Producer P1", "right")
  tab.click("Examples")
  tab.click("Empty field")
  expect tab.has_text(
    css("dialog"),
    "Undo can bring it back until this tab is closed or reloaded, or the plan is edited in another tab.",
  )
}
