import test_tabs { BrowserTab, css, open_tab }
import ../driver { clock, open_example, point_in, settle }

with test_tabs

// P1 is shut from 6y to 13y, and P2 steps from 140 to 400 at 6y.
fn open_shut_in() -> BrowserTab { open_example("Shut-in producer") }

fn drag_along(tab: BrowserTab, name: Str, from: Int, to: Int) {
  point_in(tab, "[data-well={name}] .lane", F64(from) / 240.0, 0.2)
  tab.pointer_down()
  point_in(tab, "[data-well={name}] .lane", F64(to) / 240.0, 0.2)
  tab.pointer_up()
}

fn markers_at(tab: BrowserTab, time: Int) -> Text? {
  settle(tab)
  tab.type("Playhead", "{time}")
  tab.attribute(css(".markers"), "d")
}

test "a shutdown is moved by its middle, and trimmed by its ends" {
  set_time_limit(3m)
  tab = open_shut_in()
  drag_along(tab, "P1", 100, 112)
  expect tab.is_visible("P1 shutdown: 7y 0m to 14y 0m")
  drag_along(tab, "P1", 84, 30)
  drag_along(tab, "P1", 168, 60)
  expect tab.is_visible("P1 shutdown: 2y 6m to 5y 0m") and clock(tab) == "10y 0m"
  tab.press("delete")
  expect tab.count(css(".clip")) == 0
}

test "a shutdown is nudged sideways, and an up arrow is no step to undo" {
  set_time_limit(3m)
  tab = open_tab("/")
  tab.focus("P2 shutdown: 5y 0m to 7y 0m")
  for key in ["right", "up"] { tab.press(key) }
  expect tab.is_visible("P2 shutdown: 5y 1m to 7y 1m")
  tab.click("Undo")
  expect tab.is_visible("P2 shutdown: 5y 0m to 7y 0m") and tab.is_disabled("Undo")
}

test "a keyframe that's dragged sideways keeps its rate, and one that's dragged down its time" {
  set_time_limit(3m)
  tab = open_shut_in()
  lane = tab.bounding_box(css("[data-well=P2] .lane"))
  tab.point_at(css(".keyframe.step"), 10.0, 10.0)
  tab.pointer_down()
  tab.point_at(css(".keyframe.step"), 14.0 + lane.width / 10.0, 13.0)
  tab.pointer_up()
  expect tab.is_visible("P2 keyframe: 400 at 8y 0m")

  tab.point_at(css(".keyframe.step"), 10.0, 10.0)
  tab.pointer_down()
  tab.point_at(css(".keyframe.step"), 13.0, 14.0 + lane.height / 2.0)
  tab.pointer_up()
  expect tab.is_visible("P2 keyframe: 200 at 8y 0m")
}

// The pointer goes down on a handle, and only moves once the handle has gone.
fn drag_after_key(tab: BrowserTab, selector: Str, key: Str) {
  tab.point_at(css(selector), 10.0, 10.0)
  tab.pointer_down()
  tab.press(key)
  point_in(tab, "[data-well=P2] .lane", 0.8, 0.5)
  point_in(tab, "[data-well=P2] .lane", 0.9, 0.5)
  tab.pointer_up()
}

test "a keyframe that's deleted while it's grabbed doesn't hand the drag to another" {
  set_time_limit(3m)
  tab = open_shut_in()
  (grabbed, left) =
    each(("step", "P2 keyframe: 140 at 0y 0m"), ("ramp", "P2 keyframe: 400 at 6y 0m"))
  drag_after_key(tab, "[data-well=P2] .keyframe.{grabbed}", "delete")
  expect tab.count(css("[data-well=P2] .keyframe")) == 1 and tab.is_visible(left)
}

test "a shutdown that's undone while it's grabbed stays undone" {
  set_time_limit(3m)
  tab = open_shut_in()
  tab.click("P2 track")
  tab.click("Add shutdown")
  drag_after_key(tab, "[data-well=P2] .clip", "ctrl+z")
  expect tab.count(css("[data-well=P2] .clip")) == 0
}

test "an empty part of a lane scrubs, and a double click there adds a keyframe" {
  set_time_limit(3m)
  tab = open_shut_in()
  drag_along(tab, "I1", 30, 50)
  point_in(tab, "[data-well=I1] .lane", 0.9, 0.5)
  expect clock(tab) == "4y 2m" and tab.attribute("I1 track", "aria-pressed") == "true"
  tab.double_click(css("[data-well=I1] .backdrop"))
  expect tab.is_visible("I1 keyframe: 400 at 10y 0m")
}

test "changing a step leaves every marker where it was until then, and the page says so" {
  set_time_limit(3m)
  tab = open_shut_in()
  (at_step, after_step) = (markers_at(tab, 72), markers_at(tab, 73))
  tab.focus("P2 keyframe: 400 at 6y 0m")
  for _ in 0..10 { tab.press("down") }
  expect tab.is_visible("P2 keyframe: 300 at 6y 0m")
  expect tab.is_visible("That edit changed nothing before 6y 0m.")
  expect markers_at(tab, 72) == at_step and markers_at(tab, 73) != after_step
}
