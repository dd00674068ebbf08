import test_tabs { BrowserTab, css, open_tab }
import ../driver { clock, open_example, seek }
import ../pointer { corner_of, in_lane }

with test_tabs

// P1 is shut from 6y to 13y, and P2 steps from 140 to 400 at 6y.
fn open_shut_in() -> BrowserTab { open_example("Shut-in producer") }

fn markers_at(tab: BrowserTab, time: Int) -> Text? {
  seek(tab, time)
  tab.attribute(css(".markers"), "d")
}

test "a shutdown is moved by its middle, and trimmed by its ends" {
  set_time_limit(3m)
  tab = open_shut_in()
  pointer.drag(tab, in_lane(tab, "P1", 100), [in_lane(tab, "P1", 112)])
  expect tab.is_visible("P1 shutdown: 7y 0m to 14y 0m")
  pointer.drag(tab, in_lane(tab, "P1", 84), [in_lane(tab, "P1", 30)])
  pointer.drag(tab, in_lane(tab, "P1", 168), [in_lane(tab, "P1", 60)])
  expect tab.is_visible("P1 shutdown: 2y 6m to 5y 0m") and clock(tab) == "10y 0m"
  tab.press("delete")
  expect tab.count(css(".clip")) == 0
}

test "a shutdown is nudged sideways, and an up arrow is no step to undo" {
  set_time_limit(3m)
  tab = open_tab("/")
  tab.focus("P2 shutdown: 5y 0m to 7y 0m")
  for key in ["right", "up"] { tab.press(key) }
  expect tab.is_visible("P2 shutdown: 5y 1m to 7y 1m")
  tab.click("Undo")
  expect tab.is_visible("P2 shutdown: 5y 0m to 7y 0m") and tab.is_disabled("Undo")
}

test "a keyframe that's dragged sideways keeps its rate, and one that's dragged down its time" {
  set_time_limit(3m)
  tab = open_shut_in()
  lane = tab.bounding_box(css("[data-well=P2] .lane"))
  step = corner_of(css(".keyframe.step"))
  pointer.drag(tab, step, [step.moved_by(4.0 + lane.width / 10.0, 3.0)])
  expect tab.is_visible("P2 keyframe: 400 at 8y 0m")
  pointer.drag(tab, step, [step.moved_by(3.0, 4.0 + lane.height / 2.0)])
  expect tab.is_visible("P2 keyframe: 200 at 8y 0m")
}

test "an empty part of a lane scrubs, and a double click there adds a keyframe" {
  set_time_limit(3m)
  tab = open_shut_in()
  pointer.drag(tab, in_lane(tab, "I1", 30), [in_lane(tab, "I1", 50)])
  pointer.move(tab, [in_lane(tab, "I1", 216, down: 0.5)])
  expect clock(tab) == "4y 2m" and tab.attribute("I1 track", "aria-pressed") == "true"
  tab.double_click(css("[data-well=I1] .backdrop"))
  expect tab.is_visible("I1 keyframe: 400 at 10y 0m")
}

test "changing a step leaves every marker where it was until then, and the page says so" {
  set_time_limit(3m)
  tab = open_shut_in()
  (at_step, after_step) = (markers_at(tab, 72), markers_at(tab, 73))
  tab.focus("P2 keyframe: 400 at 6y 0m")
  for _ in 0..10 { tab.press("down") }
  expect tab.is_visible("P2 keyframe: 300 at 6y 0m")
  expect tab.is_visible("That edit changed nothing before 6y 0m.")
  expect markers_at(tab, 72) == at_step and markers_at(tab, 73) != after_step
}
