import json
import test_tabs { BrowserTab, css, open_blank_tab, role }
import ../rules/samples { pair }

with test_tabs

// I1's rate has been typed on a touch screen, whose number pad may have no Enter.
fn open_with_typed_rate() -> BrowserTab {
  tab = open_blank_tab()
  tab.add_touch_screen()
  tab.store(:local, "plan", json.encode(pair()))
  tab.visit("/")
  tab.tap("I1 track")
  tab.type("Keyframe 1 rate", "75")
  tab
}

test "a typed rate is kept when a finger taps another well's lane" {
  set_time_limit(3m)
  tab = open_with_typed_rate()
  tab.tap(css("[data-well=P1] .backdrop"))
  expect tab.is_visible(role(:heading, "Producer P1"))
  expect tab.texts(css(".head .rate")) == ["75", "300"]
}

test "nothing that a finger does to another well loses what's been typed" {
  set_time_limit(3m)
  tab = open_with_typed_rate()
  target = each(
    css("[data-well=P1] .backdrop"),
    css("[data-well=P1] .keyframe"),
    "Producer P1",
    "P1 track",
    css(".ground"),
  )
  box = tab.bounding_box(target)
  (x, y) = (box.width / 2.0, box.height / 2.0)
  tab.finger_down(target, x, y)
  if each(false, true) {
    for shift in [30.0, 60.0] { tab.finger_move(target, x + shift, y) }
  }

  tab.finger_up()

  // The rate may still be waiting in its field, until this takes the focus.
  tab.tap("Sources")
  expect tab.is_visible("I1 keyframe: 75 at 0y 0m")
}
