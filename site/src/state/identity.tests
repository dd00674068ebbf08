import json
import test_tabs { BrowserTab, css }
import ../driver { enter, keyframes_of, open_example, open_saved }
import ../pointer { Place, corner_of, in_lane, middle_of }
import ../rules/months
import ../rules/samples { in_a_row }
import ../rules/schedule { Keyframe, Shutdown }
import ../rules/well { producer }

with test_tabs

// P1 has 140 at 0y, 400 at 6y and 900 at 10y. With no injector, there's no flood to wait for.
fn open_three_keyframes() -> BrowserTab {
  var plan = in_a_row([(:producer, 1000, 140)])
  for (month, rate) in [(72, 400), (120, 900)] {
    plan.reschedule(producer(1), it => it.set_keyframe(Keyframe { month, rate }))
  }

  tab = open_saved(json.encode(plan))
  tab.click("P1 track")
  tab
}

test "a rate that's typed after a time goes to the same keyframe, though that has passed another" {
  set_time_limit(3m)
  tab = open_three_keyframes()
  tab.type("Keyframe 2 time", "15")
  tab.press("tab")
  tab.type(css("input:focus"), "50")
  tab.press("enter")
  expect tab.is_visible("P1 keyframe: 900 at 10y 0m")
    and tab.is_visible("P1 keyframe: 50 at 15y 0m")
}

test "each row still edits its own keyframe once a typed time has been undone" {
  set_time_limit(3m)
  tab = open_example("Phased development")
  tab.click("P1 track")
  tab.click("Add keyframe")
  enter(tab, "Keyframe 2 time", "17y")
  tab.click("Undo")
  enter(tab, "Keyframe 2 rate", "500")
  expect keyframes_of(tab, "P1") == ["330 at 0y 0m", "500 at 10y 0m", "180 at 14y 0m"]
  tab.type("Keyframe 3 time", "5y")
  tab.press("tab")
  enter(tab, css("input:focus"), "50")
  expect keyframes_of(tab, "P1") == ["330 at 0y 0m", "50 at 5y 0m", "500 at 10y 0m"]
}

type Press = rate_field | remove_button | handle

// The time is only kept as the next press takes the focus, so the keyframes are sorted under it.
fn expect_press_lands(tab: BrowserTab, retimed: Int, month: Int, press: Press, pressed: Int) {
  var wanted: List<(Int, Int)> = [(0, 140), (72, 400), (120, 900)]
  handle = "P1 keyframe: {wanted[pressed].1} at {months.label(wanted[pressed].0)}"
  wanted[retimed].0 = month
  tab.type("Keyframe {retimed + 1} time", "{month}m")
  match press {
    :rate_field => {
      pointer.click(tab, corner_of("Keyframe {pressed + 1} rate"))
      tab.type(css("input:focus"), "50")
      tab.press("enter")
      wanted[pressed].1 = 50
    }
    :remove_button => {
      // If the button has moved from under the pointer, there's no click.
      pointer.click(tab, corner_of("Remove keyframe {pressed + 1}"))
      if tab.count(css("[data-well=P1] .keyframe")) < 3 { _ = wanted.remove(pressed) }
    }
    :handle => {
      pointer.click(tab, corner_of(handle))
      tab.press("down")
      wanted[pressed].1 -= 10
    }
  }

  expect keyframes_of(tab, "P1") == in_order(wanted)
}

fn in_order(keyframes: [(Int, Int)]) -> List<Text> {
  keyframes.sorted().map(((time, rate)) => "{rate} at {months.label(time)}")
}

test "whatever is pressed after a typed time changes the keyframe that it showed, or none" {
  set_time_limit(3m)
  tab = open_three_keyframes()
  press = each(Press.rate_field, Press.remove_button, Press.handle)
  for (retimed, month) in [(0, 96), (1, 180), (2, 36)] {
    for pressed in 0..3 {
      expect_press_lands(tab, retimed, month, press, pressed)
      while tab.is_enabled("Undo") { tab.click("Undo") }
    }
  }
}

// The way to so many months later and lanes higher. The first four pixels are slack.
fn way_from(tab: BrowserTab, from: Place, later: Int, lanes: F64 = 0.0) -> List<Place> {
  lane = tab.bounding_box(css(".track.selected .lane"))
  across = lane.width * F64(later) / 240.0 + if later < 0 { -4.0 } else { 4.0 }
  [0.5, 1.0].map(part => from.moved_by(across * part, -lane.height * lanes * part))
}

fn drag_keyframe(tab: BrowserTab, handle: Str, later: Int, lanes: F64 = 0.0) {
  from = middle_of(tab, handle)
  pointer.drag(tab, from, way_from(tab, from, later, lanes: lanes))
}

test "a drag after a typed time moves the keyframe that was passed, and they're two steps" {
  set_time_limit(3m)
  tab = open_example("Phased development")
  tab.click("P1 track")
  tab.click("Add keyframe")
  tab.type("Keyframe 2 time", "17y")
  drag_keyframe(tab, "P1 keyframe: 180 at 14y 0m", -24)
  expect keyframes_of(tab, "P1") == ["330 at 0y 0m", "180 at 12y 0m", "330 at 17y 0m"]
  tab.click("Undo")
  expect keyframes_of(tab, "P1") == ["330 at 0y 0m", "180 at 14y 0m", "330 at 17y 0m"]
  tab.click("Undo")
  expect keyframes_of(tab, "P1") == ["330 at 0y 0m", "330 at 10y 0m", "180 at 14y 0m"]
}

test "a drag after a typed time moves the keyframe that has just become the first" {
  set_time_limit(3m)
  tab = open_example("Phased development")
  tab.click("I1 track")
  tab.type("Keyframe 1 time", "6y")
  drag_keyframe(tab, "I1 keyframe: 300 at 4y 0m", -24)
  expect keyframes_of(tab, "I1") == ["300 at 2y 0m", "130 at 6y 0m"]
}

// The drag may also go far above its lane, which takes the rate to its highest.
test "whichever keyframe has just been typed in, a drag moves the one that was grabbed" {
  set_time_limit(3m)
  tab = open_three_keyframes()
  (typed, month, rate) =
    each((0, 96, 140), (0, 180, 140), (1, 180, 400), (2, 36, 900), (1, 84, 400), (1, 72, 50))
  for grabbed in 0..3 {
    for lanes in [0.0, 2.5] {
      var wanted: List<(Int, Int)> = [(0, 140), (72, 400), (120, 900)]
      handle = "P1 keyframe: {in_order(wanted)[grabbed]}"
      if month == wanted[typed].0 {
        tab.type("Keyframe {typed + 1} rate", "{rate}")
      } else {
        tab.type("Keyframe {typed + 1} time", "{month}m")
      }

      drag_keyframe(tab, handle, 6, lanes: lanes)
      wanted[typed] = (month, rate)
      wanted[grabbed] = (wanted[grabbed].0 + 6, if lanes > 0.0 { 2000 } else { wanted[grabbed].1 })
      expect keyframes_of(tab, "P1") == in_order(wanted)
      for _ in 0..2 { tab.click("Undo") }
      expect tab.is_disabled("Undo")
    }
  }
}

test "a shutdown that has just been typed in, or its twin, is the one that's dragged" {
  set_time_limit(3m)
  var plan = in_a_row([(:producer, 1000, 140)])
  for _ in 0..2 {
    plan.reschedule(producer(1), it => it.add_shutdown(Shutdown { from: 24, to: 96 }))
  }

  tab = open_saved(json.encode(plan))
  tab.click("P1 track")

  // The second is drawn on top, and a shutdown's drag has no slack.
  (typed, ends) = each((1, "10y 0m, 9y 0m"), (2, "8y 0m, 11y 0m"))
  tab.type("Shutdown {typed} end", "10y")
  from = middle_of(tab, css(".clip:nth-child(2 of .clip)"))
  pointer.drag(tab, from, way_from(tab, from.moved_by(-4.0, 0.0), 12))
  expect [1, 2].map(row => tab.value("Shutdown {row} end")).join(", ") == ends
}

// The edit leaves three keyframes, either by sorting them anew or by replacing the last.
test "Undo and Redo abandon a keyframe that's grabbed, which may no longer be in its place" {
  set_time_limit(3m)
  tab = open_three_keyframes()
  before = keyframes_of(tab, "P1")
  (label, typed) = each(("Keyframe 2 time", "15"), ("Rate to hold", "50"))
  tab.type("Playhead", "73")
  enter(tab, label, typed)
  after = keyframes_of(tab, "P1")
  for (key, shown, wanted) in [("ctrl+z", after, before), ("ctrl+shift+z", before, after)] {
    from = middle_of(tab, "P1 keyframe: {shown[2]}")
    pointer.press(tab, from)
    tab.press(key)
    pointer.release(tab, after: way_from(tab, from, 6))
    expect keyframes_of(tab, "P1") == wanted
  }
}

// The pointer goes down on a handle, and only moves once the handle has gone.
fn drag_after_key(tab: BrowserTab, selector: Str, key: Str) {
  pointer.press(tab, corner_of(css(selector)))
  tab.press(key)
  pointer.release(tab, after: [192, 216].map(month => in_lane(tab, "P2", month, down: 0.5)))
}

test "a keyframe that's deleted while it's grabbed doesn't hand the drag to another" {
  set_time_limit(3m)
  tab = open_example("Shut-in producer")
  (grabbed, left) =
    each(("step", "P2 keyframe: 140 at 0y 0m"), ("ramp", "P2 keyframe: 400 at 6y 0m"))
  drag_after_key(tab, "[data-well=P2] .keyframe.{grabbed}", "delete")
  expect tab.count(css("[data-well=P2] .keyframe")) == 1 and tab.is_visible(left)
}

test "a shutdown that's undone while it's grabbed stays undone" {
  set_time_limit(3m)
  tab = open_example("Shut-in producer")
  tab.click("P2 track")
  tab.click("Add shutdown")
  drag_after_key(tab, "[data-well=P2] .clip", "ctrl+z")
  expect tab.count(css("[data-well=P2] .clip")) == 0
}
