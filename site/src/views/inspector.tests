import json
import test_tabs { BrowserTab, css, open_blank_tab, role, wait }
import ../driver { enter, ledger, open_example, open_pair, open_saved, settle, texts_at }
import ../pointer { Place, corner_of, middle_of }
import ../rules/field { Rock }
import ../rules/months
import ../rules/samples { in_a_row, pair, steady_plan, with_limit }
import ../rules/schedule { Keyframe, Shutdown }
import ../rules/well { producer }

with test_tabs

test "a shut injector releases no markers until it reopens" {
  set_time_limit(3m)
  tab = open_pair()
  tab.click("I1 track")
  tab.click("Add shutdown")
  expect tab.is_disabled("Add shutdown")
  expect texts_at(tab, 120, ledger)[0] == "1,095" and texts_at(tab, 132, ledger)[0] == "1,095"
  expect texts_at(tab, 133, ledger)[0] == "1,104"
}

test "a shut producer captures no markers until it reopens" {
  set_time_limit(3m)
  tab = open_pair()
  tab.click("Producer P1")
  tab.click("Add shutdown")
  enter(tab, "Shutdown 1 end", "15")
  expect texts_at(tab, 120, ledger)[2] == "72" and texts_at(tab, 180, ledger)[2] == "72"

  // It's under water by then, so it pumps a month's worth of nothing else.
  expect texts_at(tab, 181, ledger)[2] is "80" | "81" | "82"
}

test "a new keyframe is ramped to from the one before, unless it's made a step" {
  set_time_limit(3m)
  tab = open_pair()
  tab.click("Injector I1")
  tab.click("Add keyframe")
  expect tab.is_disabled("Add keyframe")
  enter(tab, "Keyframe 2 rate", "540")
  expect tab.is_visible("That edit changed nothing before 0y 1m.")

  // The rates are 300, 302 … 538, which average 419.
  expect texts_at(tab, 120, ledger)[0] == "1,530"
  tab.type("Keyframe 2 approach", "step")
  expect texts_at(tab, 120, ledger) == ["1,095", "1,023", "72", "0"]
  tab.click("Remove keyframe 1")
  expect texts_at(tab, 120, ledger)[0] == "0"
}

fn flow_of(tab: BrowserTab, name: Str) -> Text? {
  tab.attribute(css("[data-well={name}] .flow-area"), "d")
}

test "the form moves, reshapes and removes just the keyframe or shutdown in its row" {
  set_time_limit(3m)
  tab = open_example("Shut-in producer")
  tab.click("P2 track")
  tab.click("Add keyframe")
  enter(tab, "Keyframe 3 rate", "404")
  tab.type("Keyframe 3 approach", "step")
  expect flow_of(tab, "P2") == "M0 140H72V400H120V404H240V0H0Z"

  // It takes its rate and its approach past its neighbor.
  enter(tab, "Keyframe 2 time", "10y 4m")
  expect flow_of(tab, "P2") == "M0 140H120V404H124V400H240V0H0Z"
  tab.type("Keyframe 3 approach", "ramp")
  expect flow_of(tab, "P2") == "M0 140H120V404H121V403H122V402H123V401H124V400H240V0H0Z"

  tab.click("P1 track")
  tab.type("Playhead", "180")
  tab.click("Add shutdown")
  enter(tab, "Shutdown 2 end", "17y")
  expect flow_of(tab, "P1") == "M0 260H72V0H156V260H180V0H204V260H240V0H0Z"
  tab.click("Remove shutdown 2")
  expect flow_of(tab, "P1") == "M0 260H72V0H156V260H240V0H0Z"
  expect tab.is_visible("That edit changed nothing before 15y 0m.")
}

test "times that make no sense are turned down, with a reason" {
  set_time_limit(3m)
  tab = open_example("Shut-in producer")
  tab.click("P2 track")
  enter(tab, "Keyframe 2 time", "0")
  expect tab.is_visible("P2 already has a keyframe at 0y 0m.")
  enter(tab, "Keyframe 2 time", "soon")
  expect tab.is_visible("Enter a time from 0 to 20 years, such as 6y 3m.")
  expect tab.value("Keyframe 2 time") == "6y 0m"

  tab.click("P1 track")
  enter(tab, "Shutdown 1 end", "6y")
  expect tab.is_visible("A shutdown has to end after it starts.")
  enter(tab, "Shutdown 1 start", "14.5")
  expect tab.is_visible("P1 shutdown: 14y 6m to 20y 0m")
}

test "a keyframe that's typed to 20y goes to the last month, and a shutdown can't start then" {
  set_time_limit(3m)
  tab = open_pair()
  tab.click("P1 track")
  tab.click("Add keyframe")
  enter(tab, "Keyframe 2 time", "20y")
  expect keyframes_of(tab, "P1") == ["300 at 0y 0m", "300 at 19y 11m"]
  tab.type("Playhead", "234")
  tab.click("Add shutdown")
  expect tab.is_visible("P1 shutdown: 19y 6m to 20y 0m")
  enter(tab, "Shutdown 1 start", "20y")
  expect tab.is_visible("A shutdown has to end after it starts.")
  expect tab.is_visible("P1 shutdown: 19y 6m to 20y 0m")
}

test "a rate that's left in its field goes to its own well, if it's a rate at all" {
  set_time_limit(3m)
  tab = open_pair()
  (typed, kept) = each(("75", "75"), ("2001", "300"), ("-5", "300"), ("", "300"))
  tab.click("I1 track")
  tab.type("Keyframe 1 rate", typed)
  tab.click("Producer P1")
  expect tab.texts(css(".head .rate")) == [kept, "300"] and tab.value("Keyframe 1 rate") == "300"
}

// Muskat's time of 82.6 months goes with the thickness, the porosity and the distance squared.
test "the rock and the sites set First water" {
  set_time_limit(3m)
  tab = open_pair()
  enter(tab, "Thickness (m)", "20")
  enter(tab, "Porosity (%)", "25")
  tab.click("P1 track")
  enter(tab, "South (m)", "900")
  enter(tab, "East (m)", "1000")
  tab.click("I1 track")
  enter(tab, "South (m)", "900")
  settle(tab)
  expect tab.texts(css(".events button")) == ["4y 4m"]
}

test "the pores that carry no flow bring First water forward, and make the markers smaller" {
  set_time_limit(3m)
  tab = open_pair()
  enter(tab, "Water at start (%)", "20")
  enter(tab, "Oil left behind (%)", "25")
  expect texts_at(tab, 240, ledger)[0] == "3,984" and tab.texts(css(".events button")) == ["3y 10m"]
  tab.click("Sources")
  expect tab.is_visible("One marker is 550 m³ of water.")
}

test "the field's rates leave out a shut well" {
  set_time_limit(3m)
  tab = open_example("Phased development")
  tab.type("Playhead", "60")
  expect tab.texts(css(".totals b")) == ["858", "490"]
}

// P1 has 140 at 0y, 400 at 6y and 900 at 10y. With no injector, there's no flood to wait for.
fn open_three_keyframes() -> BrowserTab {
  var plan = in_a_row([(:producer, 1000, 140)])
  for (month, rate) in [(72, 400), (120, 900)] {
    plan.reschedule(producer(1), it => it.set_keyframe(Keyframe { month, rate }))
  }

  tab = open_saved(json.encode(plan))
  tab.click("P1 track")
  tab
}

test "a rate that's typed after a time goes to the same keyframe, though that has passed another" {
  set_time_limit(3m)
  tab = open_three_keyframes()
  tab.type("Keyframe 2 time", "15")
  tab.press("tab")
  tab.type(css("input:focus"), "50")
  tab.press("enter")
  expect tab.is_visible("P1 keyframe: 900 at 10y 0m")
    and tab.is_visible("P1 keyframe: 50 at 15y 0m")
}

test "each row still edits its own keyframe once a typed time has been undone" {
  set_time_limit(3m)
  tab = open_example("Phased development")
  tab.click("P1 track")
  tab.click("Add keyframe")
  enter(tab, "Keyframe 2 time", "17y")
  tab.click("Undo")
  enter(tab, "Keyframe 2 rate", "500")
  expect keyframes_of(tab, "P1") == ["330 at 0y 0m", "500 at 10y 0m", "180 at 14y 0m"]
  tab.type("Keyframe 3 time", "5y")
  tab.press("tab")
  enter(tab, css("input:focus"), "50")
  expect keyframes_of(tab, "P1") == ["330 at 0y 0m", "50 at 5y 0m", "500 at 10y 0m"]
}

// Each keyframe's rate and time, in order.
fn keyframes_of(tab: BrowserTab, name: Str) -> List<Text> {
  handle = "[data-well={name}] .keyframe"
  List.filled_by(tab.count(css(handle)), index => {
    tab.name_of(css("{handle}:nth-child({index + 1} of .keyframe)"))
      .replace("{name} keyframe: ", "")
  })
}

type Press = rate_field | remove_button | handle

// The time is only kept as the next press takes the focus, so the keyframes are sorted under it.
fn expect_press_lands(tab: BrowserTab, retimed: Int, month: Int, press: Press, pressed: Int) {
  var wanted: List<(Int, Int)> = [(0, 140), (72, 400), (120, 900)]
  handle = "P1 keyframe: {wanted[pressed].1} at {months.label(wanted[pressed].0)}"
  wanted[retimed].0 = month
  tab.type("Keyframe {retimed + 1} time", "{month}m")
  match press {
    :rate_field => {
      pointer.click(tab, corner_of("Keyframe {pressed + 1} rate"))
      tab.type(css("input:focus"), "50")
      tab.press("enter")
      wanted[pressed].1 = 50
    }
    :remove_button => {
      // If the button has moved from under the pointer, there's no click.
      pointer.click(tab, corner_of("Remove keyframe {pressed + 1}"))
      if tab.count(css("[data-well=P1] .keyframe")) < 3 { _ = wanted.remove(pressed) }
    }
    :handle => {
      pointer.click(tab, corner_of(handle))
      tab.press("down")
      wanted[pressed].1 -= 10
    }
  }

  expect keyframes_of(tab, "P1") == in_order(wanted)
}

fn in_order(keyframes: [(Int, Int)]) -> List<Text> {
  keyframes.sorted().map(((time, rate)) => "{rate} at {months.label(time)}")
}

test "whatever is pressed after a typed time changes the keyframe that it showed, or none" {
  set_time_limit(3m)
  tab = open_three_keyframes()
  press = each(Press.rate_field, Press.remove_button, Press.handle)
  for (retimed, month) in [(0, 96), (1, 180), (2, 36)] {
    for pressed in 0..3 {
      expect_press_lands(tab, retimed, month, press, pressed)
      while tab.is_enabled("Undo") { tab.click("Undo") }
    }
  }
}

// The way to so many months later and lanes higher. The first four pixels are slack.
fn way_from(tab: BrowserTab, from: Place, later: Int, lanes: F64 = 0.0) -> List<Place> {
  lane = tab.bounding_box(css(".track.selected .lane"))
  across = lane.width * F64(later) / 240.0 + if later < 0 { -4.0 } else { 4.0 }
  [0.5, 1.0].map(part => from.moved_by(across * part, -lane.height * lanes * part))
}

fn drag_keyframe(tab: BrowserTab, handle: Str, later: Int, lanes: F64 = 0.0) {
  from = middle_of(tab, handle)
  pointer.drag(tab, from, way_from(tab, from, later, lanes: lanes))
}

test "a drag after a typed time moves the keyframe that was passed, and they're two steps" {
  set_time_limit(3m)
  tab = open_example("Phased development")
  tab.click("P1 track")
  tab.click("Add keyframe")
  tab.type("Keyframe 2 time", "17y")
  drag_keyframe(tab, "P1 keyframe: 180 at 14y 0m", -24)
  expect keyframes_of(tab, "P1") == ["330 at 0y 0m", "180 at 12y 0m", "330 at 17y 0m"]
  tab.click("Undo")
  expect keyframes_of(tab, "P1") == ["330 at 0y 0m", "180 at 14y 0m", "330 at 17y 0m"]
  tab.click("Undo")
  expect keyframes_of(tab, "P1") == ["330 at 0y 0m", "330 at 10y 0m", "180 at 14y 0m"]
}

test "a drag after a typed time moves the keyframe that has just become the first" {
  set_time_limit(3m)
  tab = open_example("Phased development")
  tab.click("I1 track")
  tab.type("Keyframe 1 time", "6y")
  drag_keyframe(tab, "I1 keyframe: 300 at 4y 0m", -24)
  expect keyframes_of(tab, "I1") == ["300 at 2y 0m", "130 at 6y 0m"]
}

// The drag may also go far above its lane, which takes the rate to its highest.
test "whichever keyframe has just been typed in, a drag moves the one that was grabbed" {
  set_time_limit(3m)
  tab = open_three_keyframes()
  (typed, month, rate) =
    each((0, 96, 140), (0, 180, 140), (1, 180, 400), (2, 36, 900), (1, 84, 400), (1, 72, 50))
  for grabbed in 0..3 {
    for lanes in [0.0, 2.5] {
      var wanted: List<(Int, Int)> = [(0, 140), (72, 400), (120, 900)]
      handle = "P1 keyframe: {in_order(wanted)[grabbed]}"
      if month == wanted[typed].0 {
        tab.type("Keyframe {typed + 1} rate", "{rate}")
      } else {
        tab.type("Keyframe {typed + 1} time", "{month}m")
      }

      drag_keyframe(tab, handle, 6, lanes: lanes)
      wanted[typed] = (month, rate)
      wanted[grabbed] = (wanted[grabbed].0 + 6, if lanes > 0.0 { 2000 } else { wanted[grabbed].1 })
      expect keyframes_of(tab, "P1") == in_order(wanted)
      for _ in 0..2 { tab.click("Undo") }
      expect tab.is_disabled("Undo")
    }
  }
}

test "a shutdown that has just been typed in, or its twin, is the one that's dragged" {
  set_time_limit(3m)
  var plan = in_a_row([(:producer, 1000, 140)])
  for _ in 0..2 {
    plan.reschedule(producer(1), it => it.add_shutdown(Shutdown { from: 24, to: 96 }))
  }

  tab = open_saved(json.encode(plan))
  tab.click("P1 track")

  // The second is drawn on top, and a shutdown's drag has no slack.
  (typed, ends) = each((1, "10y 0m, 9y 0m"), (2, "8y 0m, 11y 0m"))
  tab.type("Shutdown {typed} end", "10y")
  from = middle_of(tab, css(".clip:nth-child(2 of .clip)"))
  pointer.drag(tab, from, way_from(tab, from.moved_by(-4.0, 0.0), 12))
  expect [1, 2].map(row => tab.value("Shutdown {row} end")).join(", ") == ends
}

// The edit leaves three keyframes, either by sorting them anew or by replacing the last.
test "Undo and Redo abandon a keyframe that's grabbed, which may no longer be in its place" {
  set_time_limit(3m)
  tab = open_three_keyframes()
  before = keyframes_of(tab, "P1")
  (label, typed) = each(("Keyframe 2 time", "15"), ("Rate to hold", "50"))
  tab.type("Playhead", "73")
  enter(tab, label, typed)
  after = keyframes_of(tab, "P1")
  for (key, shown, wanted) in [("ctrl+z", after, before), ("ctrl+shift+z", before, after)] {
    from = middle_of(tab, "P1 keyframe: {shown[2]}")
    pointer.press(tab, from)
    tab.press(key)
    pointer.release(tab, after: way_from(tab, from, 6))
    expect keyframes_of(tab, "P1") == wanted
  }
}

// I1's rate has been typed on a touch screen, whose number pad may have no Enter.
fn open_with_typed_rate() -> BrowserTab {
  tab = open_blank_tab()
  tab.add_touch_screen()
  tab.store(:local, "plan", json.encode(pair()))
  tab.visit("/")
  tab.tap("I1 track")
  tab.type("Keyframe 1 rate", "75")
  tab
}

test "a typed rate is kept when a finger taps another well's lane" {
  set_time_limit(3m)
  tab = open_with_typed_rate()
  tab.tap(css("[data-well=P1] .backdrop"))
  expect tab.is_visible(role(:heading, "Producer P1"))
  expect tab.texts(css(".head .rate")) == ["75", "300"]
}

test "nothing that a finger does to another well loses what's been typed" {
  set_time_limit(3m)
  tab = open_with_typed_rate()
  target = each(
    css("[data-well=P1] .backdrop"),
    css("[data-well=P1] .keyframe"),
    "Producer P1",
    "P1 track",
    css(".ground"),
  )
  box = tab.bounding_box(target)
  (x, y) = (box.width / 2.0, box.height / 2.0)
  tab.finger_down(target, x, y)
  if each(false, true) {
    for shift in [30.0, 60.0] { tab.finger_move(target, x + shift, y) }
  }

  tab.finger_up()

  // The rate may still be waiting in its field, until this takes the focus.
  tab.tap("Sources")
  expect tab.is_visible("I1 keyframe: 75 at 0y 0m")
}

// Undo is enabled by any change to the plan.
fn expect_refused(tab: BrowserTab, label: Str, typed: Str, range: Str) {
  before = tab.value(label)
  enter(tab, label, typed)
  expect tab.has_text(css("body"), range)
  expect tab.value(label) == before and tab.is_disabled("Undo")
}

test "a refused number gets its field's range, and changes nothing" {
  set_time_limit(3m)
  tab = open_saved(json.encode(pair()))
  (label, typed, range) = each(
    ("Keyframe 1 rate", "2001", "0 to 2,000"),
    ("Keyframe 1 rate", "-1", "0 to 2,000"),
    ("Keyframe 1 rate", "12.5", "0 to 2,000"),
    ("Keyframe 1 rate", "abc", "0 to 2,000"),
    ("East (m)", "0", "40 to 1,960"),
    ("South (m)", "1200", "40 to 1,160"),
    ("Thickness (m)", "3", "5 to 100"),
    ("Porosity (%)", "41", "10 to 40"),
    ("Water at start (%)", "41", "0 to 40"),
    ("Oil left behind (%)", "-1", "0 to 40"),
    ("Water-cut limit (%)", "49", "50 to 99"),
    ("Water-cut limit (%)", "100", "50 to 99"),
    ("Water-cut limit (%)", "80.5", "50 to 99"),
    ("Water-cut limit (%)", "abc", "50 to 99"),
  )
  if not tab.is_visible(label) { tab.click("I1 track") }
  expect_refused(tab, label, typed, range)
}

const number_fields: List<(Text, Int, Int)> = [
  ("Thickness (m)", 5, 100), ("Porosity (%)", 10, 40), ("East (m)", 40, 1960),
  ("South (m)", 40, 1160), ("Keyframe 1 rate", 0, 2000), ("Water at start (%)", 0, 40),
  ("Oil left behind (%)", 0, 40),
]

// With no injector, there's no flood to wait for.
fn open_field(label: Str) -> BrowserTab {
  rock = Rock { water_at_start: 5, oil_left_behind: 5 }
  tab = open_saved(json.encode(steady_plan(rock, [(:producer, 1000, 600, 140)])))
  if not tab.is_visible(label) { tab.click("P1 track") }
  tab
}

test "each number field gives its range for every kind of bad entry, however it's left" {
  set_time_limit(3m)
  (label, least, most) = each(number_fields)
  tab = open_field(label)
  before = tab.value(label)
  range = "from {least} to {most.with_commas()}."
  for typed in ["{least - 1}", "{most + 1}", "{least}.5", "1e1", "abc", "", "9".repeat(30)] {
    for key in ["enter", "tab"] {
      tab.type(label, typed)
      tab.press(key)
      expect tab.has_text(css("body"), range) and not tab.has_text(css("body"), "isn't valid")
      expect tab.value(label) == before and tab.is_disabled("Undo")
      wait(1m)
      expect not tab.has_text(css("body"), range)
    }
  }
}

test "each number field takes both ends of its range, as people write them, and follows Undo" {
  set_time_limit(3m)
  (label, least, most) = each(number_fields)
  tab = open_field(label)
  before = tab.value(label)
  enter(tab, label, " {least} ")
  enter(tab, label, most.with_commas())
  for (step, shown) in [
    ("Undo", "{least}"),
    ("Undo", before),
    ("Redo", "{least}"),
    ("Redo", "{most}"),
  ] {
    tab.click(step)
    expect tab.value(label) == shown
  }
}

const limit_field = "Water-cut limit (%)"

test "the limit takes both ends of its range or a blank, and follows Undo" {
  set_time_limit(3m)
  tab = open_field(limit_field)
  for typed in [" 50 ", "99", " "] { enter(tab, limit_field, typed) }
  expect tab.value(limit_field) == ""
  for shown in ["99", "50", ""] {
    tab.click("Undo")
    expect tab.value(limit_field) == shown
  }

  expect tab.is_disabled("Undo")
}

test "every kind of field takes a leading zero or plus, but no decimals or percent sign" {
  set_time_limit(3m)
  tab = open_example("Empty field")
  (label, saved_as, refusal) = each(
    ("Thickness (m)", "thickness", "Thickness (m) has to be a whole number from 5 to 100."),
    (limit_field, "cut_limit", "{limit_field} has to be blank, or a whole number from 50 to 99."),
    ("Rate to hold", "rate", "The rate to hold has to be a whole number from 0 to 2,000."),
  )
  if not tab.is_visible(label) { tab.press_in("Add producer", "enter") }
  before = tab.stored(:local, "plan")
  for typed in ["060", "+60"] {
    enter(tab, label, typed)
    expect (tab.stored(:local, "plan") else "").contains("\"{saved_as}\":60")
    tab.click("Undo")
  }

  for typed in ["60.0", "6,0", "60%"] {
    enter(tab, label, typed)
    expect tab.is_visible(refusal) and tab.stored(:local, "plan") == before
    if label == limit_field { expect tab.value(label) == "" }
    wait(1m)
    expect not tab.is_visible(refusal)
  }
}

test "a refused entry doesn't blank a limit, however it's left" {
  set_time_limit(3m)
  tab = open_saved(json.encode(with_limit(in_a_row([(:producer, 1000, 140)]), 80)))
  for typed in ["49", "100", "80.5", "8e1", "abc", "9".repeat(30)] {
    for key in ["enter", "tab"] {
      tab.type(limit_field, typed)
      tab.press(key)
      expect tab.is_visible("{limit_field} has to be blank, or a whole number from 50 to 99.")
      expect tab.value(limit_field) == "80" and tab.is_disabled("Undo")
      wait(1m)
    }
  }
}

test "a typed limit is kept when a click takes its field away" {
  set_time_limit(3m)
  tab = open_field(limit_field)
  tab.type(limit_field, "75")
  pointer.click(tab, corner_of("P1 track"))
  tab.click("Deselect")
  expect tab.value(limit_field) == "75"
}

test "a refused entry gets its range when a click takes its field away" {
  set_time_limit(3m)
  tab = open_saved(json.encode(pair()))
  tab.click("I1 track")
  tab.type("Keyframe 1 rate", each("2001", "abc"))
  pointer.click(tab, corner_of("P1 track"))
  expect tab.is_visible("Keyframe 1 rate has to be a whole number from 0 to 2,000.")
  expect not tab.has_text(css("body"), "isn't valid") and tab.is_disabled("Undo")
}

test "a typed site that's too close to another well doesn't stay in its field" {
  set_time_limit(3m)
  tab = open_saved(json.encode(pair()))
  tab.click("I1 track")
  enter(tab, "East (m)", "1250")
  expect tab.is_visible("That's too close to P1. Keep wells 60 m apart.")
  expect tab.value("East (m)") == "700"
}
