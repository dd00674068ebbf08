import json
import test_tabs { BrowserTab, css, open_tab, role, wait }
import ../driver {
  clock, enter, open_example, ledger, open_file, open_pair, open_plan, open_saved, seek, settle,
  texts_at,
}
import ../rules/examples { Example }
import ../rules/months { Time }
import ../rules/samples { in_a_row, limited_flood }
import ../rules/schedule { Keyframe }

with test_tabs

const rate_field = "Rate to hold"
const refusal = "The rate to hold has to be a whole number from 0 to 2,000."

fn hold(tab: BrowserTab, name: Str, rate: Int, from: Time) {
  tab.click("{name} track")
  tab.type("Playhead", "{from}")
  tab.type(rate_field, "{rate}")
  tab.click("Hold from {months.label(from)}")
  settle(tab)
}

// The selected well's keyframes, as their rows show them.
fn rows(tab: BrowserTab) -> List<Text> {
  List.filled_by(tab.count(css(".track.selected .keyframe")), index => {
    row = "Keyframe {index + 1}"
    approach = if index == 0 { "start" } else { tab.value("{row} approach") }
    "{approach} {tab.value("{row} rate")} at {tab.value("{row} time")}"
  })
}

// The three figures in a well's row of a table, added up.
fn row_total(tab: BrowserTab, table: Str, name: Str) -> F64 {
  cells = tab.texts(css("{table} td"))
  at = cells.find(name) else panic("it has no row")
  cells[at + 1..at + 4].sum(it => it.replace(",", "").to_float() else panic("it isn't a number"))
}

// A producer's oil, water and outside at 20y are each rounded, so their sum may be 0.2 off.
fn expect_pumped(tab: BrowserTab, name: Str, thousands: F64) {
  seek(tab, 240)
  tab.click("Oil")
  expect (row_total(tab, ".pumped", name) - thousands).abs() <= 0.2
}

fn is_saved_as(tab: BrowserTab, example: Example) -> Bool {
  tab.stored(:local, "plan") == json.encode(example.plan())
}

test "a hold steps to its rate at the playhead, and making it again is no second step" {
  set_time_limit(3m)
  tab = open_pair()
  expect texts_at(tab, 240, ledger)[0] == "2,191"
  hold(tab, "I1", 150, 120)
  expect rows(tab) == ["start 300 at 0y 0m", "step 150 at 10y 0m"]
  expect clock(tab) == "10y 0m" and tab.is_visible(role(:heading, "Injector I1"))
  expect tab.is_visible("That edit changed nothing before 10y 0m.")
  expect texts_at(tab, 240, ledger)[0] == "1,643"

  hold(tab, "I1", 150, 120)
  tab.click("Undo")
  expect rows(tab) == ["start 300 at 0y 0m"] and is_saved_as(tab, :pair)
}

test "a hold removes the later keyframes, and is undone, redone, saved and sent like any edit" {
  set_time_limit(3m)
  tab = open_example("Phased development")
  held: List<Text> = ["start 330 at 0y 0m", "step 250 at 8y 0m"]
  hold(tab, "P1", 250, 96)
  expect rows(tab) == held
  expect_pumped(tab, "P1", 2060.0)

  tab.click("Undo")
  expect rows(tab) == ["start 330 at 0y 0m", "step 180 at 14y 0m"] and is_saved_as(tab, :phased)
  expect_pumped(tab, "P1", 2081.9)
  tab.click("Redo")
  expect_pumped(tab, "P1", 2060.0)

  tab.reload()
  tab.click("Download")
  other = open_tab("/", browser: "colleague")
  open_file(other, tab.downloads()[0].text())
  for it in [tab, other] {
    it.click("P1 track")
    expect rows(it) == held
    expect_pumped(it, "P1", 2060.0)
  }
}

test "a hold at 0 takes the place of the keyframe at the playhead, and leaves the well idle" {
  set_time_limit(3m)
  tab = open_example("Phased development")
  hold(tab, "P1", 0, 168)
  expect rows(tab) == ["start 330 at 0y 0m", "step 0 at 14y 0m"]
  for time in [167, 168, 240] {
    expect (texts_at(tab, time, ".first-water td:last-child")[0] == "no flow") == (time >= 168)
  }

  expect_pumped(tab, "P1", 1687.5)
}

test "a hold that begins in a shutdown leaves it, and runs from its end" {
  set_time_limit(3m)
  tab = open_example("Phased development")
  hold(tab, "I2", 400, 156)
  expect tab.is_visible("I2 shutdown: 12y 6m to 14y 6m")
  tab.click("Sources")
  for (time, rate, released) in [
    (150, "shut", 1324), (173, "shut", 1324), (174, "400", 1324), (240, "400", 2127),
  ] {
    expect texts_at(tab, time, ".track.selected .rate") == [rate]
    expect row_total(tab, ".injected-water", "I2") == F64(released)
  }
}

test "a hold before a well's first keyframe is its only one, as it is if it had none" {
  set_time_limit(3m)
  tab = open_example("Phased development")
  tab.click("P3 track")
  if each(false, true) {
    for row in [2, 1] { tab.click("Remove keyframe {row}") }
  }

  hold(tab, "P3", 210, 12)
  expect rows(tab) == ["start 210 at 1y 0m"]
  expect tab.attribute(css("[data-well=P3] .flow-area"), "d") == "M0 0H12V210H240V0H0Z"
  expect_pumped(tab, "P3", 1457.3)
}

fn reports(tab: BrowserTab) -> List<Text> {
  tab.type("Playhead", "240")
  ["Arrivals", "Sources", "Sweep", "Oil"].flat_map(topic => {
    tab.click(topic)
    tab.texts(css(".report"))
  })
}

test "a hold doesn't reopen a closed producer" {
  set_time_limit(3m)
  tab = open_plan(limited_flood())
  tab.click("P1 track")
  before = reports(tab)
  hold(tab, "P1", 500, 120)
  expect rows(tab) == ["start 60 at 0y 0m", "step 500 at 10y 0m"]
  expect tab.is_visible("Closed at 2y 5m") and tab.texts(css(".track.selected .rate")) == ["closed"]
  expect reports(tab) == before
}

// I1 ramps from 130 at the start to 300 at 4y.
test "a hold on a ramp changes nothing before the playhead, and one Undo brings the ramp back" {
  set_time_limit(3m)
  tab = open_example("Phased development")
  from = each(24, 48)
  released = texts_at(tab, from, ledger)[0]
  for _ in 0..2 { hold(tab, "I1", 150, from) }
  expect tab.is_visible("That edit changed nothing before {months.label(from)}.")
  expect texts_at(tab, from, ledger)[0] == released
    and rows(tab).last() == "step 150 at {months.label(from)}"
  tab.click("Undo")
  expect is_saved_as(tab, :phased)
}

fn open_pairs_injector() -> BrowserTab {
  tab = open_saved(json.encode(Example.pair.plan()))
  tab.click("I1 track")
  tab
}

test "a refused hold gets the range, and changes nothing" {
  set_time_limit(3m)
  tab = open_pairs_injector()
  by_enter = each(true, false)
  for typed in ["2,001", "2001", "-1", "12.5", "abc", "", "9".repeat(30)] {
    // The last good entry mustn't stand in for a bad one.
    tab.type(rate_field, "150")
    tab.type(rate_field, typed)
    if by_enter { tab.press("enter") } else { tab.click("Hold from 10y 0m") }
    expect tab.is_visible(refusal) and not tab.has_text(css("body"), "isn't valid")
    expect is_saved_as(tab, :pair) and tab.is_disabled("Undo")
    wait(1m)
    expect not tab.is_visible(refusal)
  }
}

test "typing a rate holds nothing, and the field is blank for each well" {
  set_time_limit(3m)
  tab = open_pairs_injector()
  expect tab.value(rate_field) == ""
  tab.type(rate_field, "150")
  tab.click("Sources")
  expect tab.value(rate_field) == "150"
  tab.click("P1 track")
  expect tab.value(rate_field) == "" and is_saved_as(tab, :pair) and tab.is_disabled("Undo")
}

test "there's no hold at the very end, but there is for the last month" {
  set_time_limit(3m)
  tab = open_pairs_injector()
  tab.click("Skip to the end")
  for typed in ["abc", "2,000"] { enter(tab, rate_field, typed) }
  expect tab.is_disabled("Hold from 20y 0m") and tab.is_disabled("Undo")
  expect not tab.is_visible(refusal)

  tab.type("Playhead", "239")
  tab.press_in(rate_field, "enter")
  expect rows(tab) == ["start 300 at 0y 0m", "step 2000 at 19y 11m"]
  expect texts_at(tab, 240, ledger)[0] == "2,243"
}

// The first click takes rows away, so the second lands on "Add shutdown" as that moves up.
test "a double click on the button is one hold, and nothing more" {
  set_time_limit(3m)
  var plan = in_a_row([(:producer, 1000, 140)])
  for later in 1..=3 {
    keyframe = Keyframe { month: 120 + later, rate: 400, approach: :step }
    plan.reschedule(well.producer(1), it => it.set_keyframe(keyframe))
  }

  tab = open_saved(json.encode(plan))
  tab.resize(1366, 1000)
  tab.click("P1 track")
  tab.type(rate_field, "150")
  box = tab.bounding_box("Hold from 10y 0m")
  tab.point_at("Hold from 10y 0m", box.width / 2.0, box.height / 2.0)
  tab.double_click("Hold from 10y 0m")
  expect rows(tab) == ["start 140 at 0y 0m", "step 150 at 10y 0m"] and tab.count(css(".clip")) == 0
  tab.click("Undo")
  expect tab.is_disabled("Undo")
}

test "Help says how to hold a well" {
  tab = open_saved(json.encode(Example.blank.plan()))
  tab.click("Help")
  expect tab.has_text(role(:dialog, "How it works"), "hold a well at one rate from the playhead on")
}
