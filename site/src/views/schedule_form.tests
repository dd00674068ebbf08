import test_tabs { BrowserTab, css }
import ../driver { enter, keyframes_of, ledger, open_example, open_pair, texts_at }

with test_tabs

test "a shut injector releases no markers until it reopens" {
  set_time_limit(3m)
  tab = open_pair()
  tab.click("I1 track")
  tab.click("Add shutdown")
  expect tab.is_disabled("Add shutdown")
  expect texts_at(tab, 120, ledger)[0] == "1,095" and texts_at(tab, 132, ledger)[0] == "1,095"
  expect texts_at(tab, 133, ledger)[0] == "1,104"
}

test "a shut producer captures no markers until it reopens" {
  set_time_limit(3m)
  tab = open_pair()
  tab.click("Producer P1")
  tab.click("Add shutdown")
  enter(tab, "Shutdown 1 end", "15")
  expect texts_at(tab, 120, ledger)[2] == "72" and texts_at(tab, 180, ledger)[2] == "72"

  // It's under water by then, so it pumps a month's worth of nothing else.
  expect texts_at(tab, 181, ledger)[2] is "80" | "81" | "82"
}

test "a new keyframe is ramped to from the one before, unless it's made a step" {
  set_time_limit(3m)
  tab = open_pair()
  tab.click("Injector I1")
  tab.click("Add keyframe")
  expect tab.is_disabled("Add keyframe")
  enter(tab, "Keyframe 2 rate", "540")
  expect tab.is_visible("That edit changed nothing before 0y 1m.")

  // The rates are 300, 302 … 538, which average 419.
  expect texts_at(tab, 120, ledger)[0] == "1,530"
  tab.type("Keyframe 2 approach", "step")
  expect texts_at(tab, 120, ledger) == ["1,095", "1,023", "72", "0"]
  tab.click("Remove keyframe 1")
  expect texts_at(tab, 120, ledger)[0] == "0"
}

fn flow_of(tab: BrowserTab, name: Str) -> Text? {
  tab.attribute(css("[data-well={name}] .flow-area"), "d")
}

test "the form moves, reshapes and removes just the keyframe or shutdown in its row" {
  set_time_limit(3m)
  tab = open_example("Shut-in producer")
  tab.click("P2 track")
  tab.click("Add keyframe")
  enter(tab, "Keyframe 3 rate", "404")
  tab.type("Keyframe 3 approach", "step")
  expect flow_of(tab, "P2") == "M0 140H72V400H120V404H240V0H0Z"

  // It takes its rate and its approach past its neighbor.
  enter(tab, "Keyframe 2 time", "10y 4m")
  expect flow_of(tab, "P2") == "M0 140H120V404H124V400H240V0H0Z"
  tab.type("Keyframe 3 approach", "ramp")
  expect flow_of(tab, "P2") == "M0 140H120V404H121V403H122V402H123V401H124V400H240V0H0Z"

  tab.click("P1 track")
  tab.type("Playhead", "180")
  tab.click("Add shutdown")
  enter(tab, "Shutdown 2 end", "17y")
  expect flow_of(tab, "P1") == "M0 260H72V0H156V260H180V0H204V260H240V0H0Z"
  tab.click("Remove shutdown 2")
  expect flow_of(tab, "P1") == "M0 260H72V0H156V260H240V0H0Z"
  expect tab.is_visible("That edit changed nothing before 15y 0m.")
}

test "times that make no sense are turned down, with a reason" {
  set_time_limit(3m)
  tab = open_example("Shut-in producer")
  tab.click("P2 track")
  enter(tab, "Keyframe 2 time", "0")
  expect tab.is_visible("P2 already has a keyframe at 0y 0m.")
  enter(tab, "Keyframe 2 time", "soon")
  expect tab.is_visible("Enter a time from 0 to 20 years, such as 6y 3m.")
  expect tab.value("Keyframe 2 time") == "6y 0m"

  tab.click("P1 track")
  enter(tab, "Shutdown 1 end", "6y")
  expect tab.is_visible("A shutdown has to end after it starts.")
  enter(tab, "Shutdown 1 start", "14.5")
  expect tab.is_visible("P1 shutdown: 14y 6m to 20y 0m")
}

test "a keyframe that's typed to 20y goes to the last month, and a shutdown can't start then" {
  set_time_limit(3m)
  tab = open_pair()
  tab.click("P1 track")
  tab.click("Add keyframe")
  enter(tab, "Keyframe 2 time", "20y")
  expect keyframes_of(tab, "P1") == ["300 at 0y 0m", "300 at 19y 11m"]
  tab.type("Playhead", "234")
  tab.click("Add shutdown")
  expect tab.is_visible("P1 shutdown: 19y 6m to 20y 0m")
  enter(tab, "Shutdown 1 start", "20y")
  expect tab.is_visible("A shutdown has to end after it starts.")
  expect tab.is_visible("P1 shutdown: 19y 6m to 20y 0m")
}
