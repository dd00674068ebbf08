import json
import test_tabs { css, role, wait }
import ./driver { clock, enter, lines_of, open_example, open_pair, open_saved, settle }
import ./rules/examples { Example }

with test_tabs

// Step 2's table is read back in report.tests.
test "README.md's worked example runs as shown" {
  set_time_limit(3m)
  tab = open_example("Phased development")
  tab.click("Skip to the end")
  tab.click("Sources")
  expect tab.texts(css(".produced-water td"))[..3] == ["P1", "715", "I1 37% I2 38% I3 25%"]
  tab.click("Sweep")
  expect tab.texts(css(".areas b"))[1] == "18%"
  tab.click("Oil")
  expect tab.texts(css(".figures b"))[0] == "70.8%"

  tab.click("Back to the start")
  for _ in 0..2 { tab.press("shift+right") }
  tab.click("Injector I2")
  expect tab.is_visible("Hold from 2y 0m") and tab.value("Keyframe 1 rate") == "290"
  enter(tab, "Rate to hold", "150")
  expect tab.is_visible("That edit changed nothing before 2y 0m.")

  settle(tab)
  tab.click("Skip to the end")
  expect tab.texts(css(".figures b"))[0] == "73.3%"
  tab.click("Arrivals")
  expect tab.texts(css(".first-water td"))[..4] == ["P1", "6y 4m", "I2", "73%"]
  tab.click("Undo")
  settle(tab)
  expect tab.texts(css(".first-water td"))[..4] == ["P1", "5y 6m", "I2", "81%"]
}

test "it plays a year and a half a second, stops at the end, and then starts over" {
  tab = open_example("Empty field")
  tab.click("Play")
  wait(2050ms)
  tab.click("Pause")
  wait(1s)
  expect clock(tab) == "13y 0m"
  tab.click("Play")
  wait(6s)
  expect clock(tab) == "20y 0m"
  tab.click("Play")
  expect clock(tab) == "0y 0m"
}

// Ten years at 300 m³ a day is 1,095,750 m³.
test "the ledger adds up, and the plan has a dot for each marker that's underground" {
  tab = open_pair()
  [released, underground, produced, beyond] = tab.texts(css(".ledger b"))
      .filter_map(it => it.replace(",", "").to_int())
    else panic("the ledger has four figures")
  expect released == 1095 and beyond == 0 and underground + produced == released

  // The textbook's water cut adds up to 71.9 markers by now.
  expect produced == 72
  expect lines_of(tab, "[data-well=I1] .markers").size == underground

  tab.click("Back to the start")
  expect tab.texts(css(".ledger b")) == ["0", "0", "0", "0"] and tab.count(css(".markers")) == 0
}

test "in a five-spot, each injector's color stays in its own quarter" {
  tab = open_example("Five-spot")
  for part in ["[data-well=I2] .markers", "[data-well=I2] .tails", ".pool[data-well=I2]"] {
    points = lines_of(tab, part).flat_map(it => it)
    expect points.size > 50 and points.all(((x, y)) => x >= 1000.0 and y <= 600.0)
  }
}

test "the shortcuts do what the help says" {
  tab = open_pair()
  tab.click("Injector I1")
  tab.press("p")
  expect tab.is_visible("Pause")
  for key in ["p", "delete", "shift+right", "left"] { tab.press(key) }
  expect clock(tab) == "10y 11m" and tab.count(css(".pin")) == 1
  tab.press("ctrl+z")
  expect tab.count(css(".pin")) == 2
  tab.press("?")
  expect tab.is_visible(role(:dialog, "How it works"))
}

test "Shift and an arrow skip a year after a click on a well, and don't move the well" {
  tab = open_pair()
  tab.click("Producer P1")
  tab.press("shift+right")
  expect tab.value("East (m)") == "1300" and clock(tab) == "11y 0m"
}

test "only a plain arrow or Delete edits the piece that has the focus" {
  set_time_limit(3m)
  tab = open_saved(json.encode(Example.shut_in.plan()))
  piece = each("Producer P1", "P2 keyframe: 400 at 6y 0m", "P1 shutdown: 6y 0m to 13y 0m")
  for modifier in ["shift", "ctrl", "alt", "meta"] {
    for key in ["left", "right", "up", "down", "delete", "backspace"] {
      tab.press_in(piece, "{modifier}+{key}")
      expect tab.is_disabled("Undo")
    }
  }

  tab.press_in(piece, "right")
  expect tab.is_enabled("Undo")
}

test "a key that a tab or a menu uses doesn't also move the playhead" {
  tab = open_pair()
  tab.press_in("Arrivals", "right")
  tab.click("Examples")
  tab.press_in("Empty field", "space")
  wait(1s)
  expect tab.is_visible("There are no injectors yet.") and clock(tab) == "10y 0m"
}

test "neither the page nor a table is cut off, on a laptop or a phone" {
  set_time_limit(3m)
  tab = open_example("Shut-in producer")
  for width in [1280, 375] {
    tab.resize(width, 800)
    for topic in ["Arrivals", "Sources", "Sweep", "Oil"] {
      tab.click(topic)
      expect not tab.overflows_horizontally(css("html"))
      expect tab.bounding_boxes(css("table")).all(it => it.x + it.width < F64(width))
    }
  }
}

test "random use never breaks the page" {
  set_time_limit(3m)
  tab = open_pair()
  tab.click(each("I1 track", "P1 track", "Sources"))
  tab.run_random_steps(80)
}
