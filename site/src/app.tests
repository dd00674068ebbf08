import test_tabs { css, wait }
import ./driver { clock, lines_of, open_example, open_pair }

with test_tabs

test "it plays a year and a half a second, stops at the end, and then starts over" {
  tab = open_example("Empty field")
  tab.click("Play")
  wait(2050ms)
  tab.click("Pause")
  wait(1s)
  expect clock(tab) == "13y 0m"
  tab.click("Play")
  wait(6s)
  expect clock(tab) == "20y 0m"
  tab.click("Play")
  expect clock(tab) == "0y 0m"
}

// Ten years at 300 m³ a day is 1,095,750 m³.
test "the ledger adds up, and the plan has a dot for each marker that's underground" {
  tab = open_pair()
  [released, underground, produced, beyond] = tab.texts(css(".ledger b"))
      .filter_map(it => it.replace(",", "").to_int())
    else panic("the ledger has four figures")
  expect released == 1095 and beyond == 0 and underground + produced == released

  // The textbook's water cut adds up to 71.9 markers by now.
  expect produced == 72
  expect lines_of(tab, "[data-well=I1] .markers").size == underground

  tab.click("Back to the start")
  expect tab.texts(css(".ledger b")) == ["0", "0", "0", "0"] and tab.count(css(".markers")) == 0
}

test "in a five-spot, each injector's color stays in its own quarter" {
  tab = open_example("Five-spot")
  for part in ["[data-well=I2] .markers", "[data-well=I2] .tails", ".pool[data-well=I2]"] {
    points = lines_of(tab, part).flat_map(it => it)
    expect points.size > 50 and points.all(((x, y)) => x >= 1000.0 and y <= 600.0)
  }
}
