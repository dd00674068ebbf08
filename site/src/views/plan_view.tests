import json
import test_tabs { BrowserTab, css }
import ../driver { enter, open_example, open_pair, open_saved, settle }
import ../pointer { Place, place_in }
import ../rules/field { Rock }
import ../rules/samples { steady_plan }

with test_tabs

fn on_plan(tab: BrowserTab, east: F64, south: F64 = 600.0) -> Place {
  place_in(tab, ".ground", east / 2000.0, south / 1200.0)
}

fn first_water(tab: BrowserTab) -> Text {
  settle(tab)
  tab.texts(css(".first-water td"))[1]
}

// At 250 m³ a day, Muskat's time for 300 m is 24.8 months.
test "wells go where they're placed, but not on top of each other" {
  set_time_limit(3m)
  tab = open_example("Empty field")
  tab.click("Add producer")
  pointer.click(tab, on_plan(tab, 1000.0, south: 300.0))
  expect first_water(tab) == "stays dry"
  tab.click("Add injector")
  pointer.click(tab, on_plan(tab, 990.0, south: 300.0))
  expect tab.is_visible("That's too close to P1. Keep wells 60 m apart.")
  pointer.click(tab, on_plan(tab, 700.0, south: 300.0))
  pointer.click(tab, on_plan(tab, 200.0, south: 900.0))
  expect tab.texts(css(".pin")) == ["P1", "I1"] and first_water(tab) == "2y 1m"
}

// Half the distance takes a quarter of 82.6 months.
test "the water follows a drag, which is one step to undo" {
  set_time_limit(3m)
  tab = open_pair()
  pointer.press(tab, on_plan(tab, 1300.0), through: [on_plan(tab, 1200.0), on_plan(tab, 1000.0)])
  expect first_water(tab) == "1y 9m"

  // This is on top of the injector, so the producer stays where it last fitted.
  pointer.release(tab, after: [on_plan(tab, 710.0)])
  tab.click("Undo")
  expect first_water(tab) == "6y 11m"
  tab.click("Redo")
  expect first_water(tab) == "1y 9m"
}

test "Escape abandons a drag, even if the pointer goes on moving" {
  set_time_limit(3m)
  tab = open_pair()
  pointer.press(tab, on_plan(tab, 1300.0), through: [on_plan(tab, 1000.0)])
  tab.press("escape")
  pointer.release(tab, after: [on_plan(tab, 900.0)])
  expect first_water(tab) == "6y 11m"
}

test "a well that's deleted in mid-drag stays deleted" {
  set_time_limit(3m)
  tab = open_pair()
  pointer.press(tab, on_plan(tab, 1300.0), through: [on_plan(tab, 1000.0)])
  tab.press("delete")
  pointer.release(tab, after: [on_plan(tab, 900.0)])
  expect tab.texts(css(".pin")) == ["I1"]
}

test "the keyboard can add and move wells, up to the limit" {
  set_time_limit(3m)
  tab = open_pair()
  for _ in 0..30 { tab.press_in("Producer P1", "left") }
  expect first_water(tab) == "1y 9m"
  for _ in 0..8 { tab.press_in("Add injector", "enter") }
  expect tab.count(css(".pin")) == 9 and tab.is_visible("A plan has room for 8 injectors.")
}

test "a well that the keyboard adds goes where there's most room, at 250 m³ a day" {
  set_time_limit(3m)
  tab = open_example("Empty field")
  for (button, name, east, south) in [
    ("Add injector", "I1", "200", "200"), ("Add producer", "P1", "1800", "1000"),
  ] {
    tab.press_in(button, "enter")
    expect tab.value("East (m)") == east and tab.value("South (m)") == south
    expect tab.is_visible("{name} keyframe: 250 at 0y 0m")
  }

  expect tab.count(css(".keyframe")) == 2 and first_water(tab) == "stays dry"
}

fn type_site(tab: BrowserTab, x: Int, y: Int) {
  enter(tab, "East (m)", "{x}")
  enter(tab, "South (m)", "{y}")
}

fn site_after(tab: BrowserTab, key: Str) -> (Text, Text) {
  tab.press_in("Injector I1", key)
  (tab.value("East (m)"), tab.value("South (m)"))
}

test "a nudge keeps a typed site's other coordinate, and stops at the range or another well" {
  set_time_limit(3m)
  tab = open_pair()
  tab.click("Injector I1")
  type_site(tab, 703, 604)
  expect site_after(tab, "right") == ("713", "604")
  expect site_after(tab, "up") == ("713", "594")
  type_site(tab, 45, 604)
  expect site_after(tab, "left") == ("40", "604")
  type_site(tab, 1235, 600)
  expect site_after(tab, "right") == ("1235", "600")
  expect tab.is_visible("That's too close to P1. Keep wells 60 m apart.")
}

test "each arrow moves a well 10 m that way, or as far as it can" {
  set_time_limit(3m)
  (east, south) = each((40, 41), (1957, 1153), (995, 605))
  tab = open_saved(json.encode(steady_plan(Rock {}, [(:injector, east, south, 0)])))
  tab.click("Injector I1")
  var x: Int = east, y: Int = south
  for key in ["left", "down", "right", "right", "up", "up"] {
    match key {
      "left" => x = max(x - 10, 40)
      "right" => x = min(x + 10, 1960)
      "up" => y = max(y - 10, 40)
      else => y = min(y + 10, 1160)
    }

    expect site_after(tab, key) == ("{x}", "{y}")
  }
}

test "a drag still rounds a typed site to 10 m" {
  set_time_limit(3m)
  tab = open_saved(json.encode(steady_plan(Rock {}, [(:injector, 703, 604, 0)])))
  pointer.drag(tab, on_plan(tab, 703.0, south: 604.0), [on_plan(tab, 900.0)])
  expect tab.value("East (m)") == "900" and tab.value("South (m)") == "600"
}
