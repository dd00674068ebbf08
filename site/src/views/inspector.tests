import json
import test_tabs { css }
import ../driver { enter, ledger, open_example, open_pair, open_saved, settle, texts_at }
import ../rules/samples { pair }

with test_tabs

// Muskat's time of 82.6 months goes with the thickness, the porosity and the distance squared.
test "the rock and the sites set First water" {
  set_time_limit(3m)
  tab = open_pair()
  enter(tab, "Thickness (m)", "20")
  enter(tab, "Porosity (%)", "25")
  tab.click("P1 track")
  enter(tab, "South (m)", "900")
  enter(tab, "East (m)", "1000")
  tab.click("I1 track")
  enter(tab, "South (m)", "900")
  settle(tab)
  expect tab.texts(css(".events button")) == ["4y 4m"]
}

test "the pores that carry no flow bring First water forward, and make the markers smaller" {
  set_time_limit(3m)
  tab = open_pair()
  enter(tab, "Water at start (%)", "20")
  enter(tab, "Oil left behind (%)", "25")
  expect texts_at(tab, 240, ledger)[0] == "3,984" and tab.texts(css(".events button")) == ["3y 10m"]
  tab.click("Sources")
  expect tab.is_visible("One marker is 550 m³ of water.")
}

test "the field's rates leave out a shut well" {
  set_time_limit(3m)
  tab = open_example("Phased development")
  tab.type("Playhead", "60")
  expect tab.texts(css(".totals b")) == ["858", "490"]
}

test "a typed site that's too close to another well doesn't stay in its field" {
  set_time_limit(3m)
  tab = open_saved(json.encode(pair()))
  tab.click("I1 track")
  enter(tab, "East (m)", "1250")
  expect tab.is_visible("That's too close to P1. Keep wells 60 m apart.")
  expect tab.value("East (m)") == "700"
}
