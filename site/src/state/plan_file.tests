import json
import test_tabs { BrowserTab, css, open_tab, wait }
import ../driver { enter, open_file, open_pair, open_plan, open_saved, settle }
import ../rules/plan { Plan }
import ../rules/samples { near_and_far }

with test_tabs

test "a plan outlasts a reload, and goes to another browser as a file" {
  tab = open_pair()
  tab.click("P1 track")
  tab.click("Add shutdown")
  tab.reload()
  tab.click("Download")

  other = open_tab("/", browser: "colleague")
  open_file(other, tab.downloads()[0].text())
  expect other.texts(css(".pin")) == ["I1", "P1 shut"]
}

test "a file that breaks a plan's rules changes nothing" {
  tab = open_pair()
  tab.click("Download")
  good = tab.downloads()[0].text()
  open_file(
    tab,
    each(
      "oil",
      `{}`,
      good.replace("1300", "700"),
      good.replace("producer", "injector"),
      good.replace(":300", ":-300"),
      good.replace(`"water_at_start":0`, `"water_at_start":41`),
      good.replace(`"oil_left_behind":0`, `"oil_left_behind":-1`),
      good.replace(`"wells"`, `"cut_limit":49,"wells"`),
      good.replace(`"wells"`, `"cut_limit":100,"wells"`),
      good.replace(`"wells"`, `"cut_limit":80.5,"wells"`),
      good.replace(`"keyframes":[`, `"keyframes":[{"month":9,"rate":1,"approach":"ramp"},`),
    ),
  )
  expect tab.is_visible("That file isn't a water flood plan.")
  expect tab.texts(css(".pin")) == ["I1", "P1"]
}

fn refusal_of(name: Str) -> Text {
  "That file wasn't opened, since it has the name \"{name}\" where a plan doesn't."
}

test "a file with a misspelled name is refused, and leaves the plan and Undo as they were" {
  set_time_limit(3m)
  tab = open_pair()
  enter(tab, "Water-cut limit (%)", "80")
  tab.click("P1 track")
  tab.click("Add shutdown")
  tab.click("Download")
  good = tab.downloads()[0].text()
  own = tab.stored(:local, "plan")
  for (name, misspelled) in [
    ("wells", "Wells"), ("shutdowns", "Shutdowns"), ("cut_limit", "Cut_limit"),
  ] {
    open_file(tab, good.replace(name, misspelled))
    expect tab.is_visible(refusal_of(misspelled)) and not tab.is_visible("Replace")
    expect tab.stored(:local, "plan") == own
  }

  tab.click("Undo")
  expect tab.count(css(".clip")) == 0
  open_file(tab, good)
  tab.click("Replace")
  expect tab.stored(:local, "plan") == own
}

// Every name that a plan has, twice over if it's in a list. No well pumps, so it's quick to open.
const fullest_file = `{"water_flood_plan":{`
  + `"rock":{"thickness":12,"porosity":25,"water_at_start":5,"oil_left_behind":6},"wells":[`
  + `{"id":{"role":"injector","number":1},"site":{"x":700,"y":600},"schedule":{"keyframes":[],`
  + `"shutdowns":[]}},{"id":{"role":"producer","number":2},"site":{"x":900,"y":500},"schedule":{`
  + `"keyframes":[{"month":0,"rate":0,"approach":"ramp"},{"month":9,"rate":0,"approach":"step"}],`
  + `"shutdowns":[{"from":1,"to":2},{"from":5,"to":7}]}}],"cut_limit":80}}`

fn expect_refusal(tab: BrowserTab, text: Str, name: Str) {
  open_file(tab, text)
  expect tab.is_visible(refusal_of(name)) and tab.is_disabled("Undo")
  wait(1m)
  expect not tab.is_visible(refusal_of(name))
}

test "any name that's misspelled, added or out of place is given, at any depth" {
  set_time_limit(3m)
  tab = open_saved(json.encode(Plan()))
  for at, byte in fullest_file.bytes {
    (before, after) = (fullest_file[..at], fullest_file[at..])
    if byte == '{' {
      // A plan has each of these names, but only in one place.
      extra = if after.starts_with(`{"month"`) { "rock" } else { "rate" }
      expect_refusal(tab, "{before}\{\"{extra}\":null,{after[1..]}", extra)
    } else if after.starts_with(`":`) {
      expect_refusal(tab, "{before}s{after}", "{before.cut_last('"').1 else ""}s")
    }
  }

  // It's given even if a value before it is wrong too.
  expect_refusal(tab, fullest_file.replace(":12", ":0").replace("cut_limit", "limit"), "limit")
  open_file(tab, fullest_file)
  tab.click("Download")
  expect tab.downloads()[0].text() == fullest_file
}

test "a file may still leave names out, or write a value as other programs do" {
  tab = open_saved(json.encode(Plan()))
  open_file(tab, `{"water_flood_plan":{"rock":{"thickness":12.0},"wells":null,"cut_limit":null}}`)
  expect tab.value("Thickness (m)") == "12" and tab.value("Porosity (%)") == "20"
  expect unmoving_and_limit(tab) == ["0", "0", ""]
}

fn unmoving_and_limit(tab: BrowserTab) -> List<Text> {
  ["Water at start (%)", "Oil left behind (%)", "Water-cut limit (%)"].map(it => tab.value(it))
}

test "the rock and the limit outlast a reload, and go in the file" {
  set_time_limit(3m)
  tab = open_plan(near_and_far())
  enter(tab, "Water-cut limit (%)", "80")
  tab.reload()
  tab.click("Download")
  other = open_tab("/", browser: "colleague")
  open_file(other, tab.downloads()[0].text())
  for it in [tab, other] {
    settle(it)
    expect unmoving_and_limit(it) == ["20", "25", "80"]
    expect it.texts(css("[data-well=P1] .closing")) == ["Closed at 2y 5m"]
  }
}

test "a plan from before the page had those three fields has 0, 0 and no limit" {
  earlier = `{"rock":{"thickness":12,"porosity":20},"wells":[]}`
  saved = open_saved(earlier)
  opened = open_tab("/", browser: "colleague")
  open_file(opened, "\{\"water_flood_plan\":{earlier}}")
  for it in [saved, opened] {
    expect it.value("Thickness (m)") == "12" and unmoving_and_limit(it) == ["0", "0", ""]
  }
}
