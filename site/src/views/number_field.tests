import json
import test_tabs { BrowserTab, css, wait }
import ../driver { enter, open_example, open_pair, open_saved }
import ../pointer { corner_of }
import ../rules/field { Rock }
import ../rules/samples { in_a_row, pair, steady_plan, with_limit }

with test_tabs

const number_fields: List<(Text, Int, Int)> = [
  ("Thickness (m)", 5, 100), ("Porosity (%)", 10, 40), ("East (m)", 40, 1960),
  ("South (m)", 40, 1160), ("Keyframe 1 rate", 0, 2000), ("Water at start (%)", 0, 40),
  ("Oil left behind (%)", 0, 40),
]

// With no injector, there's no flood to wait for.
fn open_field(label: Str) -> BrowserTab {
  rock = Rock { water_at_start: 5, oil_left_behind: 5 }
  tab = open_saved(json.encode(steady_plan(rock, [(:producer, 1000, 600, 140)])))
  if not tab.is_visible(label) { tab.click("P1 track") }
  tab
}

test "each number field gives its range for every kind of bad entry, however it's left" {
  set_time_limit(3m)
  (label, least, most) = each(number_fields)
  tab = open_field(label)
  before = tab.value(label)
  range = "from {least} to {most.with_commas()}."
  for typed in ["{least - 1}", "{most + 1}", "{least}.5", "1e1", "abc", "", "9".repeat(30)] {
    for key in ["enter", "tab"] {
      tab.type(label, typed)
      tab.press(key)
      expect tab.has_text(css("body"), range) and not tab.has_text(css("body"), "isn't valid")
      expect tab.value(label) == before and tab.is_disabled("Undo")
      wait(1m)
      expect not tab.has_text(css("body"), range)
    }
  }
}

test "each number field takes both ends of its range, as people write them, and follows Undo" {
  set_time_limit(3m)
  (label, least, most) = each(number_fields)
  tab = open_field(label)
  before = tab.value(label)
  enter(tab, label, " {least} ")
  enter(tab, label, most.with_commas())
  for (step, shown) in [
    ("Undo", "{least}"),
    ("Undo", before),
    ("Redo", "{least}"),
    ("Redo", "{most}"),
  ] {
    tab.click(step)
    expect tab.value(label) == shown
  }
}

const limit_field = "Water-cut limit (%)"

test "the limit takes both ends of its range or a blank, and follows Undo" {
  set_time_limit(3m)
  tab = open_field(limit_field)
  for typed in [" 50 ", "99", " "] { enter(tab, limit_field, typed) }
  expect tab.value(limit_field) == ""
  for shown in ["99", "50", ""] {
    tab.click("Undo")
    expect tab.value(limit_field) == shown
  }

  expect tab.is_disabled("Undo")
}

test "every kind of field takes a leading zero or plus, but no decimals or percent sign" {
  set_time_limit(3m)
  tab = open_example("Empty field")
  (label, saved_as, refusal) = each(
    ("Thickness (m)", "thickness", "Thickness (m) has to be a whole number from 5 to 100."),
    (limit_field, "cut_limit", "{limit_field} has to be blank, or a whole number from 50 to 99."),
    ("Rate to hold", "rate", "The rate to hold has to be a whole number from 0 to 2,000."),
  )
  if not tab.is_visible(label) { tab.press_in("Add producer", "enter") }
  before = tab.stored(:local, "plan")
  for typed in ["060", "+60"] {
    enter(tab, label, typed)
    expect (tab.stored(:local, "plan") else "").contains("\"{saved_as}\":60")
    tab.click("Undo")
  }

  for typed in ["60.0", "6,0", "60%"] {
    enter(tab, label, typed)
    expect tab.is_visible(refusal) and tab.stored(:local, "plan") == before
    if label == limit_field { expect tab.value(label) == "" }
    wait(1m)
    expect not tab.is_visible(refusal)
  }
}

test "a refused entry doesn't blank a limit, however it's left" {
  set_time_limit(3m)
  tab = open_saved(json.encode(with_limit(in_a_row([(:producer, 1000, 140)]), 80)))
  for typed in ["49", "100", "80.5", "8e1", "abc", "9".repeat(30)] {
    for key in ["enter", "tab"] {
      tab.type(limit_field, typed)
      tab.press(key)
      expect tab.is_visible("{limit_field} has to be blank, or a whole number from 50 to 99.")
      expect tab.value(limit_field) == "80" and tab.is_disabled("Undo")
      wait(1m)
    }
  }
}

test "a typed limit is kept when a click takes its field away" {
  set_time_limit(3m)
  tab = open_field(limit_field)
  tab.type(limit_field, "75")
  pointer.click(tab, corner_of("P1 track"))
  tab.click("Deselect")
  expect tab.value(limit_field) == "75"
}

test "a refused entry gets its range when a click takes its field away" {
  set_time_limit(3m)
  tab = open_saved(json.encode(pair()))
  tab.click("I1 track")
  tab.type("Keyframe 1 rate", each("2001", "abc"))
  pointer.click(tab, corner_of("P1 track"))
  expect tab.is_visible("Keyframe 1 rate has to be a whole number from 0 to 2,000.")
  expect not tab.has_text(css("body"), "isn't valid") and tab.is_disabled("Undo")
}

test "a rate that's left in its field goes to its own well, if it's a rate at all" {
  set_time_limit(3m)
  tab = open_pair()
  (typed, kept) = each(("75", "75"), ("2001", "300"), ("-5", "300"), ("", "300"))
  tab.click("I1 track")
  tab.type("Keyframe 1 rate", typed)
  tab.click("Producer P1")
  expect tab.texts(css(".head .rate")) == [kept, "300"] and tab.value("Keyframe 1 rate") == "300"
}
