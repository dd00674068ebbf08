import test_tabs { BrowserTab, css }
import ../driver { open_plan }
import ../rules/samples { fast_drain, near_and_far, pair, with_shutdown }

with test_tabs

// The first year is 1.
fn bar_of(tab: BrowserTab, year: Int) -> Text { tab.name_of(css(".year:nth-child({year})")) }

// A year at 300 m³ a day is 109,575 m³.
test "the chart has all twenty years, and one in which the producer is shut is empty" {
  tab = open_plan(with_shutdown(pair(), 120, 132))
  tab.click("Oil")
  tab.click("Back to the start")
  expect tab.count(css(".year")) == 20
  expect tab.texts(css(".volumes span")) == ["120.0", "60.0", "0.0"]
  expect bar_of(tab, 1) == "0y to 1y: 109.6 oil, 0.0 water, 0.0 outside"
  expect bar_of(tab, 11) == "10y to 11y: 0.0 oil, 0.0 water, 0.0 outside"
  expect not bar_of(tab, 10).contains(" 0.0 water") and not bar_of(tab, 12).contains(" 0.0 water")
}

test "the chart is of the selected producer, or else the field" {
  tab = open_plan(near_and_far())
  tab.click("Oil")
  for (track, title, first_year) in [
    ("P1 track", "P1", "21.9"), ("P2 track", "P2", "124.2"), ("I1 track", "The field", "146.1"),
  ] {
    tab.click(track)
    expect tab.is_visible("{title} in each year, thousand m³")
    expect bar_of(tab, 1) == "0y to 1y: {first_year} oil, 0.0 water, 0.0 outside"
  }
}

// The first year has about 538 of oil and 192 of outside, on a scale of 800.
test "a year's volumes are stacked to scale, and the playhead is marked" {
  set_time_limit(3m)
  tab = open_plan(fast_drain())
  tab.click("Oil")
  tab.type("Playhead", "60")
  plot = tab.bounding_box(css(".plot"))
  [oil, water, outside] = tab.bounding_boxes(css(".year:first-child i")) else panic("three parts")
  expect tab.texts(css(".volumes span"))[0] == "800.0" and water.height == 0.0
  expect (oil.height / plot.height * 800.0 - 538.0).abs() < 22.0
  expect (outside.height / plot.height * 800.0 - 192.0).abs() < 22.0
  expect (oil.y + oil.height - plot.y - plot.height).abs() < 0.5
  expect (outside.y + outside.height - oil.y).abs() < 0.5
  expect (tab.bounding_box(css(".now")).x - plot.x - plot.width / 4.0).abs() < 1.0
}
