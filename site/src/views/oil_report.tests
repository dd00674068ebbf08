import test_tabs { BrowserTab, css }
import ../driver { clock, enter, open_example, open_pair, open_plan, settle, texts_at }
import ../rules/samples { fast_drain, limited_flood, near_and_far, with_limit }

with test_tabs

const pumped = ".pumped td"

fn numbers_in(cells: [Text]) -> List<F64> { cells.filter_map(it => it.replace(",", "").to_float()) }

test "the pair's oil in place, totals and recovery follow the playhead" {
  tab = open_pair()
  tab.click("Oil")
  expect texts_at(tab, 0, pumped) == ["P1", "0.0", "0.0", "0.0", "Field", "0.0", "0.0", "0.0"]
  expect texts_at(tab, 60, pumped) == ["P1", "547.9", "0.0", "0.0", "Field", "547.9", "0.0", "0.0"]
  expect tab.texts(css(".figures b")) == ["11.4%", "4,800.0"]

  // By the textbook there's 1,661 of oil, which is 34.6%, and 530 of water.
  [oil, water, outside, ..] = numbers_in(texts_at(tab, 240, pumped)) else panic("a row of three")
  expect (oil + water + outside - 2191.5).abs() < 0.11 and (water - 530.0).abs() < 10.0
  expect tab.texts(css(".figures b"))[0] == "{(oil / 48.0).to_fixed(1)}%"
}

test "what's drawn in over the boundary is neither oil nor water" {
  tab = open_plan(fast_drain())
  tab.click("Oil")
  expect texts_at(tab, 4, pumped)[..4] == ["P1", "243.5", "0.0", "0.0"]
  expect tab.texts(css(".figures b")) == ["25.4%", "960.0"]
  expect texts_at(tab, 240, pumped)[..4] == ["P1", "600.0", "0.0", "14,010.0"]
  expect tab.has_text(css(".report"), "It could be oil or water, and counts as neither.")
}

test "the field's row adds up the producers'" {
  tab = open_plan(near_and_far())
  tab.click("Oil")
  figures = numbers_in(texts_at(tab, 240, pumped))
  expect tab.texts(css(".pumped td:first-child")) == ["P1", "P2", "Field"]
  expect (figures[0] - 34.0).abs() < 13.0 and (figures[1] - 405.0).abs() < 13.0
  for column in 0..3 {
    expect (figures[column] + figures[column + 3] - figures[column + 6]).abs() < 0.11
  }
}

test "a field with no producers has its oil still in place" {
  tab = open_example("Empty field")
  tab.click("Oil")
  expect texts_at(tab, 240, pumped) == ["Field", "0.0", "0.0", "0.0"]
  expect tab.texts(css(".figures b")) == ["0.0%", "4,800.0"]
}

test "a closing is listed, and its time moves the playhead" {
  set_time_limit(3m)
  tab = open_plan(limited_flood())
  tab.click("Oil")
  tab.click("Back to the start")
  expect tab.texts(css(".events li")) == ["2y 5m P1 closes still to come"]
  tab.click("2y 5m")
  expect clock(tab) == "2y 5m" and tab.texts(css(".events li")) == ["2y 5m P1 closes"]
  enter(tab, "Water-cut limit (%)", "")
  settle(tab)
  expect not tab.has_text(css(".report"), "Closings")
}

test "a limit that closes nothing says so" {
  tab = open_plan(with_limit(fast_drain(), 50))
  tab.click("Oil")
  expect tab.is_visible("No producer reaches it.")
}
