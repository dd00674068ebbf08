import test_tabs { BrowserTab, css }
import ../driver { clock, enter, lines_of, open_example, open_pair, open_plan, seek, texts_at }
import ../rules/field { Rock }
import ../rules/months
import ../rules/samples {
  corner_pair, crossed_pairs, is_within_5_points, late_markers, markerless_flood, slow_trio,
  steady_plan, uneven_trio,
}

with test_tabs

const cuts = ".first-water td:last-child"
const sources = ".produced-water td"

// By the textbook, the cut is 28.1% over the tenth year and 48.8% over the last.
test "the pair's First water and water cut are reported" {
  tab = open_pair()
  expect tab.texts(css(".first-water td")) == ["P1", "6y 11m", "I1", "28%"]
  tab.click("Skip to the end")
  expect tab.texts(css(".first-water td")) == ["P1", "6y 11m", "I1", "49%"]
  tab.type("Playhead", "82")
  expect tab.texts(css(".first-water td")) == ["P1", "6y 11m", "I1", "0%"]
  expect tab.texts(css(".events li")) == ["6y 11m I1 reaches P1 still to come"]
  tab.click(css(".events button"))
  expect clock(tab) == "6y 11m" and tab.texts(css(".events li")) == ["6y 11m I1 reaches P1"]
}

// These are the page's own readings, and README.md quotes them.
test "Phased development ends with the same arrivals, cuts, markers and oil as ever" {
  set_time_limit(3m)
  tab = open_example("Phased development")
  tab.click("Skip to the end")
  expect tab.texts(css(".first-water td"))
    == ["P1", "5y 6m", "I2", "81%", "P2", "8y 9m", "I1", "72%", "P3", "10y 10m", "I3", "64%"]
  expect tab.texts(css(".ledger b")) == ["6,038", "3,879", "1,875", "284"]
  tab.click("Oil")
  expect tab.texts(css(".pumped tr:last-child td")) == ["Field", "3,400.2", "1,873.8", "319.8"]
  expect tab.texts(css(".figures b"))[0] == "70.8%"
}

// So are these.
test "in other rock and with a limit of 70, its three producers close in turn" {
  set_time_limit(3m)
  tab = open_example("Phased development")
  enter(tab, "Water at start (%)", "20")
  enter(tab, "Oil left behind (%)", "25")
  enter(tab, "Water-cut limit (%)", "70")
  expect texts_at(tab, 240, cuts) == ["no flow", "no flow", "no flow"]
  tab.click("Oil")
  expect tab.texts(css(".events li")) == ["8y 11m P1 closes", "9y 9m P2 closes", "11y 5m P3 closes"]
  expect tab.texts(css(".pumped tr:last-child td")) == ["Field", "1,701.4", "679.3", "82.3"]
  expect tab.texts(css(".figures b"))[0] == "44.3%"
}

test "sorting by water cut puts a producer with no flow last, either way" {
  set_time_limit(3m)
  tab = open_example("Phased development")
  expect texts_at(tab, 72, cuts) == ["5%", "no flow", "0%"]
  for order in ["P3 P1 P2", "P1 P3 P2"] {
    tab.click("Water cut")
    expect tab.texts(css(".first-water td:first-child")).join(" ") == order
  }
}

test "a five-spot's waters arrive together, and those that tie for first are all named" {
  tab = open_example("Five-spot")
  expect tab.texts(css(".first-water .well-chip")) == ["P1", "I1", "I2", "I3", "I4"]
  expect tab.texts(css(".events button")) == ["6y 6m", "6y 6m", "6y 6m", "6y 6m"]
}

// It takes 29.7 months to fill the pores within 120 m. In twenty years the producer pumps under a
// marker's worth.
test "a producer that's under water says since when, though it has had no marker" {
  rock = Rock { thickness: 100, porosity: 40 }
  tab = open_plan(steady_plan(rock, [(:injector, 900, 600, 2000), (:producer, 900, 720, 1)]))
  expect tab.texts(css(".first-water td")) == ["P1", "2y 6m", "I1", "100%"]
  expect tab.has_text(css(".report"), "A trickle, under a tenth of what a producer pumps, may be")
}

test "the table, the list and the track give the same arrivals, with or without markers" {
  tab = open_plan(late_markers())
  [first, second] = tab.texts(css(".events button")) else panic("two injectors arrive")
  expect 188 <= (months.parse(first) else 0) <= 193 and 211 <= (months.parse(second) else 0) <= 217
  expect tab.texts(css(".events .well-chip")) == ["I1", "P1", "I2", "P1"]
  expect tab.texts(css(".first-water td")) == ["P1", first, "I1", "0%"]
  expect tab.count(css("[data-well=P1] .drop")) == 2
  for (source, time) in [("I1", first), ("I2", second)] {
    tab.click("Water from {source} reaches P1 at {time}")
    expect clock(tab) == time and tab.count(css(".pin .cut[data-well={source}]")) == 1
    tab.type("Playhead", "{(months.parse(time) else 0) - 1}")
    expect tab.count(css(".pin .cut[data-well={source}]")) == 0
  }
}

test "a shut producer has no water cut" {
  tab = open_example("Shut-in producer")
  expect tab.texts(css(".first-water td"))[3] == "no flow"
}

fn fraction_in(reading: Str) -> F64? { F64(try reading.strip_suffix("%")?.to_int()) / 100.0 }

test "a producer has no water cut until it has pumped something" {
  tab = open_pair()
  expect texts_at(tab, 0, cuts) == ["no flow"] and texts_at(tab, 1, cuts) == ["0%"]
}

test "a wet producer isn't cured by a year's shutdown" {
  set_time_limit(3m)
  tab = open_pair()
  tab.click("P1 track")
  tab.click("Add shutdown")
  expect is_within_5_points(fraction_in(texts_at(tab, 119, cuts)[0]), 0.28)
  for time in 120..=132 { expect texts_at(tab, time, cuts) == ["no flow"] }
  expect is_within_5_points(fraction_in(texts_at(tab, 144, cuts)[0]), 0.39)
}

test "a producer reads its true cut years after its injector is held at 0" {
  set_time_limit(3m)
  tab = open_plan(corner_pair())
  tab.click("I1 track")
  tab.type("Playhead", "60")
  enter(tab, "Rate to hold", "0")
  for (time, truth) in [(180, 0.37), (184, 0.35), (192, 0.31)] {
    expect is_within_5_points(fraction_in(texts_at(tab, time, cuts)[0]), truth)
  }
}

fn yearly_cuts(tab: BrowserTab) -> List<List<Text>> {
  List.filled_by(21, year => texts_at(tab, year * 12, cuts))
}

test "a step in a rate changes only the later water cuts, and Undo brings them all back" {
  set_time_limit(3m)
  tab = open_plan(slow_trio())
  before = yearly_cuts(tab)
  tab.type("Playhead", "180")
  tab.click("P2 track")
  tab.click("Add keyframe")
  tab.type("Keyframe 2 approach", "step")
  enter(tab, "Keyframe 2 rate", "500")
  after = yearly_cuts(tab)
  expect after[..=15] == before[..=15]
  expect is_within_5_points(fraction_in(after[17][0]), 0.53)
    and is_within_5_points(fraction_in(after[17][1]), 0.52)
  tab.click("Undo")
  expect yearly_cuts(tab) == before
}

// What Arrivals and Sources say has happened by a time.
fn reports_at(tab: BrowserTab, time: Int) -> List<Text> {
  seek(tab, time)
  tab.click("Arrivals")
  arrived = tab.texts(css(".events li:not(.ahead)"))
  tab.click("Sources")
  arrived + tab.texts(css(".produced-water td, .injected-water td"))
}

test "moving a shutdown leaves the arrivals and shares that were reported before it" {
  set_time_limit(3m)
  tab = open_example("Shut-in producer")
  (at_start, later) = (reports_at(tab, 72), reports_at(tab, 84))
  expect at_start[0].ends_with("I1 reaches P1") and at_start.has("I1 100%")
  tab.click("P1 track")
  enter(tab, "Shutdown 1 start", "7y")
  expect tab.is_visible("That edit changed nothing before 6y 0m.")
  expect reports_at(tab, 72) == at_start and reports_at(tab, 84) != later
}

test "the pair's markers are counted by source, and the first took the straight way" {
  tab = open_pair()
  tab.click("Sources")
  expect tab.texts(css(".produced-water td")) == ["P1", "72", "I1 100%"]
  expect tab.texts(css(".injected-water td")) == ["I1", "1,023", "72", "0"]
  expect lines_of(tab, ".first-route")[0].all(((_, y)) => (y - 600.0).abs() < 25.0)
  routes = lines_of(tab, ".routes")
  expect routes.size > 10
    and routes.all(it => it[0] == (1300.0, 600.0) and it.last() == (700.0, 600.0))

  tab.type("Playhead", "82")
  expect tab.texts(css(".produced-water td")) == ["P1", "0", "no water so far"]
  expect tab.count(css(".routes")) == 0
}

test "from First water until a marker comes, Sources says that there's water" {
  tab = open_plan(markerless_flood())
  first_water = months.parse(tab.texts(css(".first-water td"))[1]) else panic("it stays dry")
  tab.click("Sources")
  for time in [192, first_water - 1] {
    expect texts_at(tab, time, sources) == ["P1", "0", "no water so far"]
  }

  for time in [first_water, 240] {
    expect texts_at(tab, time, sources) == ["P1", "0", "water, but no marker yet"]
  }

  expect tab.texts(css(".injected-water td")) == ["I1", "467", "0", "0"]
  expect tab.count(css(".routes")) == 0
}

test "once a marker has come, Sources counts just the markers" {
  tab = open_plan(late_markers())
  tab.click("Sources")
  expect texts_at(tab, 224, sources) == ["P1", "0", "water, but no marker yet"]
  expect texts_at(tab, 225, sources) == ["P1", "1", "I1 100%"]
}

test "a five-spot's producer gets a quarter of its water from each injector" {
  tab = open_example("Five-spot")
  tab.click("Sources")
  tab.click("Skip to the end")
  expect tab.texts(css(".share")) == ["I1 25%", "I2 25%", "I3 25%", "I4 25%"]
}

test "each producer's row, drop and share names its own injector" {
  tab = open_plan(crossed_pairs())
  expect tab.texts(css(".first-water td:not(:last-child)"))
    == ["P1", "1y 4m", "I2", "P2", "0y 7m", "I1"]
  expect tab.texts(css(".events li")) == ["0y 7m I1 reaches P2", "1y 4m I2 reaches P1"]
  expect tab.attribute(css("[data-well=P1] .drop"), "data-well") == "I2"
  expect tab.attribute(css("[data-well=P2] .drop"), "data-well") == "I1"
  tab.click("Sources")
  expect tab.texts(css(".share")) == ["I2 100%", "I1 100%"]
}

fn counts_in(tab: BrowserTab, selector: Str) -> List<Int> {
  tab.texts(css(selector)).filter_map(it => it.replace(",", "").to_int())
}

test "the ledger and both of Sources' tables count the same markers" {
  tab = open_plan(crossed_pairs())
  tab.click("Sources")
  tab.click("Skip to the end")
  [underground_1, produced_1, beyond_1, underground_2, produced_2, beyond_2] =
    counts_in(tab, ".injected-water td") else panic("two rows of three")
  expect counts_in(tab, ".produced-water td") == [produced_2, produced_1]

  // Twenty years at 100 m³ a day is 730,500 m³. Only I1 has its back to the boundary.
  expect underground_1 + produced_1 + beyond_1 == 730
    and underground_2 + produced_2 + beyond_2 == 730
  expect beyond_1 > 0 and beyond_2 == 0 and produced_1 > produced_2
  expect counts_in(tab, ".ledger b")
    == [1460, underground_1 + underground_2, produced_1 + produced_2, beyond_1 + beyond_2]
}

// All but a few of the markers have been captured, so the shares are those of the rates: 150, 50
// and 100.
test "unequal injectors have unequal shares" {
  tab = open_plan(uneven_trio())
  tab.click("Sources")
  tab.click("Skip to the end")
  expect tab.texts(css(".share")) == ["I1 50%", "I2 17%", "I3 33%"]
}

fn hectares_in(text: Str) -> F64 {
  (text.strip_suffix(" ha") else "").split(' ').list().last()?.to_float() else panic("no area")
}

fn hectares_inside(points: [(F64, F64)]) -> F64 {
  var twice = 0.0
  for index, (x, y) in points {
    (next_x, next_y) = points[(index + 1) % points.size]
    twice += x * next_y - next_x * y
  }

  twice / 20_000.0
}

// The textbook's water covers 51.2 ha after ten years and 83.1 after twenty. Counting whole cells
// along a front of 3 km can add up to half a cell's width, or 4 ha.
test "the pair's swept and never swept areas are reported and drawn" {
  tab = open_pair()
  tab.click("Sweep")
  [swept, unswept] = tab.texts(css(".areas dd")).map(it => hectares_in(it)) else panic("two areas")
  expect 51.2 < swept < 55.2 and 83.1 < 240.0 - unswept < 87.1
  expect hectares_in(tab.texts(css(".patches td")).filter(it => it.ends_with("ha"))[0]) == unswept
  expect tab.texts(css(".ground .patch-number")) == ["1"] and tab.count(css(".swept")) == 5
  expect (lines_of(tab, ".never-swept").sum(it => hectares_inside(it)) - unswept).abs() < 1.0
  expect (lines_of(tab, ".grid + .swept").sum(it => hectares_inside(it)) - swept).abs() < 1.0
}

test "an empty field's reports say so" {
  tab = open_example("Empty field")
  expect tab.is_visible("There are no producers yet.")
  tab.click("Sources")
  expect tab.is_visible("There are no injectors yet.")
  tab.click("Sweep")
  expect tab.texts(css(".areas dd")) == ["0% 0.0 ha", "100% 240.0 ha"]
}
