import test_tabs { BrowserTab, css, wait }
import ../driver { clock, enter, open_example, open_pair, open_plan, seek, settle }
import ../pointer { place_in }
import ../rules/samples {
  drowned_well, limited_step, markerless_flood, uneven_trio, unmarked_source, with_limit,
  with_shutdown,
}

with test_tabs

test "the tracks and the plan show each well's state at the playhead" {
  tab = open_example("Phased development")
  tab.type("Playhead", "60")
  expect clock(tab) == "5y 0m"
  expect tab.texts(css(".head b")) == ["I1", "I2", "I3", "P1", "P2", "P3"]
  expect tab.texts(css(".head .rate")) == ["300", "290", "268", "330", "shut", "160"]
  expect tab.texts(css(".pin.idle")) == ["P2 shut"]
  tab.type("Playhead", "24")
  expect tab.texts(css(".head .rate")) == ["215", "290", "160", "330", "270", "0"]
  expect tab.texts(css(".pin.idle")) == ["P3"]
}

test "scrubbing stops the playing" {
  tab = open_pair()
  tab.click("Play")
  tab.type("Playhead", "7")
  wait(1s)
  expect clock(tab) == "0y 7m"
}

test "a track draws its steps, and a gap for a shutdown" {
  tab = open_example("Shut-in producer")
  expect tab.attribute(css("[data-well=P1] .graph"), "viewBox") == "0 0 240 400"
  expect tab.attribute(css("[data-well=P1] .flow-area"), "d") == "M0 260H72V0H156V260H240V0H0Z"
  expect tab.attribute(css("[data-well=P1] .curve"), "d") == "M0 260H240"
  expect tab.attribute(css("[data-well=P2] .curve"), "d") == "M0 140H72V400H240"
}

// The textbook's water cut for the last year is 48.8%, or 146 m³ a day.
test "a producer's track and ring fill with water, from its First water on" {
  tab = open_pair()
  tab.click("Water from I1 reaches P1 at 6y 11m")
  expect clock(tab) == "6y 11m"

  band = tab.attribute(css("[data-well=P1] .band[data-well=I1]"), "d") else ""
  expect band.starts_with("M0 0H82V")
  last_rate = (band.strip_suffix("H240V0H0Z") else "").cut_last('V').1?.to_int() else 0
  expect (last_rate - 146).abs() <= 3

  tab.click("Skip to the end")
  dashes = tab.attribute(css(".pin .cut[data-well=I1]"), "stroke-dasharray") else ""
  expect ((dashes.cut(' ').0.to_float() else 0.0) - 48.8).abs() < 0.9
}

test "a producer that pumps only water has a full track and a full ring" {
  tab = open_plan(drowned_well())
  band = tab.attribute(css("[data-well=P1] .band[data-well=I1]"), "d") else ""
  expect band.ends_with("V20H240V0H0Z")
  expect tab.attribute(css(".pin .cut[data-well=I1]"), "stroke-dasharray") == "100 100"
}

test "water that no marker came with is still in the track and the ring" {
  tab = open_plan(unmarked_source())
  tab.click("Skip to the end")
  expect tab.count(css(".drop")) == 2
  expect tab.count(css("[data-well=P1] .band")) == 2 and tab.count(css(".pin .cut")) == 2
}

fn attributes(tab: BrowserTab, selector: Str, name: Str) -> List<Text> {
  List.filled_by(tab.count(css(selector)), index => {
    nth = css("{selector}:nth-child({index + 1} of {selector})")
    tab.attribute(nth, name) else panic("it has no such attribute")
  })
}

fn are_within(tolerance: F64, found: [F64], wanted: [F64]) -> Bool {
  found.size == wanted.size
    and List.filled_by(found.size, i => found[i] - wanted[i]).all(it => it.abs() <= tolerance)
}

fn number_in(text: Str) -> F64 { text.to_float() else panic("it isn't a number") }

// The injectors put in 150, 50 and 100 m³ a day. A steady cut is usually within 2 points, which
// is 10 m³ a day here.
test "several injectors' bands are stacked, with the tallest painted first" {
  tab = open_plan(uneven_trio())
  expect attributes(tab, ".band", "data-well") == ["I3", "I2", "I1"]
  tops = attributes(tab, ".band", "d").map(it => {
    number_in((it.strip_suffix("H240V0H0Z") else "").cut_last('V').1 else "")
  })

  expect are_within(10.0, tops, [300.0, 200.0, 150.0])
}

test "several injectors' arcs follow each other round the ring, clockwise from its top" {
  tab = open_plan(uneven_trio())
  expect attributes(tab, ".cut", "data-well") == ["I1", "I2", "I3"]
  expect attributes(tab, ".cut", "pathLength") == ["100", "100", "100"]
  lengths = attributes(tab, ".cut", "stroke-dasharray")
    .map(it => { number_in(it.strip_suffix(" 100") else "") })

  expect are_within(2.0, lengths, [30.0, 10.0, 20.0])

  // Each begins where the last one ends, but for rounding to a whole degree.
  turns = attributes(tab, ".cut", "transform").map(it => {
    number_in(it.strip_prefix("rotate(")?.strip_suffix(")") else "")
  })

  starts = turns.map(degrees => (degrees + 90.0) / 3.6)
  expect are_within(0.25, starts, [0.0, lengths[0], lengths[0] + lengths[1]])
  expect tab.texts(css(".first-water td:last-child")) == ["{lengths.sum().to_fixed(0)}%"]
}

// The tracks' rates, the idle pins, the field's rates and P1's cut.
fn state_at(tab: BrowserTab, time: Int) -> List<Text> {
  seek(tab, time)
  [".head .rate", ".pin.idle", ".totals b", ".first-water tr:first-child td:last-child"].map(
    it => tab.texts(css(it)).join(" ")
  )
}

test "a closed producer is shown as shut whatever its keyframes say, until the limit is blanked" {
  set_time_limit(3m)
  tab = open_plan(limited_step())
  expect tab.texts(css(".closing")) == ["Closed at 2y 5m"] and tab.count(css(".clip")) == 0
  expect state_at(tab, 28)[..3] == ["400 60 340", "", "400 400"]
  for time in [29, 120, 240] {
    expect state_at(tab, time) == ["400 closed 340", "P1 closed", "400 340", "no flow"]
  }

  expect tab.attribute(css("[data-well=P1] .flow-area"), "d") == "M0 60H29V0H240V0H0Z"
  expect (tab.attribute(css("[data-well=P1] .band"), "d") else "").ends_with("H29V0H240V0H0Z")
  expect tab.attribute(css("[data-well=P1] .curve"), "d") == "M0 60H120V500H240"

  enter(tab, "Water-cut limit (%)", "")
  expect state_at(tab, 120)[..3] == ["400 500 340", "", "400 840"]
  expect tab.count(css(".closing, .clip")) == 0
}

test "a closing at the very end shows there, and not a month before" {
  tab = open_plan(with_limit(with_shutdown(markerless_flood(), 180, 239), 90))
  expect state_at(tab, 239)[..3] == ["400 5", "", "400 5"]
  expect state_at(tab, 240) == ["400 closed", "P1 closed", "400 0", "no flow"]
  tab.click("P1 track")
  expect tab.is_visible("The water-cut limit closes it for good at 20y 0m.")
}

test "dragging a closing only scrubs" {
  set_time_limit(3m)
  tab = open_plan(limited_step())
  saved = tab.stored(:local, "plan")
  backdrop = "[data-well=P1] .backdrop"
  pointer.drag(tab, place_in(tab, backdrop, 0.15, 0.6), [place_in(tab, backdrop, 0.4, 0.6)])
  expect clock(tab) == "8y 0m" and tab.stored(:local, "plan") == saved
  expect tab.texts(css(".closing")) == ["Closed at 2y 5m"]
}

fn expect_green_until(tab: BrowserTab, time: Int) {
  expect tab.is_visible("That edit changed nothing before {months.label(time)}.")
  ruler = tab.bounding_box(css(".ticks"))
  expect (tab.bounding_box(css(".unchanged")).width / ruler.width * 240.0 - F64(time)).abs() < 0.2
}

test "after a change of limit, the green line ends at the first closing that differs" {
  set_time_limit(3m)
  tab = open_plan(limited_step())
  enter(tab, "Water-cut limit (%)", "90")
  settle(tab)
  expect_green_until(tab, 29)
  later = months.parse(tab.texts(css(".closing"))[0].replace("Closed at ", "")) else 0
  expect 30 <= later <= 37

  tab.click("Undo")
  settle(tab)
  expect tab.value("Water-cut limit (%)") == "80"
  expect tab.texts(css(".closing")) == ["Closed at 2y 5m"]
  expect_green_until(tab, 29)

  // The second of these doesn't wait for the first to be worked out.
  for typed in ["90", ""] { enter(tab, "Water-cut limit (%)", typed) }
  settle(tab)
  expect_green_until(tab, later)
}
