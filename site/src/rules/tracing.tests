import math { tau }
import random
import ./field { Rock, Site }
import ./inlet { Inlet }
import ./plan { Conditions, OpenWell, Plan }
import ./samples { in_a_row, pair, steady_plan }
import ./sampling { Spot }
import ./schedule { Keyframe, Shutdown }
import ./well { injector, producer }

fn past_of(plan: Plan) -> Past {
  var past = Past()
  for month in 0..240 { past.add(plan.conditions_in(month)) }
  past
}

// A turn of 0 is east of the producer, a quarter is south, and a half is west.
fn pumped_from(past: Past, time: F64, turn: F64) -> WellId? {
  var steps = 0
  drop =
    Inlet(past, producer(1), time.to_int_clamped()).drop(Spot { part: time - time.floor(), turn })
  drop.trace(past, edit steps).source()
}

fn found_at(past: Past, x: F64, y: F64, time: F64) -> WellId? {
  var steps = 0
  Drop { at: Point { x, y }, time, span: 1.0 }.trace(past, edit steps).source()
}

// Water that comes in at an angle θ takes 3 (1 - θ cot θ) / sin² θ times Muskat's 82.6 months.
test "a pair's water comes in from each side when the textbook says" {
  past = past_of(pair())
  (turn, time) = each((0.5, 82.6), (0.375, 106.3), (0.7, 162.1))
  expect pumped_from(past, time * 0.997, turn) is none
  expect pumped_from(past, time * 1.003, turn) == injector(1)
}

test "a drop comes from the injector on its own side" {
  past = past_of(in_a_row([(:injector, 800, 300), (:producer, 1000, 600), (:injector, 1200, 300)]))
  expect pumped_from(past, 100.5, 0.45) == injector(1)
  expect pumped_from(past, 100.5, 0.05) == injector(2)
}

// The flow is along arcs. The one that comes in from 50° north of west bulges out by 47 m.
test "water that has been over the boundary doesn't count" {
  past = past_of(steady_plan(Rock {}, [(:injector, 900, 40, 300), (:producer, 1100, 40, 300)]))
  expect pumped_from(past, 200.5, 0.5 + 50.0 / 360.0) is none
  expect pumped_from(past, 200.5, 0.5 + 40.0 / 360.0) == injector(1)
  expect pumped_from(past, 200.5, 0.5 - 50.0 / 360.0) == injector(1)
}

type Meters = Int where 2 <= it <= 12
type Months = Int where 12 <= it <= 100

// The injector pushes for a hundred months, and the producer then draws the water back. Each
// well's rate fills 761 m² a month.
test "water counts if it turned back before the boundary, and not if after" (
  meters: Meters,
  drawn: Months,
) {
  var plan = steady_plan(Rock {}, [(:injector, 1000, 130, 50), (:producer, 1000, 200, 50)])
  plan.reschedule(injector(1), it => it.add_shutdown(Shutdown { from: 100, to: 240 }))
  plan.reschedule(producer(1), it => it.add_shutdown(Shutdown { from: 0, to: 100 }))
  past = past_of(plan)
  area = F64(drawn) * 50.0 * 365.25 / 12.0 / 2.0
  for turned_at in [F64(meters), -F64(meters)] {
    south = 200.0 - ((200.0 - turned_at).pow(2.0) - area / (tau / 2.0)).sqrt()
    expect (found_at(past, 1000.0, south, F64(100 + drawn)) == injector(1)) == (turned_at > 0.0)
  }
}

// The rates are 0, 1 … 199, less 50 … 59. That's 589,118 m³, which fills a disc of 306.2 m.
test "a lone injector's water fills its own volume, through a ramp and a shutdown" {
  var plan = in_a_row([(:injector, 1000, 0)])
  plan.reschedule(injector(1), it => it.set_keyframe(Keyframe { month: 200, rate: 200 }))
  plan.reschedule(injector(1), it => it.add_shutdown(Shutdown { from: 50, to: 60 }))
  past = past_of(plan)
  expect found_at(past, 1305.9, 600.0, 200.0) == injector(1)
  expect found_at(past, 1306.5, 600.0, 200.0) is none
}

// Where a point is after a month in which just one well, on the middle line, runs at 300 m³ a day.
fn pushed(point: Point, east: F64, sign: F64) -> Point {
  site = Point { x: east, y: 600.0 }
  square = (point - site).length_squared()
  site + (point - site) * (1.0 + sign * 300.0 * 365.25 / 12.0 / 2.0 / (tau / 2.0) / square).sqrt()
}

// The wells take turns, so each month's flow is radial. The first month's water reaches 38.12 m.
test "a careful trace tells water from oil at the very front, though the rates keep jumping" {
  var plan = pair()
  for month in 0..120 {
    shut = if month % 2 == 0 { producer(1) } else { injector(1) }
    plan.reschedule(shut, it => it.add_shutdown(Shutdown { from: month, to: month + 1 }))
  }

  (radius, source) = each((38.11, some(injector(1))), (38.13, none))
  var at = Point { x: 700.0 + radius * 0.8, y: 600.0 + radius * 0.6 }, steps = 0
  for month in 1..120 {
    at = if month % 2 == 0 { pushed(at, 700.0, 1.0) } else { pushed(at, 1300.0, -1.0) }
  }

  drop = Drop { at, time: 120.0, span: 1.0 }
  expect drop.trace(past_of(plan), edit steps, is_careful: true).source() == source
}

// One well runs alone for so many months. Its flow is radial, so each drop's path is known exactly.
type Turn { open: OpenWell, months: Int }

// Two injectors and two producers by the north boundary take turns, in bursts or long trickles.
fn drawn_turns(edit dice: random.Rng) -> List<Turn> {
  ids = [injector(1), producer(1), injector(2), producer(2)]
  sites = List.filled_by(4, index => Site {
    x: 700 + index * 120 + dice.below(60),
    y: 40 + dice.below(400),
  })

  List.filled_by(2 + dice.below(3), _ => {
    (index, is_burst) = (dice.below(4), dice.below(2) == 0)
    rate = if is_burst { 500 + dice.below(1501) } else { 20 + dice.below(100) }
    months = 1 + dice.below(if is_burst { 6 } else { 60 })
    Turn { open: OpenWell { id: ids[index], site: sites[index], rate }, months }
  })
}

// The rock has half a cubic meter of pores under each square meter. It's none for a close call,
// where the drop turned near the boundary, or was near the front of an injector's water.
fn exact_origin(turns: [Turn], end: Point) -> Origin? {
  var at = end
  for turn in turns.reversed() {
    site = turn.open.site.point()
    square = (at - site).length_squared()
    filled = F64(turn.open.rate * turn.months) * 365.25 / 12.0 / 0.5 / (tau / 2.0)
    is_injector = turn.open.id.role == :injector
    if is_injector and square < filled * 0.8 { return :water(turn.open.id) }
    if is_injector and square < filled * 1.2 { return none }
    at = site + (at - site) * (1.0 + (if is_injector { -filled } else { filled }) / square).sqrt()
    if field.clearance(at) < -20.0 { return :outside }
    if field.clearance(at) < 20.0 { return none }
  }

  :oil
}

test "however wells take turns, a drop is traced to where it truly came from" (seed: u32) {
  var dice = random.new(seed), past = Past(), steps = 0
  turns = drawn_turns(edit dice)
  for turn in turns {
    month = Conditions { rock: Rock { thickness: 5, porosity: 10 }, open: [turn.open] }
    for _ in 0..turn.months { past.add(month) }
  }

  var misses = 0
  time = F64(past.end())
  for _ in 0..500 {
    at = Point { x: 500.0 + dice.float() * 800.0, y: 1.0 + dice.float() * 600.0 }
    found = Drop { at, time, span: dice.float() * time }.trace(past, edit steps)
    if exact_origin(turns, at) is some(origin) and origin != found.origin { misses += 1 }
  }

  // The steps' own small errors misplace about one drop in two million by more than a close call.
  expect misses <= 1
}

test "a drop on top of a well is traced to an end" {
  past = past_of(pair())
  expect found_at(past, 700.0 + 1e-9, 600.0, 200.0) == injector(1)
  _ = found_at(past, 1300.0 + each(0.0, 1e-9, 1e-6), 600.0, 200.0)
}

// The step comes before any of these drops, but after some of their water went in.
test "a drop that's traced from last year's waypoint has the same source, in fewer steps" {
  var plan = pair()
  plan.reschedule(injector(1), it => it.set_keyframe(Keyframe {
    month: 30,
    rate: 400,
    approach: :step,
  }))

  past = past_of(plan)
  expect past.steady_since == 30
  spot = Spot { part: 0.5, turn: each(0.5, 0.4, 0.3, 0.1) }
  var full_steps = 0, saved_steps = 0
  var repeated = Inlet(past, producer(1), 36).drop(spot).trace(past, edit saved_steps)
  for month in 48..240 by 12 {
    repeated = repeated.a_year_later(past, edit saved_steps)
    expect repeated.source()
      == Inlet(past, producer(1), month).drop(spot).trace(past, edit full_steps).source()
  }

  expect saved_steps * 2 < full_steps
}
