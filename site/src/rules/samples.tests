// Plans and helpers that several files' tests share.
import ./field { Rock, Site }
import ./history { History }
import ./plan { CutLimit, Plan }
import ./schedule { Keyframe, Rate, Schedule, Shutdown }
import ./well { Role }

// Whether there's a cut, or a part of one, and it's as close to the true share as README.md says.
pub fn is_within_5_points(found: F64?, truth: F64) -> Bool {
  found is some(fraction) and (fraction - truth).abs() <= 0.05
}

// Wells at steady rates, each given by its role, east, south and rate.
pub fn steady_plan(rock: Rock, wells: [(Role, Int, Int, Rate)]) -> Plan {
  var plan = Plan()
  plan.rock = rock
  for (role, x, y, rate) in wells {
    _ = plan.add(role, Site { x, y }, Schedule.steady(rate)) catch _ { panic("no room") }
  }

  plan
}

// Wells at steady rates along the field's middle line, each given by its role, east and rate.
pub fn in_a_row(wells: [(Role, Int, Rate)]) -> Plan {
  steady_plan(Rock {}, wells.map(((role, x, rate)) => (role, x, 600, rate)))
}

pub const thick_rock = Rock { thickness: 30, porosity: 25 }

// Each producer catches only a few markers a year.
pub fn slow_trio() -> Plan {
  steady_plan(thick_rock, [
    (:injector, 900, 600, 400), (:producer, 1200, 600, 100), (:producer, 650, 450, 200),
  ])
}

// The producer is under water from its seventh year, and a marker is six months of what it pumps.
pub fn drowned_well() -> Plan {
  steady_plan(thick_rock, [(:injector, 900, 600, 400), (:producer, 1100, 600, 20)])
}

// The producer pumps 500 m³ a day, which is more than the three injectors put in. So within a few
// years it gets all their water: 30% of its flow is I1's, 10% I2's and 20% I3's.
pub fn uneven_trio() -> Plan {
  steady_plan(Rock {}, [
    (:injector, 900, 600, 150), (:injector, 1050, 520, 50), (:injector, 1050, 690, 100),
    (:producer, 1000, 600, 500),
  ])
}

// Two pairs that hardly disturb each other. I1 feeds P2, 100 m east, and I2 feeds P1, 150 m east.
pub fn crossed_pairs() -> Plan {
  in_a_row([
    (:injector, 200, 100), (:injector, 1650, 100), (:producer, 1800, 100), (:producer, 300, 100),
  ])
}

pub fn pair() -> Plan { in_a_row([(:injector, 700, 300), (:producer, 1300, 300)]) }

// The textbook's pair, in rock where only 55% of the pores carry flow.
pub fn ordinary_pair() -> Plan {
  var plan = pair()
  plan.rock = Rock { water_at_start: 20, oil_left_behind: 25 }
  plan
}

// A lone producer that pumps the field's movable pores in ten months.
pub fn fast_drain() -> Plan {
  rock = Rock { thickness: 5, porosity: 10, water_at_start: 20, oil_left_behind: 30 }
  steady_plan(rock, [(:producer, 1000, 600, 2000)])
}

// P1 drowns in its third year, and P2 gets its water years later.
pub fn near_and_far() -> Plan {
  steady_plan(Rock { water_at_start: 20, oil_left_behind: 25 }, [
    (:injector, 600, 600, 400), (:producer, 850, 450, 60), (:producer, 1400, 600, 340),
  ])
}

pub fn with_shutdown(take plan: Plan, from: Int, to: Int) -> Plan {
  plan.reschedule(well.producer(1), it => it.add_shutdown(Shutdown { from, to }))
  plan
}

pub fn with_limit(take plan: Plan, limit: CutLimit?) -> Plan {
  plan.cut_limit = limit
  plan
}

pub fn with_injector_held(take plan: Plan, from: Int, rate: Rate) -> Plan {
  plan.hold(well.injector(1), from, rate)
  plan
}

// Much of the injector's water goes over the boundary, and the producer can draw it back.
pub fn corner_pair() -> Plan {
  steady_plan(Rock {}, [(:injector, 160, 40, 1000), (:producer, 160, 270, 150)])
}

// The limit closes P1 in its third year.
pub fn limited_flood() -> Plan { with_limit(near_and_far(), 80) }

// The same, but P1's keyframes step up to 500 m³ a day at ten years.
pub fn limited_step() -> Plan {
  var plan = limited_flood()
  step = Keyframe { month: 120, rate: 500, approach: :step }
  plan.reschedule(well.producer(1), it => it.set_keyframe(step))
  plan
}

pub fn history_of(plan: Plan, until: Int = 240, take from: History = History()) -> History {
  var history = from
  history.rewind_for(plan)
  while history.end() < until { history.extend(plan) }
  history
}

// The second injector is too weak to release a marker, but its water reaches the producer.
pub fn unmarked_source() -> Plan {
  rock = Rock { thickness: 100, porosity: 40 }
  steady_plan(rock, [
    (:injector, 940, 600, 50), (:producer, 1000, 600, 100), (:injector, 1060, 600, 2),
  ])
}

const thicker_rock = Rock { thickness: 50, porosity: 25 }

// The producer is flooded in its seventeenth year, and never captures a marker.
pub fn markerless_flood() -> Plan {
  steady_plan(thicker_rock, [(:injector, 900, 600, 400), (:producer, 640, 590, 5)])
}

// Both injectors' water arrives years before any marker, I1's first.
pub fn late_markers() -> Plan {
  steady_plan(thicker_rock, [
    (:injector, 700, 600, 400), (:injector, 1110, 620, 400), (:producer, 900, 640, 20),
  ])
}
