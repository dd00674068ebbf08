// Plans that are drawn at random, each kind to try one thing that the page finds hard.
import random
import ./field { Rock, Site }
import ./plan { Plan }
import ./samples { steady_plan }
import ./schedule { Approach, Keyframe, Schedule, Shutdown }
import ./well { Role }

// Small numbers are as likely as large ones, by their number of digits.
pub fn up_to(edit dice: random.Rng, low: Int, high: Int) -> Int {
  (F64(low) * (F64(high) / F64(low)).pow(dice.float())).round().to_int_clamped()
}

// Up to five wells, near enough for water to get about, and sometimes near the boundary. They have
// steady rates, or else ramps, steps and shutdowns.
pub fn drawn_plan(edit dice: random.Rng) -> Plan {
  var plan = Plan()
  plan.rock = Rock { thickness: up_to(edit dice, 5, 100), porosity: 10 + dice.below(31) }
  (room, changes) = (up_to(edit dice, 150, 700), dice.below(4))
  (west, north) = (40 + dice.below(600), 40 + dice.below(400))
  for role in [Role.injector, :producer, :producer, :injector, :producer] {
    var track = Schedule.steady(up_to(edit dice, if role == :injector { 50 } else { 5 }, 2000))
    for _ in 0..dice.below(changes + 1) {
      approach = Approach.all[dice.below(2)]
      track.set_keyframe(Keyframe {
        month: dice.below(240),
        rate: up_to(edit dice, 1, 2000),
        approach,
      })

      from = dice.below(216)
      track.add_shutdown(Shutdown { from, to: from + up_to(edit dice, 1, 24) })
    }

    site = Site { x: west + dice.below(room), y: north + dice.below(room) }
    _ = plan.add(role, site, track) catch _ { continue }
  }

  plan
}

// Half of these have pores that carry no flow.
pub fn drawn_plan_in_any_rock(edit dice: random.Rng) -> Plan {
  var plan = drawn_plan(edit dice)
  if dice.below(2) == 0 {
    plan.rock.water_at_start = dice.below(41)
    plan.rock.oil_left_behind = dice.below(41)
  }

  plan
}

// One or two injectors flood over the boundary, near or far, and are then stopped, cut back or
// shut. In the years that are left, the producer pumps as much as they put in, or up to twice that.
pub fn stopped_flood(edit dice: random.Rng) -> Plan {
  var plan = Plan()
  plan.rock = Rock { thickness: 5, porosity: 10, water_at_start: dice.below(41) }
  (x, y) = (400 + dice.below(1200), up_to(edit dice, 40, 400))
  var injected = 0
  for index in 0..=dice.below(2) {
    (rate, until) = (up_to(edit dice, 500, 2000), up_to(edit dice, 2, 24))
    var track = Schedule.steady(rate)
    match dice.below(3) {
      0 => track.hold(until, 0)
      1 => track.hold(until, 1 + dice.below(10))
      else => track.add_shutdown(Shutdown { from: until, to: 240 })
    }

    _ = plan.add(:injector, Site { x: x + index * 200, y }, track) catch _ { continue }
    injected += rate * until
  }

  site = Site { x: x - 150 + dice.below(300), y: y + 60 + dice.below(240) }
  rate = injected * (1 + dice.below(2)) / 240
  _ = plan.add(:producer, site, Schedule.steady(rate)) catch _ { panic("it's 60 m south") }
  plan
}

// One producer, as weak as can be, that one or two injectors flood from close by.
pub fn flooded_producer(edit dice: random.Rng) -> Plan {
  rock = Rock { thickness: up_to(edit dice, 5, 15), porosity: 15 }
  var plan = steady_plan(rock, [(:producer, 1000, 600, up_to(edit dice, 1, 100))])
  for _ in 0..=dice.below(2) {
    site = Site { x: 900 + dice.below(201), y: 500 + dice.below(201) }
    _ = plan.add(:injector, site, Schedule.steady(up_to(edit dice, 600, 2000))) catch _ { continue }
  }

  plan
}

pub const thinnest_rock = Rock { thickness: 5, porosity: 10 }

// Up to six strong producers and two weak injectors, anywhere in the thinnest rock.
pub fn fast_flood(edit dice: random.Rng) -> Plan {
  var plan = Plan()
  plan.rock = Rock { ..thinnest_rock, water_at_start: dice.below(41) }
  producers = 1 + dice.below(6)
  for index in 0..producers + dice.below(3) {
    (role, least) = if index < producers { (Role.producer, 1000) } else { (Role.injector, 20) }
    track = Schedule.steady(up_to(edit dice, least, least * 2), from: dice.below(3) * 10)
    site = Site { x: 40 + dice.below(1921), y: 40 + dice.below(1121) }
    _ = plan.add(role, site, track) catch _ { continue }
  }

  plan
}
