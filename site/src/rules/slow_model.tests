// A slow, plain model of where each producer's pumping truly came from, which true_share.tests
// checks the page against. It must use none of the page's flow, or one slip would change both.
import math { tau }
import ./field { Point }
import ./months { Time }
import ./plan { Plan }
import ./samples { drowned_well, pair, slow_trio }
import ./well { Well, WellId, producer }

// A well that puts this many square meters of fluid into the rock a month, or takes them out.
type Spring { id: WellId, at: Point, area: F64 }

fn springs_in(plan: Plan, month: Int) -> List<Spring> {
  movable = 1.0 - F64(plan.rock.water_at_start + plan.rock.oil_left_behind) / 100.0
  depth = F64(plan.rock.thickness) * F64(plan.rock.porosity) / 100.0 * movable
  plan.wells.filter(it => it.schedule.rate_in(month) > 0).map(it => {
    area = F64(it.schedule.rate_in(month)) * 365.25 / 12.0 / depth
    Spring {
      id: it.id,
      at: it.site.point(),
      area: if it.id.role == :injector { area } else { -area },
    }
  })
}

fn velocity(springs: [Spring], at: Point) -> Point {
  var sum = Point { x: 0.0, y: 0.0 }
  for it in springs {
    sum = sum + (at - it.at) * (it.area / tau / (at - it.at).length_squared())
  }

  sum
}

type Origin = field | outside | well(WellId)

// Runs the flow backward in small steps, none of which goes past the start of a month.
fn origin_of(flows: [List<Spring>], start: Point, last_month: Int, part: F64) -> Origin {
  var at = start
  for month in reverse 0..=last_month {
    springs = flows[month]
    var left = if month == last_month { part } else { 1.0 }
    while left > 0.0 {
      if not (0.0 <= at.x < 2000.0 and 0.0 <= at.y < 1200.0) { return :outside }
      var nearest = 100.0, top_speed = 0.0
      for it in springs {
        distance = (at - it.at).length_squared().sqrt()
        if it.area > 0.0 and distance < 0.1 { return :well(it.id) }
        nearest = min(nearest, distance)
        top_speed += it.area.abs() / tau / distance
      }

      step = min(left, 0.15 * nearest / top_speed)
      at = at - velocity(springs, at - velocity(springs, at) * (step / 2.0)) * step
      left -= step
    }
  }

  :field
}

const drops_a_month = 89

// The drop starts so close to the well that its own pull is all that counts.
fn origin_pumped(flows: [List<Spring>], pump: Well, month: Int, part: F64, angle: F64) -> Origin {
  radius = F64(pump.schedule.rate_in(month)) / 20_000.0
  origin_of(
    flows,
    pump.site.point() + Point { x: angle.cos(), y: angle.sin() } * radius,
    month,
    part,
  )
}

// Each injector's share of what the producer pumped in so many months before `time`.
pub fn true_shares(plan: Plan, pump: Well, time: Time, span: Int = 12) -> Map<WellId, F64> {
  flows = List.filled_by(time, month => springs_in(plan, month))
  period = List.filled_by(min(time, span), age => time - 1 - age)
  pumped = period.sum(month => pump.schedule.rate_in(month))
  var shares = Map<WellId, F64>()
  for month in period {
    rate = pump.schedule.rate_in(month)
    if rate == 0 { continue }
    for index in 0..drops_a_month {
      angle = tau * (F64(index * 55) + F64(month * 7 % 12) / 12.0) / F64(drops_a_month)
      part = (F64(index) + 0.5) / F64(drops_a_month)
      :well(source) = origin_pumped(flows, pump, month, part, angle) else continue
      shares.get_or_insert(source, 0.0) += F64(rate) / F64(pumped * drops_a_month)
    }
  }

  shares
}

// Whether that injector's water was a tenth of the pumping in each of the three months before.
pub fn is_due(plan: Plan, source: WellId, pump: Well, time: Time) -> Bool {
  time >= 3 and [0, 1, 2].all(age => {
    (true_shares(plan, pump, time - age, span: 1).get(source) else 0.0) >= 0.1
  })
}

// A first tongue of water can be very thin, so this tries many drops from the month's end.
pub fn has_truly_come(plan: Plan, source: WellId, pump: Well, time: Time) -> Bool {
  if true_shares(plan, pump, time, span: 1).has(source) { return true }
  flows = List.filled_by(time, month => springs_in(plan, month))
  for index in 0..4181 {
    angle = tau * F64(index * 2584) / 4181.0
    if origin_pumped(flows, pump, time - 1, 1.0, angle) == :well(source) { return true }
  }

  false
}

// What a producer had pumped by some time, in cubic meters.
pub data TrueTotals { time: Time, pumped: F64, oil: F64, water: F64, outside: F64 }

// Its totals at the end of each month in which it pumps.
pub fn true_totals(plan: Plan, pump: Well) -> List<TrueTotals> {
  flows = List.filled_by(240, month => springs_in(plan, month))
  var oil = 0.0, water = 0.0, outside = 0.0, found = List<TrueTotals>()
  for month in 0..240 {
    volume = F64(pump.schedule.rate_in(month)) * 365.25 / 12.0
    if volume == 0.0 { continue }
    pumped = oil + water + outside + volume
    (drops, turns) = if volume > pumped / 12.0 { (377, 233) } else { (21, 13) }
    for index in 0..drops {
      angle = tau * (F64(index * turns) + F64(month) * 2.0.sqrt()) / F64(drops)
      match origin_pumped(flows, pump, month, (F64(index) + 0.5) / F64(drops), angle) {
        :field => oil += volume / F64(drops)
        :well(_) => water += volume / F64(drops)
        :outside => outside += volume / F64(drops)
      }
    }

    found.push(TrueTotals { time: month + 1, pumped, oil, water, outside })
  }

  found
}

// With the months and the wells both reversed, running the flow backward shows where oil goes.
pub fn true_recovery(plan: Plan, time: Time) -> F64 {
  flows = List.filled_by(time, age => {
    springs_in(plan, time - 1 - age).map(it => Spring { ..it, area: -it.area })
  })

  var won = 0
  for index in 0..2584 {
    at = Point { x: F64(index) + 0.5, y: F64(index * 1597 % 2584) + 0.5 } / 2584.0
    if origin_of(flows, Point { x: at.x * 2000.0, y: at.y * 1200.0 }, time - 1, 1.0) is :well(_) {
      won += 1
    }
  }

  oil = F64(100 - plan.rock.water_at_start)
  F64(won) / 2584.0 * (oil - F64(plan.rock.oil_left_behind)) / oil
}

// These shares were worked out apart from this program.
test "the model gives the known shares" {
  (plan, number, years, percent) = each(
    (slow_trio(), 1, 17, 61.0),
    (slow_trio(), 2, 16, 59.0),
    (drowned_well(), 1, 10, 100.0),
    (pair(), 1, 20, 49.0),
  )
  pump = plan.find(producer(number)) else panic("it's in the plan")
  expect (true_shares(plan, pump, years * 12).values().sum() * 100.0 - percent).abs() < 1.0
}
