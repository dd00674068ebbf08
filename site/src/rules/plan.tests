import ./field { Point }
import ./schedule { Shutdown }
import ./well { injector, producer }

fn row_of_injectors(count: Int) -> Plan {
  var plan = Plan()
  for n in 1..=count {
    _ = plan.add(:injector, Site { x: n * 100, y: 100 }, Schedule.steady(n))
  }

  plan
}

test "each role is numbered by itself, and a removed well's number is used again" {
  var plan = row_of_injectors(3)
  plan.remove(injector(2))
  expect plan.add(:producer, Site { x: 500, y: 500 }, Schedule.steady(1)).name() == "P1"
  expect plan.add(:injector, Site { x: 900, y: 500 }, Schedule.steady(1)).name() == "I2"
  expect plan.with_role(:injector).map(it => it.site.x) == [100, 900, 300]
}

test "a ninth injector is refused" { expect row_of_injectors(9) fails Refusal.too_many(:injector) }

test "wells keep their distance from each other, but not from where they were" {
  var plan = row_of_injectors(2)
  expect plan.add(:producer, Site { x: 100, y: 159 }, Schedule.steady(1)) fails Refusal.too_close(_)
  expect plan.move(injector(1), Site { x: 141, y: 100 }) fails Refusal.too_close(_)
  plan.move(injector(1), Site { x: 140, y: 100 })
  expect plan.wells.map(it => it.site.x) == [140, 200]
}

test "a month's conditions leave out the wells that are shut or haven't started" {
  var plan = row_of_injectors(2)
  plan.reschedule(injector(1), it => it.add_shutdown(Shutdown { from: 3, to: 5 }))
  expect plan.add(:producer, Site { x: 500, y: 500 }, Schedule.steady(70, from: 5)) == producer(1)
  expect plan.conditions_in(4).open.map(it => it.rate) == [2]
  expect plan.conditions_in(5).open.map(it => it.rate) == [1, 2, 70]
}

expect Site.nearest(Point { x: 504.9, y: 505.0 }) == Site { x: 500, y: 510 }
expect Site.nearest(Point { x: -9.0, y: 9999.0 }) == Site { x: 40, y: 1160 }
