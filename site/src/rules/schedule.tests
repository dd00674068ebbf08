fn ramp_then_step() -> Schedule {
  var schedule = Schedule.steady(100, from: 10)
  schedule.set_keyframe(Keyframe { month: 30, rate: 50, approach: :step })
  schedule.set_keyframe(Keyframe { month: 20, rate: 300 })
  schedule
}

fn rates(schedule: Schedule, wanted: [Month]) -> List<Int> {
  wanted.map(month => schedule.rate_in(month))
}

test "a well is idle until its first keyframe, then ramps, steps and holds" {
  expect rates(ramp_then_step(), [0, 9, 10, 11, 15, 20, 29, 30, 239])
    == [0, 0, 100, 120, 200, 300, 300, 50, 50]
}

expect Schedule {}.rate_in(each(0, 239)) == 0

test "shutdowns may overlap, and the ramp goes on beneath them" {
  var schedule = ramp_then_step()
  schedule.add_shutdown(Shutdown { from: 14, to: 17 })
  schedule.add_shutdown(Shutdown { from: 12, to: 15 })
  expect rates(schedule, [11, 12, 14, 16, 17]) == [120, 0, 0, 0, 240]
}

test "a second keyframe in a month replaces the first" {
  var schedule = ramp_then_step()
  schedule.set_keyframe(Keyframe { month: 20, rate: 0 })
  expect schedule.keyframes.map(it => it.rate) == [100, 0, 50]
}

test "a keyframe slides no further than its neighbors or the timeline's ends" {
  var schedule = ramp_then_step()
  schedule.slide_keyframe(1, 99)
  schedule.slide_keyframe(0, -5)
  schedule.slide_keyframe(2, 999)
  expect schedule.keyframes.map(it => it.month) == [0, 29, 239]
}

test "a clip keeps its length at the timeline's ends, and can't be turned inside out" {
  clip = Shutdown { from: 12, to: 24 }
  expect clip.moved(:whole, -50) == Shutdown { from: 0, to: 12 }
  expect clip.moved(:whole, 500) == Shutdown { from: 228, to: 240 }
  expect clip.moved(:start, 50) == Shutdown { from: 23, to: 24 }
  expect clip.moved(:end, -50) == Shutdown { from: 12, to: 13 }
}

test "a keyframe that's added on the curve changes no rate" {
  var schedule = ramp_then_step()
  schedule.split_at(each(0, 9, 10, 15, 25, 200))
  for month in 0..240 {
    expect schedule.rate_in(month) == ramp_then_step().rate_in(month)
  }
}

test "cutting a ramp that doesn't divide evenly can round a rate on either side differently" {
  (start, end, cut, before, after) = each(
    (0, 10, 3, [0, 2, 5, 7, 10], [0, 2, 4, 7, 10]),
    (0, 10, 1, [0, 2, 5, 7, 10], [0, 2, 4, 7, 10]),
    (10, 0, 3, [10, 8, 5, 3, 0], [10, 8, 6, 3, 0]),
  )
  var schedule = Schedule.steady(start)
  schedule.set_keyframe(Keyframe { month: 4, rate: end })
  expect rates(schedule, [0, 1, 2, 3, 4]) == before
  schedule.split_at(cut)
  expect rates(schedule, [0, 1, 2, 3, 4]) == after
}

fn held(take schedule: Schedule, from: Month, rate: Rate) -> Schedule {
  schedule.hold(from, rate)
  schedule
}

fn outline(schedule: Schedule) -> List<Text> {
  schedule.keyframes.map(it => "{it.approach.name} {it.rate} at {it.month}")
}

test "a hold steps to its rate, in place of the keyframes from its month on" {
  from = each(21, 29, 30)
  expect outline(held(ramp_then_step(), from, 0))
    == ["ramp 100 at 10", "ramp 300 at 20", "step 0 at {from}"]
}

test "a hold that's the well's first keyframe is like any other first one" {
  from = each(0, 9, 10)
  expect held(each(Schedule {}, ramp_then_step()), from, 70) == Schedule.steady(70, from: from)
}

test "a hold on a ramp, or at its end, keeps the part that has run" {
  expect outline(held(ramp_then_step(), 15, 70))
    == ["ramp 100 at 10", "ramp 180 at 14", "step 70 at 15"]
  expect outline(held(ramp_then_step(), 20, 70))
    == ["ramp 100 at 10", "ramp 280 at 19", "step 70 at 20"]

  // Nothing has risen yet, so there's nothing to keep.
  expect outline(held(ramp_then_step(), 11, 70)) == ["ramp 100 at 10", "step 70 at 11"]
}

// The rates are 0, 2, 5 and 7. One ramp to the 7 would have a 4 in place of the 5.
test "a hold keeps a ramp's rounding too" {
  var schedule = Schedule.steady(0)
  schedule.set_keyframe(Keyframe { month: 4, rate: 10 })
  expect outline(held(schedule, 4, 70))
    == ["ramp 0 at 0", "ramp 5 at 2", "ramp 7 at 3", "step 70 at 4"]
}

test "a hold changes the curve from its month on, and nothing else" (
  keyframes: List<Keyframe>,
  clips: List<Shutdown>,
  from: Month,
  rate: Rate,
) {
  var before = Schedule { shutdowns: clips }
  for keyframe in keyframes { before.set_keyframe(keyframe) }
  after = held(before, from, rate)
  for month in 0..240 {
    expect after.keyed_rate_in(month)
      == if month < from { before.keyed_rate_in(month) } else { rate }
  }

  expect after.shutdowns == clips and held(after, from, rate) == after
}

test "a handful of keyframes keeps any part of the longest ramp" (start: Rate, end: Rate) {
  var before = Schedule.steady(start)
  before.set_keyframe(Keyframe { month: 239, rate: end })
  for from in 1..240 by 17 { expect held(before, from, 70).keyframes.size <= 8 }
}
