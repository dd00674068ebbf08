fn ramp_then_step() -> Schedule {
  var schedule = Schedule.steady(100, from: 10)
  schedule.set_keyframe(Keyframe { month: 30, rate: 50, approach: :step })
  schedule.set_keyframe(Keyframe { month: 20, rate: 300 })
  schedule
}

fn rates(schedule: Schedule, wanted: [Month]) -> List<Int> {
  wanted.map(month => schedule.rate_in(month))
}

test "a well is idle until its first keyframe, then ramps, steps and holds" {
  expect rates(ramp_then_step(), [0, 9, 10, 11, 15, 20, 29, 30, 239])
    == [0, 0, 100, 120, 200, 300, 300, 50, 50]
}

expect Schedule {}.rate_in(each(0, 239)) == 0

test "shutdowns may overlap, and the ramp goes on beneath them" {
  var schedule = ramp_then_step()
  schedule.add_shutdown(Shutdown { from: 14, to: 17 })
  schedule.add_shutdown(Shutdown { from: 12, to: 15 })
  expect rates(schedule, [11, 12, 14, 16, 17]) == [120, 0, 0, 0, 240]
}

test "a second keyframe in a month replaces the first" {
  var schedule = ramp_then_step()
  schedule.set_keyframe(Keyframe { month: 20, rate: 0 })
  expect schedule.keyframes.map(it => it.rate) == [100, 0, 50]
}

test "a keyframe slides no further than its neighbors or the timeline's ends" {
  var schedule = ramp_then_step()
  schedule.slide_keyframe(1, 99)
  schedule.slide_keyframe(0, -5)
  schedule.slide_keyframe(2, 999)
  expect schedule.keyframes.map(it => it.month) == [0, 29, 239]
}

test "a clip keeps its length at the timeline's ends, and can't be turned inside out" {
  clip = Shutdown { from: 12, to: 24 }
  expect clip.moved(:whole, -50) == Shutdown { from: 0, to: 12 }
  expect clip.moved(:whole, 500) == Shutdown { from: 228, to: 240 }
  expect clip.moved(:start, 50) == Shutdown { from: 23, to: 24 }
  expect clip.moved(:end, -50) == Shutdown { from: 12, to: 13 }
}

test "a keyframe that's added on the curve changes no rate" {
  var schedule = ramp_then_step()
  schedule.split_at(each(0, 9, 10, 15, 25, 200))
  for month in 0..240 {
    expect schedule.rate_in(month) == ramp_then_step().rate_in(month)
  }
}

test "cutting a ramp that doesn't divide evenly can round a rate on either side differently" {
  (start, end, cut, before, after) = each(
    (0, 10, 3, [0, 2, 5, 7, 10], [0, 2, 4, 7, 10]),
    (0, 10, 1, [0, 2, 5, 7, 10], [0, 2, 4, 7, 10]),
    (10, 0, 3, [10, 8, 5, 3, 0], [10, 8, 6, 3, 0]),
  )
  var schedule = Schedule.steady(start)
  schedule.set_keyframe(Keyframe { month: 4, rate: end })
  expect rates(schedule, [0, 1, 2, 3, 4]) == before
  schedule.split_at(cut)
  expect rates(schedule, [0, 1, 2, 3, 4]) == after
}
