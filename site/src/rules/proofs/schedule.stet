// Why a keyframe that's added on the curve moves it by at most 1 m³ a day.
part of schedule

// `after` is `before` with one more keyframe, which is on its curve and has the index `at`.
spec fn is_split(before: Schedule, after: Schedule, at: Size, month: Month) -> Bool {
  at <= before.keyframes.size
    and after.keyframes.size == before.keyframes.size + 1
    and after.keyframes[at] == Keyframe { month, rate: before.keyed_rate_in(month) }
    and every index, it in before.keyframes {
      now = after.keyframes[if index < at { index } else { index + 1 }]
      now.month == it.month
        and now.rate == it.rate
        and now.approach == if index == 0 and at == 0 { :step } else { it.approach }
    }
}

spec fn keeps_the_curve(before: Schedule, after: Schedule, month: Month, other: Month) -> Bool {
  change = after.keyed_rate_in(other) - before.keyed_rate_in(other)
  if before.share_a_ramp(month, other) { -1 <= change <= 1 } else { change == 0 }
}

proof fn split_keeps_the_curve(
  before: Schedule,
  after: Schedule,
  at: Size,
  month: Month,
  other: Month,
) {
  require is_split(before, after, at, month)
  claim keeps_the_curve(before, after, month, other)

  spec passed = count_up_to(before.keyframes, other)
  spec was = before.keyed_rate_in(other)
  spec now = after.keyed_rate_in(other)
  prove count_up_to(after.keyframes, other) == if other < month { passed } else { passed + 1 }
  if passed != at {
    prove now == was
  } else if at == 0 or at == before.keyframes.size or before.keyframes[at].approach == :step {
    prove now == was
  } else {
    spec from = before.keyframes[at - 1]
    spec to = before.keyframes[at]
    spec middle = after.keyframes[at]
    if other > from.month {
      prove before.share_a_ramp(month, other)
      prove is_on_line(from, to, month, middle.rate) and is_on_line(from, to, other, was)
      halves_stay_close(from, middle, to, other, was, now)
    }
  }
}

proof fn halves_stay_close(
  from: Keyframe,
  middle: Keyframe,
  to: Keyframe,
  month: Month,
  was: Rate,
  now: Rate,
) {
  require from.month < middle.month < to.month and from.month <= month < to.month
  require min(from.rate, to.rate) <= middle.rate <= max(from.rate, to.rate)
  require is_on_line(from, to, middle.month, middle.rate) and is_on_line(from, to, month, was)
  require if month < middle.month {
    is_on_line(from, middle, month, now)
  } else {
    is_on_line(middle, to, month, now)
  }

  claim -1 <= now - was <= 1

  spec whole = to.month - from.month
  spec at_middle = shortfall(from, to, middle.month, middle.rate)
  spec before = shortfall(from, to, month, was)
  spec sign = if from.rate <= to.rate { 1 } else { -1 }
  if month < middle.month {
    spec after = shortfall(from, middle, month, now)
    roundings_add_up(
      sign * (was - now),
      whole,
      middle.month - from.month,
      month - from.month,
      sign * at_middle,
      sign * before,
      sign * after,
    )
  } else {
    spec after = shortfall(middle, to, month, now)
    roundings_add_up(
      sign * (was - now),
      whole,
      to.month - middle.month,
      to.month - month,
      sign * at_middle,
      sign * before,
      sign * after,
    )
  }
}

// The change is a part of the new keyframe's rounding, plus the new rate's, less the old rate's.
// Each of the three is under 1, and they're all in the same direction.
proof fn roundings_add_up(
  change: Int,
  whole: Int,
  half: Int,
  weight: Int,
  at_middle: Int,
  before: Int,
  after: Int,
) {
  require 0 <= at_middle < whole
    and 0 <= before < whole
    and 0 <= after < half
    and 0 <= weight <= half
  require change * whole * half == weight * at_middle + after * whole - before * half
  claim 0 <= change <= 1
}
