// One well's track on the timeline: its keyframes and its shutdown clips.
import json { Json }
import ./months { Month, Time }

part proofs/schedule

pub const max_rate = 2000

// Cubic meters a day, at reservoir conditions.
pub type Rate = Int where 0 <= it <= max_rate

// How the rate gets to a keyframe from the one before it.
pub type Approach = ramp | step
pub Approach is Json

pub data Keyframe { month: Month, rate: Rate, approach: Approach = :ramp }
pub Keyframe is Json

pub data Shutdown { from: Month, to: Time } where from < to
pub Shutdown is Json

pub fn Shutdown.covers(self, month: Int) -> Bool { @from <= month < @to }

pub type Schedule {
  pub readonly keyframes: List<Keyframe> = [],
  pub readonly shutdowns: List<Shutdown> = [],
}
  // allow(slow-guard): There are only 240 months, so a longer list fails by its 241st keyframe.
  claim every later in 0..@keyframes.size {
    every earlier in 0..later { @keyframes[earlier].month < @keyframes[later].month }
  }

pub Schedule is Json

pub fn Schedule.steady(rate: Rate, from: Month = 0) -> Schedule {
  Schedule { keyframes: [Keyframe { month: from, rate }] }
}

pub fn Schedule.is_shut(self, month: Int) -> Bool {
  claim result == any clip in @shutdowns { clip.from <= month < clip.to }

  @shutdowns.any(clip => clip.covers(month))
}

// The rate at which the well really flows, for the whole of that month.
pub fn Schedule.rate_in(self, month: Month) -> Rate {
  claim if @is_shut(month) { result == 0 } else { result == @keyed_rate_in(month) }

  if @is_shut(month) { 0 } else { @keyed_rate_in(month) }
}

// The rate that the keyframes ask for. It's zero until the first, since holding that one's rate
// backward would let an edit to it change the past.
pub fn Schedule.keyed_rate_in(self, month: Month) -> Rate {
  claim every keyframe in @keyframes {
    if keyframe.month == month { result == keyframe.rate }
  }

  claim if @keyframes.all(it => month < it.month) { result == 0 }
  claim if @keyframes.last() is some(last) and last.month <= month { result == last.rate }
  claim every index in 1..@keyframes.size {
    (from, to) = (@keyframes[index - 1], @keyframes[index])
    if from.month <= month < to.month {
      if to.approach == :step { result == from.rate } else { is_on_line(from, to, month, result) }
    }
  }

  passed = count_up_to(@keyframes, month)
  if passed == 0 { return 0 }
  last = @keyframes[passed - 1]
  next = @keyframes.get(passed) else return last.rate
  if next.approach == :step { last.rate } else { ramp(last, next, month) }
}

// The rate is the straight line's, rounded toward where the line starts.
pub spec fn is_on_line(from: Keyframe, to: Keyframe, month: Int, rate: Int) -> Bool {
  length = to.month - from.month
  lost = shortfall(from, to, month, rate)
  if from.rate <= to.rate { 0 <= lost < length } else { -length < lost <= 0 }
}

// How far a rate is below the straight line, times the line's length in months.
pub spec fn shortfall(from: Keyframe, to: Keyframe, month: Int, rate: Int) -> Int {
  (to.rate - from.rate) * (month - from.month) - (rate - from.rate) * (to.month - from.month)
}

fn ramp(from: Keyframe, to: Keyframe, month: Month) -> Rate {
  require from.month <= month < to.month
  claim min(from.rate, to.rate) <= result <= max(from.rate, to.rate)
  claim if month == from.month { result == from.rate }
  claim is_on_line(from, to, month, result)

  from.rate + (to.rate - from.rate) * (month - from.month) / (to.month - from.month)
}

// How many of the keyframes are in that month or before it.
fn count_up_to(keyframes: [Keyframe], month: Int) -> Size {
  keyframes.find_where(keyframe => keyframe.month > month) else keyframes.size
}

pub fn Schedule.has_keyframe(self, month: Int) -> Bool {
  @keyframes.any(keyframe => keyframe.month == month)
}

// Adds a keyframe, or replaces the one in its month.
pub fn Schedule.set_keyframe(edit self, keyframe: Keyframe) {
  claim @keyframes.has(keyframe) and @shutdowns == old @shutdowns
  claim every it in old @keyframes { it.month == keyframe.month or @keyframes.has(it) }
  claim every it in @keyframes { it == keyframe or (old @keyframes).has(it) }

  // Nothing changes up to the keyframe before this one.
  claim every earlier in old @keyframes {
    every month: Month {
      if month <= earlier.month < keyframe.month { @rate_in(month) == (old self).rate_in(month) }
    }
  }

  index = count_up_to(@keyframes, keyframe.month - 1)
  if @keyframes.get(index)?.month == keyframe.month {
    @keyframes[index] = keyframe
  } else {
    @keyframes.insert(index, keyframe)
  }
}

// Adds a keyframe on the curve as it stands, unless that month has one.
pub fn Schedule.split_at(edit self, month: Month) {
  claim @has_keyframe(month) and @rate_in(month) == (old self).rate_in(month)
  claim @shutdowns == old @shutdowns
  claim every it in old @keyframes {
    any kept in @keyframes { kept.month == it.month and kept.rate == it.rate }
  }

  // Only a ramp that's cut in two can change, and only by being rounded differently.
  claim every other: Month {
    change = @rate_in(other) - (old self).rate_in(other)
    if (old self).share_a_ramp(month, other) { -1 <= change <= 1 } else { change == 0 }
  }

  if @has_keyframe(month) { return }

  // The well jumps to its first keyframe from nothing, and should still when that comes second.
  if @keyframes.size > 0 and month < @keyframes[0].month { @keyframes[0].approach = :step }
  @set_keyframe(Keyframe { month, rate: @keyed_rate_in(month) })

  spec at = count_up_to(old @keyframes, month)
  prove is_split(old self, self, at, month)
  prove every other: Month { keeps_the_curve(old self, self, month, other) } by {
    split_keeps_the_curve(old self, self, at, month, other)
  }
}

// Whether both months are inside the same ramp, with neither at one of its ends.
pub spec fn Schedule.share_a_ramp(self, one: Month, other: Month) -> Bool {
  any index in 1..@keyframes.size {
    (from, to) = (@keyframes[index - 1], @keyframes[index])
    to.approach == :ramp and from.month < one < to.month and from.month < other < to.month
  }
}

// The first month that a keyframe affects. A ramp begins to differ after the keyframe before it,
// and anything else in its own month.
pub spec fn Schedule.reach_of(self, index: Size) -> Int {
  require index < @keyframes.size

  is_ramp = index > 0 and @keyframes[index].approach == :ramp
  if is_ramp { @keyframes[index - 1].month + 1 } else { @keyframes[index].month }
}

// The keyframe at that index is now this one, and everything else is as it was.
pub spec fn Schedule.has_only_changed(self, before: Schedule, index: Size, to: Keyframe) -> Bool {
  index < before.keyframes.size
    and @keyframes == before.keyframes.with_item_at(index, to)
    and @shutdowns == before.shutdowns
}

pub fn Schedule.set_rate(edit self, index: Size, rate: Rate) {
  require index < @keyframes.size
  claim @has_only_changed(old self, index, Keyframe { ..old @keyframes[index], rate })

  claim every month: Month {
    if month < (old self).reach_of(index) { @rate_in(month) == (old self).rate_in(month) }
  }

  @keyframes[index].rate = rate
}

pub fn Schedule.set_approach(edit self, index: Size, approach: Approach) {
  require index < @keyframes.size
  claim @has_only_changed(old self, index, Keyframe { ..old @keyframes[index], approach })

  // Only the months between this keyframe and the one before it can change.
  claim every month: Month {
    is_between = index > 0 and @keyframes[index - 1].month < month < @keyframes[index].month
    is_between or @rate_in(month) == (old self).rate_in(month)
  }

  @keyframes[index].approach = approach
}

pub fn Schedule.remove_keyframe(edit self, index: Size) {
  require index < @keyframes.size
  claim @keyframes == (old @keyframes).without(index) and @shutdowns == old @shutdowns

  // If neither it nor the next is ramped to, nothing changes before its own month either.
  spec removed = old @keyframes[index]
  spec is_ramped =
    index > 0 and (removed.approach == :ramp or (old @keyframes).get(index + 1)?.approach == :ramp)
  claim every month: Month {
    if not is_ramped and month < removed.month { @rate_in(month) == (old self).rate_in(month) }
  }

  claim every month: Month {
    if index > 0 and month <= (old @keyframes)[index - 1].month {
      @rate_in(month) == (old self).rate_in(month)
    }
  }

  _ = @keyframes.remove(index)
}

// Whether a keyframe can go to that month without reaching a neighbor or leaving the timeline.
pub spec fn Schedule.is_clear_for(self, index: Size, month: Int) -> Bool {
  0 <= month < months.horizon and every other, it in @keyframes {
    other == index or if other < index { it.month < month } else { month < it.month }
  }
}

// Moves a keyframe as far toward a month as it can go without reaching its neighbors.
pub fn Schedule.slide_keyframe(edit self, index: Size, toward: Int) {
  require index < @keyframes.size

  // It gets there if the way is clear, and only its month changes.
  spec slid = old @keyframes[index]
  claim if (old self).is_clear_for(index, toward) { @keyframes[index].month == toward }
  claim @has_only_changed(old self, index, Keyframe { ..slid, month: @keyframes[index].month })

  claim every month: Month {
    if index > 0 and month <= (old @keyframes)[index - 1].month {
      @rate_in(month) == (old self).rate_in(month)
    }
  }

  // A step, or the first keyframe, changes nothing before both its old month and its new one.
  claim every month: Month {
    if month < min((old self).reach_of(index), @reach_of(index)) {
      @rate_in(month) == (old self).rate_in(month)
    }
  }

  earliest = if index == 0 { 0 } else { @keyframes[index - 1].month + 1 }
  latest = (@keyframes.get(index + 1)?.month else months.horizon) - 1
  @keyframes[index].month = toward.clamp(earliest, latest)
}

// Moves a keyframe to a month that has no other, even past its neighbors. Returns its new index.
pub fn Schedule.move_keyframe(edit self, index: Size, to: Month) -> Size {
  require index < @keyframes.size and (@keyframes[index].month == to or not @has_keyframe(to))

  spec moved = old @keyframes[index]
  claim @keyframes.get(result) == Keyframe { ..moved, month: to }
  claim @keyframes.without(result) == (old @keyframes).without(index)
  claim @shutdowns == old @shutdowns

  // Nothing changes up to a keyframe that comes before both its old month and its new one.
  claim every earlier in old @keyframes {
    every month: Month {
      if month <= earlier.month < min(moved.month, to) {
        @rate_in(month) == (old self).rate_in(month)
      }
    }
  }

  // If it passes no neighbor, this is the same as sliding it.
  claim if (old self).is_clear_for(index, to) {
    @keyframes == (old @keyframes).with_item_at(index, Keyframe { ..moved, month: to })
  }

  claim every month: Month {
    if (old self).is_clear_for(index, to)
        and month < min((old self).reach_of(index), @reach_of(index)) {
      @rate_in(month) == (old self).rate_in(month)
    }
  }

  // The well stays idle until its first keyframe's old month, or this one's new month.
  claim every month: Month {
    if month < min(old @keyframes[0].month, to) { @rate_in(month) == 0 }
  }

  keyframe = Keyframe { ..@keyframes[index], month: to }
  @remove_keyframe(index)
  @set_keyframe(keyframe)
  count_up_to(@keyframes, to - 1)
}

// Runs the well at that rate from that month to the end, and leaves every earlier month's alone.
pub fn Schedule.hold(edit self, from: Month, rate: Rate) {
  claim @is_held(old self, from, rate)

  // It ends with the held keyframe, and still has all the earlier ones.
  spec reached_by = if (old @keyframes).any(it => it.month < from) { Approach.step } else { :ramp }
  claim @keyframes.last() == Keyframe { month: from, rate, approach: reached_by }
  claim every it in old @keyframes { it.month >= from or @keyframes.has(it) }

  // It has no other new keyframe, unless that's inside a ramp that it cuts short.
  claim every it in @keyframes {
    it.month == from or (old @keyframes).has(it) or (old self).share_a_ramp(it.month, from - 1)
  }

  before = copy self
  @keyframes.truncate(count_up_to(@keyframes, from - 1))

  // A ramp that has just lost its end would go flat, so it's retraced up to the hold. One keyframe
  // is often too few, since a shorter ramp rounds its rates differently.
  while @keyframes.last() is some(last) and not before.is_level(last, until: from) {
    invariant every it in before.keyframes { it.month >= from or @keyframes.has(it) }
    invariant @keyframes.is_empty() == before.keyframes.all(it => it.month >= from)

    invariant every month: Month {
      if @keyframes.last() is some(end) and month <= end.month {
        @keyed_rate_in(month) == before.keyed_rate_in(month)
      }
    }

    @keyframes.push(before.farthest_ramp(last, until: from))
  }

  approach: Approach = if @keyframes.is_empty() { :ramp } else { :step }
  @keyframes.push(Keyframe { month: from, rate, approach })
}

// Whether the curve is as it was before that month, and at that rate from then on.
pub spec fn Schedule.is_held(self, before: Schedule, from: Month, rate: Rate) -> Bool {
  @shutdowns == before.shutdowns and every month: Month {
    @keyed_rate_in(month) == if month < from { before.keyed_rate_in(month) } else { rate }
  }
}

// Whether the curve stays at that keyframe's rate in all the months after it and before `until`.
fn Schedule.is_level(self, start: Keyframe, until: Month) -> Bool {
  claim result == every month in start.month + 1..until { @keyed_rate_in(month) == start.rate }

  for month in start.month + 1..until {
    if @keyed_rate_in(month) != start.rate { return false }
  }

  true
}

// The latest keyframe on the curve before `until` that a ramp from `start` gets to without straying
// from the curve. The very next month always does, as there's no month in between.
fn Schedule.farthest_ramp(self, start: Keyframe, until: Month) -> Keyframe {
  require start.month + 1 < until
  claim start.month < result.month < until and result.approach == :ramp
  claim result.rate == @keyed_rate_in(result.month) and @follows_ramp(start, result)

  for month in reverse start.month + 2..until {
    end = Keyframe { month, rate: @keyed_rate_in(month) }
    if @follows_ramp(start, end) { return end }
  }

  Keyframe { month: start.month + 1, rate: @keyed_rate_in(start.month + 1) }
}

fn Schedule.follows_ramp(self, start: Keyframe, end: Keyframe) -> Bool {
  claim result == every month in start.month + 1..end.month {
    @keyed_rate_in(month) == ramp(start, end, month)
  }

  for month in start.month + 1..end.month {
    if @keyed_rate_in(month) != ramp(start, end, month) { return false }
  }

  true
}

pub fn Schedule.add_shutdown(edit self, clip: Shutdown) {
  claim @shutdowns == old @shutdowns + [clip] and @keyframes == old @keyframes
  claim every month: Month {
    @rate_in(month) == if clip.from <= month < clip.to { 0 } else { (old self).rate_in(month) }
  }

  @shutdowns.push(clip)
}

pub fn Schedule.set_shutdown(edit self, index: Size, clip: Shutdown) {
  require index < @shutdowns.size
  claim @shutdowns == (old @shutdowns).with_item_at(index, clip) and @keyframes == old @keyframes

  // Only a month that the clip has left or entered can change.
  spec was = old @shutdowns[index]
  claim every month: Month {
    if (was.from <= month < was.to) == (clip.from <= month < clip.to) {
      @rate_in(month) == (old self).rate_in(month)
    }
  }

  @shutdowns[index] = clip
}

pub fn Schedule.remove_shutdown(edit self, index: Size) {
  require index < @shutdowns.size
  claim @shutdowns == (old @shutdowns).without(index) and @keyframes == old @keyframes

  spec was = old @shutdowns[index]
  claim every month: Month {
    was.from <= month < was.to or @rate_in(month) == (old self).rate_in(month)
  }

  _ = @shutdowns.remove(index)
}

// The part of a clip that's being moved.
pub type Grip = whole | start | end

// The clip stays on the timeline, and at least a month long.
pub fn Shutdown.moved(self, grip: Grip, shift: Int) -> Shutdown {
  claim if grip == :whole { result.to - result.from == @to - @from }
  claim if grip == :start { result.to == @to }
  claim if grip == :end { result.from == @from }

  // It goes the whole way if that fits.
  spec from = if grip == :end { @from } else { @from + shift }
  spec to = if grip == :start { @to } else { @to + shift }
  claim if 0 <= from < to <= months.horizon { result.from == from and result.to == to }

  match grip {
    :start => Shutdown { from: (@from + shift).clamp(0, @to - 1), to: @to }
    :end => Shutdown { from: @from, to: (@to + shift).clamp(@from + 1, months.horizon) }
    :whole => {
      allowed = shift.clamp(-@from, months.horizon - @to)
      Shutdown { from: @from + allowed, to: @to + allowed }
    }
  }
}
