// The flood at every moment so far. Scrubbing only looks a moment up, and after an edit only the
// months from the first one that differs are worked out again.
import ./closing { closed_after, would_close }
import ./flood { Flood }
import ./months { Month, Time }
import ./plan { Conditions, Plan }
import ./well { WellId }

pub type History {
  pub readonly conditions: List<Conditions>,
  pub readonly floods: List<Frozen<Flood>>,
  // The producers that the limit has closed by each time. They're left out of the conditions.
  pub readonly closed: List<List<WellId>>,
}
  claim @closed.size == @floods.size and @closed[0].is_empty()
  claim every ids in @closed {
    every id in ids { id.role == :producer }
  }
  claim @conditions.size <= months.horizon and @floods.size == @conditions.size + 1
  claim identical(@floods[0], Frozen.of(Flood()))
  claim every month, it in @conditions {
    identical(@floods[month + 1], Frozen.of(@floods[month].after(it, month + 1)))
  }
  claim every month, it in @conditions { @floods[month + 1].follows(@floods[month], it) }
  claim every month in 0..@conditions.size {
    @floods[month + 1].sweeps_on_from(@floods[month], month + 1)
  }
  claim every month, it in @conditions { @floods[month + 1].accounts_follow(@floods[month], it) }

pub fn History.new() -> History {
  History { conditions: [], floods: [Frozen.of(Flood())], closed: [[]] }
}

// How many months have been worked out.
pub fn History.end(self) -> Time { @conditions.size }

pub fn History.is_complete(self) -> Bool { @end() == months.horizon }

pub spec fn History.is_of(self, plan: Plan) -> Bool {
  every month, it in @conditions {
    it == @conditions_under(plan, month) and @has_closings_of(plan, month + 1)
  }
}

// Just those producers are closed by that time that were before, or that the plan would close then.
pub spec fn History.has_closings_of(self, plan: Plan, time: Time) -> Bool {
  0 < time <= @end() and every id: WellId {
    @closed[time].has(id)
      == (@closed[time - 1].has(id) or would_close(id, plan, @floods[time], @conditions[..time]))
  }
}

// What the plan does in that month, once these closings have had their say.
pub fn History.conditions_under(self, plan: Plan, month: Month) -> Conditions {
  require month <= @end()

  plan.conditions_in(month).without(@closed[month])
}

// What the plan would have closed by that time, if all had gone like this until then.
fn History.closed_under(self, plan: Plan, time: Time) -> List<WellId> {
  require 0 < time <= @end()

  closed_after(@closed[time - 1], plan, @floods[time], @conditions[..time])
}

// Whether that plan would have made the same closings at that time.
pub fn History.closes_alike(self, plan: Plan, time: Time) -> Bool {
  require 0 < time <= @end()
  claim result == @has_closings_of(plan, time)

  (ours, theirs) = (@closed[time], @closed_under(plan, time))
  ours.all(it => theirs.has(it)) and theirs.all(it => ours.has(it))
}

// Works out one more month.
pub fn History.extend(edit self, plan: Plan) {
  require not @is_complete()
  claim @end() == old @end() + 1
  claim if (old self).is_of(plan) { @is_of(plan) }

  month = @end()
  next = @conditions_under(plan, month)
  @floods.push(Frozen.of(@floods[month].after(next, month + 1)))
  @conditions.push(next)
  @closed.push(closed_after(@closed[month], plan, @floods[month + 1], @conditions[..month + 1]))
}

// Forgets the first month that this plan would change, and all that came after. The closings until
// then are worked out afresh.
pub fn History.rewind_for(edit self, plan: Plan) {
  claim @is_of(plan)
  claim @end() == old @end() or (old @conditions)[@end()] != @conditions_under(plan, @end())

  for month in 0..@conditions.size {
    invariant every done in 0..month {
      @conditions[done] == @conditions_under(plan, done) and @has_closings_of(plan, done + 1)
    }

    if @conditions[month] != @conditions_under(plan, month) {
      @conditions.truncate(month)
      @floods.truncate(month + 1)
      @closed.truncate(month + 1)
      return
    }

    @closed[month + 1] = @closed_under(plan, month + 1)
  }
}

// A closed producer never reopens.
pub proof fn stays_closed(plan: Plan, run: History, id: WellId, time: Time) {
  require run.is_of(plan) and time <= run.end()
  claim every earlier in 0..=time { not run.closed[earlier].has(id) or run.closed[time].has(id) }

  if time > 0 { stays_closed(plan, run, id, time - 1) }
}
