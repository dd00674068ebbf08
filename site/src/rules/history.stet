// The flood at every moment so far. Scrubbing only looks a moment up, and after an edit only the
// months from the first one that differs are worked out again.
import ./flood { Flood }
import ./months { Time }
import ./plan { Conditions, Plan }

pub type History {
  pub readonly conditions: List<Conditions>,
  pub readonly floods: List<Frozen<Flood>>,
}
  claim @conditions.size <= months.horizon and @floods.size == @conditions.size + 1
  claim identical(@floods[0], Frozen.of(Flood()))
  claim every month, it in @conditions {
    identical(@floods[month + 1], Frozen.of(@floods[month].after(it, month + 1)))
  }
  claim every month, it in @conditions { @floods[month + 1].follows(@floods[month], it) }
  claim every month in 0..@conditions.size {
    @floods[month + 1].sweeps_on_from(@floods[month], month + 1)
  }
  claim every month, it in @conditions { @floods[month + 1].meters_on_from(@floods[month], it) }

pub fn History.new() -> History { History { conditions: [], floods: [Frozen.of(Flood())] } }

// How many months have been worked out.
pub fn History.end(self) -> Time { @conditions.size }

pub fn History.is_complete(self) -> Bool { @end() == months.horizon }

pub spec fn History.is_of(self, plan: Plan) -> Bool {
  every month, it in @conditions { it == plan.conditions_in(month) }
}

// Works out one more month.
pub fn History.extend(edit self, plan: Plan) {
  require not @is_complete()
  claim @end() == old @end() + 1
  claim if (old self).is_of(plan) { @is_of(plan) }

  month = @end()
  next = plan.conditions_in(month)
  @floods.push(Frozen.of(@floods[month].after(next, month + 1)))
  @conditions.push(next)
}

// Forgets the first month that this plan would change, and all that came after.
pub fn History.rewind_for(edit self, plan: Plan) {
  claim @is_of(plan)
  claim @end() == old @end() or (old @conditions)[@end()] != plan.conditions_in(@end())

  for month in 0..@conditions.size {
    if @conditions[month] != plan.conditions_in(month) {
      @conditions.truncate(month)
      @floods.truncate(month + 1)
      return
    }
  }
}
