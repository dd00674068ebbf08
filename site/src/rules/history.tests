import ./flood { Tally }
import ./samples { history_of, in_a_row, pair }
import ./schedule { Keyframe, Rate, Shutdown }
import ./well { injector, producer }

test "a field with no wells stays as it was" {
  end = history_of(Plan()).floods[240]
  expect end.tally() == Tally { released: 0, underground: 0, produced: 0, beyond: 0 }
  expect end.swept.swept_cells() == 0
}

test "a lone injector's disc sweeps its own area, and loses what overhangs the boundary" {
  history = history_of(in_a_row([(:injector, 200, 200)]))

  // Three years' water fills 109,575 m², which is 175 cells. The rim's cells are only partly in it.
  expect 175 <= history.floods[36].swept.swept_cells() <= 195
  expect history.floods[36].tally().beyond == 0

  // At last the disc has a radius of 482 m, and 24.4% of it is west of the field.
  end = history.floods[240].tally()
  expect end.released == 1461 and (end.beyond - 356).abs() <= 5
}

test "an edit keeps the months before it, and gives what a fresh run would" (rate: Rate) {
  plan = in_a_row([(:injector, 900, 100), (:producer, 1000, 100)])
  var edited = copy plan
  id = each(injector(1), producer(1))
  edited.reschedule(id, it => it.set_keyframe(Keyframe { month: 9, rate, approach: :step }))

  before = history_of(plan, until: 12)
  fresh = history_of(edited, until: 12)
  expect fresh.floods[..=9] == before.floods[..=9]
  expect (fresh.floods[10] == before.floods[10]) == (rate == 100)
  expect history_of(edited, until: 12, from: before) == fresh
}

test "a ramp takes effect just after the keyframe before it, unless the well is shut then" {
  var plan = pair()
  plan.reschedule(producer(1), it => it.add_shutdown(Shutdown { from: 0, to: 6 }))
  var history = history_of(plan, until: 24)
  plan.reschedule(producer(1), it => it.set_keyframe(Keyframe { month: 20, rate: 900 }))
  history.rewind_for(plan)
  expect history.end() == 6
  plan.reschedule(injector(1), it => it.set_keyframe(Keyframe { month: 20, rate: 900 }))
  history.rewind_for(plan)
  expect history.end() == 1
}
