// Plans and helpers that several files' tests share.
import ./field { Site }
import ./history { History }
import ./plan { Plan }
import ./schedule { Rate, Schedule }
import ./well { Role }

// Wells at steady rates along the field's middle line, each given by its role, east and rate.
pub fn in_a_row(wells: [(Role, Int, Rate)]) -> Plan {
  var plan = Plan()
  for (role, x, rate) in wells {
    _ = plan.add(role, Site { x, y: 600 }, Schedule.steady(rate)) catch _ { panic("no room") }
  }

  plan
}

pub fn pair() -> Plan { in_a_row([(:injector, 700, 300), (:producer, 1300, 300)]) }

pub fn history_of(plan: Plan, until: Int = 240, take from: History = History()) -> History {
  var history = from
  history.rewind_for(plan)
  while history.end() < until { history.extend(plan) }
  history
}
