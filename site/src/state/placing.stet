// Adding a well takes two steps: choosing its role, and then pointing at its site.
import ../rules/field { Site }
import ../rules/schedule { Schedule }
import ../rules/well { Role, WellId }
import ./editor

const first_rate = 250

pub var role: Role? = none

pub fn toggle(wanted: Role) {
  @role = if @role == wanted { none } else { wanted }
}

pub fn stop() { @role = none }

// If the site is refused, the person can try another.
pub fn place(wanted: Role, site: Site) {
  var added: WellId? = none
  editor.change(it => added = it.add(wanted, site, Schedule.steady(first_rate)))
  if added is none { return }
  editor.select(added)
  stop()
}
