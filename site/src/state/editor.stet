// The plan that's being edited.
import ../rules/examples { Example }
import ../rules/plan { Plan }

pub var current = Example.phased.plan()

pub fn replace_with(take next: Plan) { @current = next }
