// The buttons that add wells, and a line that says what the plan shows.
import icons { Icon }
import ../rules/well { Role }
import ../state/editor
import ../state/placing
import ./report

pub view PlanTools() {
  <div class="plan-tools">
    for role in Role.all {
      <button
        class="small"
        aria-pressed={placing.role == role}
        on.click={placing.toggle(role)}
        on.keydown.enter.prevent={placing.place(role, editor.current.roomiest_site())}
      >
        <Icon
          name={if role == :injector { icons.arrow_down_to_dot } else { icons.arrow_up_from_dot }}
        />
        "Add {role.name}"
      </button>
    }
    <p class="note" class.prompt={placing.role is not none} role="status">
      if placing.role is some(role) {
        "Click the plan to place the {role.name}. Esc cancels."
      } else {
        "{report.topic.caption}"
      }
    </p>
  </div>
}
