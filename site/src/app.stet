import extra/panes/divider { Divider }
import widgets/dialog
import widgets/toasts
import widgets/tooltips
import ./state/commands
import ./state/gestures
import ./views/help { Help }
import ./views/inspector { Inspector }
import ./views/plan_tools { PlanTools }
import ./views/plan_view { PlanView }
import ./views/report { Report }
import ./views/timeline { Timeline }
import ./views/top_bar { TopBar }
import ./views/transport { Transport }

view Page() {
  <div
    class="app dark"
    on.pointerup={gestures.release(event)}
    on.pointercancel={gestures.cancel()}
    on.keydown={commands.press(event)}
  >
    <TopBar/>
    <main>
      <Inspector/>
      <div class="plan-pane"><PlanTools/><PlanView/></div>
      <Report/>
      <Dock/>
    </main>
    if commands.shows_help { <Help/> }
    <dialog.ConfirmDialog/>
    <toasts.ToastList/>
    <tooltips.Tooltips/>
  </div>
}

const least_dock_height = 160
const most_dock_height = 640

// The timeline sits along the bottom, and can be dragged taller.
view Dock() {
  var height = (Window.size().1 * 36 / 100).clamp(270, 400)
  var height_at_grab = 0

  <div class="dock" style.height="{@height}px">
    <Divider
      class="dock-edge"
      label="Timeline height"
      is_stacked
      size={@height}
      least={least_dock_height}
      most={most_dock_height}
      on.grab={@height_at_grab = @height}
      on.move={@height = (@height_at_grab - value).clamp(least_dock_height, most_dock_height)}
    />
    <Transport/>
    <Timeline/>
  </div>
}
