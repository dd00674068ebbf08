import ./views/plan_view { PlanView }
import ./views/top_bar { TopBar }
import ./views/transport { Transport }

view Page() {
  <div class="app dark">
    <TopBar/>
    <main>
      <div class="plan-pane"><PlanView/></div>
      <Transport/>
    </main>
  </div>
}
