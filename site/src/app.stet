// The page: two cities side by side, which differ only in their meters.
import icons { Icon }
import widgets/toasts
import widgets/tooltips
import ./comparison { Twin }
import ./draw/lens { Lens }
import ./page/card { Card }
import ./page/charts { FlowChart, Timeline }
import ./page/findings { Findings }
import ./page/hand
import ./page/pane { Pane }
import ./page/stage
import ./page/toolbox { Toolbox, TownMenu }
import ./page/transport { Transport }

view Page() {
  var shows_findings = false

  <main class="dark">
    <header class="masthead">
      <h1>"Meters on the Ramps"</h1>
      <p class="verdict">{stage.report.verdict()}</p>
      <div class="row">
        <button class="small ghost" on.click={stage.ask(:follow_anyone)}>
          <Icon name={icons.car_front}/>
          "Follow a driver"
        </button>
        <TownMenu/>
        <button class="small primary" on.click={@shows_findings = true}>"When do meters help?"</button>
      </div>
    </header>
    <div class="panes" class.zoomed={hand.is_zoomed}>
      for twin in Twin.all { <Pane twin={twin}/> }
      if not hand.is_zoomed {
        <p class="hint">{hand.tool.hint}</p>
      } else {
        <button class="small zoom-out" on.click={hand.show_whole_city()}>"Whole city"</button>
      }
      if stage.watched is some(closeup) { <Card closeup={closeup}/> }
      if stage.has_gpu == false {
        <p class="alert no-gpu" role="alert">"This page needs WebGPU to draw the city."</p>
      }
    </div>
    <footer class="console">
      <Toolbox/>
      <Transport/>
      <Timeline history={stage.history} report={stage.report}/>
      <FlowChart history={stage.history} report={stage.report}/>
    </footer>
    if @shows_findings {
      <Findings on.close={@shows_findings = false}/>
    }
    <tooltips.Tooltips/>
    <toasts.ToastList/>
  </main>
}
