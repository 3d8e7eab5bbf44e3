// The page: two cities side by side, which differ only in their meters.
import widgets/toasts
import widgets/tooltips
import ./comparison { Twin }
import ./page/card { Card }
import ./page/charts { FlowChart, Timeline }
import ./page/double_click
import ./page/hand
import ./page/keys
import ./page/masthead { Masthead }
import ./page/pane { Pane }
import ./page/stage
import ./page/toolbox { Toolbox }
import ./page/transport { Transport }
import ./page/watching

view Page() {
  <main class="dark" on.mount={double_click.listen()} on.keydown={keys.press(event)}>
    <Masthead/>
    <div class="panes" class.zoomed={hand.is_zoomed}>
      for twin in Twin.all { <Pane twin={twin}/> }
      if hand.is_zoomed {
        <button class="small zoom-out" on.click={hand.show_whole_city()}>"Whole city"</button>
      } else {
        <p class="hint">{hand.tool.hint}</p>
      }
      <p class="under-cursor" role="status">{hand.under_cursor}</p>
      if stage.has_gpu == false {
        <p class="alert no-gpu" role="alert">"This page needs WebGPU to draw the city."</p>
      }
    </div>
    <footer class="console">
      if watching.card is some(closeup) { <Card closeup={closeup}/> }
      <Toolbox/>
      <Transport/>
      <Timeline history={stage.history} report={stage.report}/>
      <FlowChart history={stage.history} report={stage.report}/>
    </footer>
    <tooltips.Tooltips/>
    <toasts.ToastList/>
  </main>
}
