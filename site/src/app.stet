// The page: two cities side by side, which differ only in their meters.
import ./comparison { Twin }
import ./page/pane { Pane }
import ./page/stage

view Page() {
  <main class="dark">
    <header class="masthead">
      <h1>"Meters on the Ramps"</h1>
      <p class="verdict">{stage.report.verdict()}</p>
    </header>
    <div class="panes">
      for twin in Twin.all { <Pane twin={twin}/> }
      if stage.has_gpu == false {
        <p class="alert no-gpu" role="alert">"This page needs WebGPU to draw the city."</p>
      }
    </div>
  </main>
}
