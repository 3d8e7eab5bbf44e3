// The card about the ramp or the driver that's being watched.
import icons { Icon }
import ../closeup { Closeup, DriverCloseup, RampCloseup }
import ../comparison { Twin }
import ./editor
import ./watching

pub view Card(closeup: Closeup) {
  <aside class="closeup" aria-label="Closeup">
    <button class="icon small ghost close" aria-label="Close" on.click={watching.stop()}>
      <Icon name={icons.x}/>
    </button>
    match closeup {
      :ramp(ramp) => <RampFacts ramp={ramp}/>
      :driver(driver) => <DriverFacts driver={driver}/>
      :off_freeway(title, reason) => {
        <h3>{title}</h3>
        <p class="lead">{reason}</p>
      }
    }
  </aside>
}

view RampFacts(ramp: RampCloseup) {
  fn remove() {
    editor.change((edit plan) => plan.remove_ramp(ramp.cell))
    watching.stop()
  }

  <h3>{ramp.title}</h3>
  <p class="lead">{ramp.status}</p>
  <div class="facts">
    for k, fact in ramp.facts key k { <p class="fact">{fact}</p> }
  </div>
  <div class="row">
    <label>
      <input
        type="checkbox"
        role="switch"
        checked={ramp.has_meter}
        on.change={editor.change((edit plan) => plan.switch_meter(ramp.cell, checked))}
      />
      "Meter"
    </label>
    <button class="small ghost end" on.click={remove()}>"Remove ramp"</button>
  </div>
}

view DriverFacts(driver: DriverCloseup) {
  <h3>{driver.title}</h3>
  <div class="facts">
    <p class="fact unmetered"><b>"{Twin.unmetered.title}: "</b> {driver.unmetered}</p>
    <p class="fact metered"><b>"{Twin.metered.title}: "</b> {driver.metered}</p>
  </div>
  if driver.outcome is some(outcome) { <p class="lead">{outcome}</p> }
}
