// A dialog that tries the city at several levels of traffic and several targets.
import widgets/dialog
import ../comparison { Tally, Twin }
import ../minutes
import ../study { Setting, Trial }
import ./editor
import ./stage

pub view StudyDialog(on.close) {
  var found = Map<Setting, Tally>()

  // Another tab may change the city.
  task run_trials {
    restart on editor.plan

    @found = Map()
    for setting in study.demands + study.targets {
      tally = await result_of(Trial(editor.plan, setting, stage.report.round))
      @found[setting] = tally
    }
  }

  fn adopt(setting: Setting) {
    editor.change((edit plan) => setting.apply(edit plan))
    on.close()
  }

  <dialog.Dialog class="study" aria-label="When do meters help?" on.close={on.close()}>
    <h2 tabindex="-1" autofocus>"When do meters help?"</h2>
    <p class="muted">
      "Each pair of bars is your city's average trip over the whole {stage.report.rush().name} rush, "
      <b class="unmetered">"without meters"</b> " and " <b class="metered">"with them"</b>
      ". The "
      <b class="waiting">"amber"</b>
      " part is the wait on a ramp. Pick a pair to watch it."
    </p>
    <div class="sweeps">
      <Sweep
        title="As traffic grows"
        settings={study.demands}
        found={@found}
        on.pick={adopt(value)}
      />
      <Sweep
        title="As the target loosens"
        settings={study.targets}
        found={@found}
        on.pick={adopt(value)}
      />
    </div>
    <footer><button on.click={on.close()}>"Done"</button></footer>
  </dialog.Dialog>
}

fn result_of(take trial: Trial) -> Tally {
  loop {
    if trial.advance() is some(tally) { return tally }
    _ = await Window.next_frame()
  }
}

view Sweep(title: Str, settings: [Setting], found: Map<Setting, Tally>, on.pick: Setting) {
  live longest = settings
      .filter_map(setting => found.get(setting).map(tally => slower_trip(tally)))
      .max()
    else 0.0

  <section>
    <h3>{title}</h3>
    for k, setting in settings key k {
      <button class="plain trial" on.click={on.pick(setting)}>
        <span class="setting">{setting.label()}</span>
        if found.get(setting) is some(tally) {
          <Bars tally={tally} longest={max(@longest, 1.0)}/>
          <span class="effect">{minutes.effect(tally.minutes_saved())}</span>
        } else {
          <span class="muted">"Running…"</span>
        }
      </button>
    }
  </section>
}

fn slower_trip(tally: Tally) -> F64 {
  max(tally.minutes_a_trip(:metered), tally.minutes_a_trip(:unmetered))
}

view Bars(tally: Tally, longest: F64) {
  <span class="bars">
    for twin in Twin.all {
      spent = tally.spent(twin)
      trip = tally.minutes_a_trip(twin)
      <span class="line {twin.name}">
        <span class="bar" style.width="{80.0 * trip / longest}%">
          <span
            class="bar waiting"
            style.width="{100 * spent.waiting / max(spent.total, 1)}%"
          ></span>
        </span>
        {minutes.figure(trip)}
      </span>
    }
  </span>
}
