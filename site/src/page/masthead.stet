// The top of the page: the title, the verdict, and the buttons that open things.
import icons { Icon }
import widgets/menus
import ../comparison { Twin }
import ../minutes
import ../towns { Town }
import ./dialogs
import ./editor
import ./guide { Guide }
import ./stage
import ./study_dialog { StudyDialog }
import ./week_dialog { WeekDialog }

pub view Masthead() {
  <header class="masthead">
    <h1>"Meters on the Ramps"</h1>
    <p class="verdict">{stage.report.verdict()}</p>
    <BothAverages/>
    <div class="row">
      <button class="small ghost" on.click={stage.ask(:follow_anyone)}>
        <Icon name={icons.car_front}/>
        "Follow a driver"
      </button>
      <TownMenu/>
      <button class="small" on.click={dialogs.open(:study)}>"When do meters help?"</button>
      <button class="small primary" on.click={dialogs.open(:week)}>"The whole week"</button>
    </div>
    <button
      class="icon small ghost"
      aria-label="How it works"
      data-tip="How it works"
      on.click={dialogs.open(:guide)}
    >
      <Icon name={icons.circle_question_mark}/>
    </button>
  </header>
  match dialogs.current {
    some(:study) => <StudyDialog on.close={dialogs.close()}/>
    some(:week) => <WeekDialog on.close={dialogs.close()}/>
    some(:guide) => <Guide on.close={dialogs.close()}/>
    none => {}
  }
}

// A phone's first screen has room for just one of the pictures.
view BothAverages() {
  live city = stage.report.city

  <dl class="both-averages">
    for twin in Twin.all {
      <div class={twin.name}>
        <dt>{twin.title}</dt>
        <dd>
          <b>
            if @city.drivers == 0 { "–" } else { "{minutes.figure(@city.minutes_a_trip(twin))}" }
          </b>
          if stage.report.is_over { " min a trip" } else { " min a trip so far" }
        </dd>
      </div>
    }
  </dl>
}

view TownMenu() {
  <menus.Menu class="small ghost">
    view label() { <Icon name={icons.map}/> "Cities" }
    for town in Town.all {
      <menus.MenuItem on.click={editor.start_from(town.plan())}>{town.title}</menus.MenuItem>
    }
    if editor.my_city is some(plan) {
      <menus.MenuItem on.click={editor.start_from(plan)}>"My city"</menus.MenuItem>
    }
  </menus.Menu>
}
