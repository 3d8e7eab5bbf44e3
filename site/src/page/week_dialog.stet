// A dialog with the whole week of the city that's on the screen.
import icons { Icon }
import widgets/dialog
import ../change { Change }
import ../comparison { Twin }
import ../minutes
import ../scenario { Person }
import ../summary { Summary }
import ../week { rush_count }
import ./before_after { BeforeAndAfter }
import ./details { Details, FollowedDriver }
import ./editor
import ./rushes { RushTable, tone_of }
import ./stage
import ./watching
import ./weeks

pub view WeekDialog(on.close) {
  live has_drivers = week.has_drivers(editor.plan)
  live summary = Summary.of(weeks.on_screen)
  live finished = weeks.on_screen.rushes.size
  live change = if weeks.before is some(before) {
    Change.between(before, weeks.on_screen)
  } else {
    none
  }

  fn play(round: Size) {
    stage.play_from_start(round)
    on.close()
  }

  fn follow(person: Person) {
    watching.follow(person)
    on.close()
  }

  <dialog.Dialog class="week" aria-label="The whole week" on.close={on.close()}>
    <header>
      <h2>"The whole week"</h2>
      <p role="status">
        if not @has_drivers {
          "Nobody takes the freeway."
        } else if @summary is some(summary) {
          "Meters save time in {summary.rushes_won} of {rush_count} rushes."
        } else {
          "Running the week…"
        }
        if @change?.judgment() is some(judgment) {
          " Against before: " <b class={judgment.name}>{judgment.title}</b> "."
        }
      </p>
      <button class="small" autofocus on.click={on.close()}><Icon name={icons.x}/> "Done"</button>
    </header>
    // This takes the focus from a control that goes, so that keys never reach the page behind.
    <div class="body" tabindex="-1">
      if @has_drivers {
        <div class="headline">
          if @summary is some(summary) {
            <Totals summary={summary}/>
          } else {
            <label>
              "{@finished} of {rush_count} rushes finished"
              <progress max={rush_count} value={@finished}></progress>
            </label>
          }
        </div>
        <div class="parts">
          <RushTable rushes={weeks.on_screen.rushes} on.pick={play(value)}/>
          if @summary is some(summary) {
            <Details week={weeks.on_screen} summary={summary} on.follow={follow(value)}/>
          } else {
            <p class="muted">"Neighborhoods and people are added up once every rush is over."</p>
          }
        </div>
      } else {
        <p class="muted">"Paint homes and jobs, and draw a ramp near each."</p>
        if watching.followed is not none { <FollowedDriver week={weeks.on_screen}/> }
      }
      <BeforeAndAfter change={@change}/>
    </div>
  </dialog.Dialog>
}

view Totals(summary: Summary) {
  live city = summary.city

  <dl class="totals">
    for twin in Twin.all {
      <div class={twin.name}>
        <dt>"{twin.title}, a trip"</dt>
        <dd>{minutes.words(@city.minutes_a_trip(twin))}</dd>
      </div>
    }
    <div class={tone_of(@city)}>
      <dt>"The average trip"</dt>
      <dd>{minutes.effect(@city.minutes_saved())}</dd>
    </div>
    <div class="waiting">
      <dt>"Ramp wait, with meters"</dt>
      <dd>{minutes.words(@city.minutes_waiting(:metered))}</dd>
    </div>
  </dl>
}
