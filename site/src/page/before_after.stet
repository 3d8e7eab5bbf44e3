// The part of the week that keeps a city as the before, and compares the one on the screen with it.
import fields
import extra/data_table
import ../change { Change, CountedWeek, convincing_rushes }
import ../comparison { Tally }
import ../minutes
import ../week { rush_count }
import ./editor
import ./weeks

pub view BeforeAndAfter(change: Change?) {
  fn forget() {
    editor.forget_before()
    Window.focus("keep-as-before")
  }

  <section class="before-after">
    <div class="top">
      if editor.before_city is some(before) {
        <h3>
          "Before and after "
          <small>
            "Before has {before.ramps.size.with_noun("ramp", "ramps")}, {before.demand}% traffic"
            if before.wait_limit is some(limit) {
              ", a target of {before.target} and a wait limit of {limit} min."
            } else {
              " and a target of {before.target}."
            }
          </small>
        </h3>
      } else {
        <p class="muted">"Will a change help? Keep this city, edit it, and open the week again."</p>
      }
      <div class="row">
        <button id="keep-as-before" class="small" on.click={editor.keep_as_before()}>
          "Keep as before"
        </button>
        if editor.before_city is not none {
          <button class="small" on.click={editor.start_from_before()}>"Go back to before"</button>
          <button class="small ghost" on.click={forget()}>"Forget"</button>
        }
      </div>
    </div>
    if change is some(found) {
      <BothWeeks change={found}/>
    } else if weeks.before is some(before) {
      <progress
        aria-label="Running both cities"
        max={2 * rush_count}
        value={before.rushes.size + weeks.on_screen.rushes.size}
      ></progress>
    }
  </section>
}

view BothWeeks(change: Change) {
  live score = change.score()

  <div class="sides">
    <div>
      if change.judgment() is some(judgment) {
        <p class="judgment">
          <b class={judgment.name}>{judgment.title}</b>
          <span>
            "With meters, {@score.quicker.with_noun("rush is", "rushes are")} quicker and "
            "{@score.slower} slower."
            if judgment == :too_close { " It takes {convincing_rushes} to be sure." }
          </span>
        </p>
      } else {
        <p class="judgment">"The cities have no trips in common."</p>
      }
      <p class="counted">
        "{change.counted.size.with_noun("person counts", "people count")}, which leaves out "
        "{change.before.left_out.with_commas()} of before and {change.now.left_out.with_commas()} of now."
      </p>
      <p class="muted">
        "They count if they take the freeway in both, between the same home and job. Streets "
        "aren't timed."
      </p>
    </div>
    if not change.counted.is_empty() { <MinutesTable change={change}/> }
  </div>
}

data CityRow { title: Text, unmetered: Text, metered: Text }

CityRow is fields.Fields

const columns: List<data_table.Column> = [
  data_table.column("title", "Minutes a trip", sortable: false),
  data_table.column("unmetered", "No meters", sortable: false, numeric: true),
  data_table.column("metered", "With meters", sortable: false, numeric: true),
]

view MinutesTable(change: Change) {
  live rows: List<CityRow> = [row_of("Before", change.before), row_of("Now", change.now)]
  live table = data_table.table(@rows, row => row.title, columns)

  <data_table.Table table={@table} label="Minutes a trip, for those who count" cards={false}/>
}

fn row_of(title: Str, counted: CountedWeek) -> CityRow {
  week = Tally.sum_of(counted.rushes)
  CityRow {
    title,
    unmetered: minutes.figure(week.minutes_a_trip(:unmetered)),
    metered: minutes.figure(week.minutes_a_trip(:metered)),
  }
}
