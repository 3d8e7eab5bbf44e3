// Runs the week of the city on the screen and then the before's, for as long as the dialog is open.
import ../plan { Plan }
import ../week { Week }
import ./dialogs
import ./editor

// A week is fixed by its plan, so the rushes that are finished never have to be run again.
var known: List<Week> = []

pub live on_screen = week_of(editor.plan)
pub live before = editor.before_city.map(plan => week_of(plan))

fn week_of(plan: Plan) -> Week {
  @known.first_where(week => week.plan == plan) else Week(plan)
}

task run {
  run while dialogs.current == :week
  restart on editor.plan, editor.before_city

  @known.retain(week => week.plan == editor.plan or editor.before_city == week.plan)
  await finish(week_of(editor.plan))
  if editor.before_city is some(plan) { await finish(week_of(plan)) }
}

// It pauses for a timer and not for a frame, so that a slow GPU doesn't hold it up.
fn finish(take week: Week) {
  while not week.is_whole() {
    var playback = week.next_rush()
    while not playback.is_over() {
      await sleep(1ms)
      playback.catch_up()
    }

    week.record(playback)
    @known.retain(other => other.plan != week.plan)
    @known.push(copy week)
  }
}
