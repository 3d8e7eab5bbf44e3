// The week's table, with a row for each rush that's finished.
import fields
import extra/data_table
import ../comparison { Tally }
import ../minutes
import ../week { Outcome }

data RushRow { round: Int, title: Text, unmetered: Text, metered: Text, saving: Text }

RushRow is fields.Fields

const columns: List<data_table.Column> = [
  data_table.column("title", "Rush", sortable: false),
  data_table.column("unmetered", "No meters", sortable: false, numeric: true),
  data_table.column("metered", "With meters", sortable: false, numeric: true),
  data_table.column("saving", "Saving", sortable: false, numeric: true),
]

pub view RushTable(rushes: [Outcome], on.pick: Size) {
  live rows = List.filled_by(rushes.size, round => row_of(rushes[round], round))
  live table = data_table.table(@rows, row => row.title, columns)

  <section class="rushes">
    <h3>"Each rush " <small>"Minutes a trip. Pick one to watch it."</small></h3>
    <data_table.Table table={@table} label="Each rush" empty="None has finished yet." cards={false}>
      view cell(row, field) {
        match field {
          "title" => <button class="link row-link" on.click={on.pick(row.round)}>
            {row.title}
          </button>
          "saving" => if rushes.get(row.round) is some(rush) {
            <span class={tone_of(rush.report.city)}>{row.saving}</span>
          }
          else => "{@table.cell_text(row, field)}"
        }
      }
    </data_table.Table>
  </section>
}

fn row_of(rush: Outcome, round: Size) -> RushRow {
  city = rush.report.city
  RushRow {
    round,
    title: rush.title(),
    unmetered: minutes.figure(city.minutes_a_trip(:unmetered)),
    metered: minutes.figure(city.minutes_a_trip(:metered)),
    saving: minutes.effect(city.minutes_saved()),
  }
}

// The class that colors a saving.
pub fn tone_of(tally: Tally) -> Literal {
  if tally.ticks_saved() > 0 { "gained" } else if tally.ticks_saved() < 0 { "lost" } else { "even" }
}
