// Who a week was good for: its neighborhoods, its people, and the driver who's followed.
import ../closeup { name_of, ramp_title, title_of, why_off_freeway }
import ../comparison { Tally }
import ../draw/bands
import ../layout
import ../minutes
import ../scenario { Person }
import ../summary { People, Summary }
import ../week { Week }
import ./rushes { tone_of }
import ./watching

pub view Details(week: Week, summary: Summary, on.follow: Person) {
  <div class="details">
    <Neighborhoods tallies={summary.neighborhoods}/>
    <Everyone people={summary.people} on.follow={on.follow(value)}/>
    <div class="pair">
      <section class="longest-wait">
        <h3>"The longest wait " <small>"With meters"</small></h3>
        if summary.longest_wait is some(wait) {
          <p>
            <b>{minutes.words_for_ticks(wait.ticks)}</b>
            ", at the {ramp_title(wait.ramp)} on {week.rushes[wait.round].title()}."
          </p>
        } else {
          <p>"Nobody waits on a ramp."</p>
        }
      </section>
      <FollowedDriver week={week}/>
    </div>
  </div>
}

// Each is tinted as strongly as its band would be.
view Neighborhoods(tallies: [Tally]) {
  <section class="neighborhoods">
    <h3>"Each neighborhood " <small>"A trip, over the week"</small></h3>
    <ul>
      for k, tally in tallies key k {
        <li class={tone_of(tally)}>
          <i class="tint" style.opacity={F64(bands.strength_of(F32(tally.minutes_saved())))}></i>
          <span>{layout.neighborhoods[k]}</span>
          <b>
            if tally.drivers == 0 { "no trips" } else { "{minutes.effect(tally.minutes_saved())}" }
          </b>
        </li>
      }
    </ul>
  </section>
}

view Everyone(people: People, on.follow: Person) {
  <section class="people">
    <h3>"The people " <small>"With each one's ten trips added up"</small></h3>
    <div class="shares" aria-hidden="true">
      <span class="gained" style.flex-grow={people.saving}></span>
      <span class="even" style.flex-grow={people.even}></span>
      <span class="lost" style.flex-grow={people.losing}></span>
    </div>
    <ul>
      <li class="gained">{people.saving.with_noun("saves time", "save time")}</li>
      <li class="even">{people.even.with_noun("comes out even", "come out even")}</li>
      <li class="lost">{people.losing.with_noun("loses time", "lose time")}</li>
    </ul>
    <div class="worst-off">
      if people.worst_off is some(worst) {
        <p>
          "{title_of(worst.person)}, loses most: "
          <b class="lost">{minutes.words_for_ticks(-worst.tally.ticks_saved())}</b>
          ", with a week of {both_cities(worst.tally)}."
        </p>
        <button class="small" on.click={on.follow(worst.person)}>
          "Follow {name_of(worst.person)}"
        </button>
      } else {
        <p>"Nobody loses time."</p>
      }
    </div>
  </section>
}

fn both_cities(tally: Tally) -> Text {
  without = minutes.words_for_ticks(tally.unmetered.total)
  "{without} without meters and {minutes.words_for_ticks(tally.metered.total)} with"
}

pub view FollowedDriver(week: Week) {
  <section class="followed">
    <h3>"The driver that you follow"</h3>
    if watching.followed is some(person) {
      tally = week.tally_of(person)
      if tally.drivers > 0 {
        <p>"{title_of(person)}, spends {both_cities(tally)}."</p>
      } else {
        <p>"{title_of(person)}, has no trips. {why_off_freeway(week.plan, person)}"</p>
      }
    } else {
      <p class="muted">"Follow a driver, and their week shows here."</p>
    }
  </section>
}
