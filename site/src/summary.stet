// What a whole week comes to. Wins and losses are counted in ticks, before any rounding.
import ./comparison { Tally }
import ./layout
import ./ring { Cell }
import ./scenario { Person }
import ./week { Week }

// One person's trips of the week, added up.
pub data PersonalWeek { person: Person, tally: Tally }

pub data People { saving: Size, even: Size, losing: Size, worst_off: PersonalWeek? }

pub data Wait { ticks: Int, ramp: Cell, round: Size }

pub data Summary {
  city: Tally,
  rushes_won: Size,
  neighborhoods: List<Tally>,
  people: People,
  longest_wait: Wait?,
}

// There are no totals until all ten rushes are over.
pub fn Summary.of(week: Week) -> Summary? {
  claim (result is none) == (week.rushes.size < 10)
  claim if result is some(summary) {
    summary.city.drivers == week.rushes.sum(rush => rush.report.city.drivers)
      and summary.city.metered.total == week.rushes.sum(rush => rush.report.city.metered.total)
      and summary.city.metered.waiting == week.rushes.sum(rush => rush.report.city.metered.waiting)
      and summary.city.unmetered.total == week.rushes.sum(rush => rush.report.city.unmetered.total)
  }

  claim if result is some(summary) {
    summary.rushes_won == week.rushes.count(
      rush => rush.report.city.metered.total < rush.report.city.unmetered.total
    )
  }

  claim if result is some(summary) {
    summary.neighborhoods.size == 12 and every k, tally in summary.neighborhoods {
      tally.drivers == week.rushes.sum(rush => rush.report.neighborhoods[k].drivers)
        and tally.metered.total
          == week.rushes.sum(rush => rush.report.neighborhoods[k].metered.total)
        and tally.unmetered.total
          == week.rushes.sum(rush => rush.report.neighborhoods[k].unmetered.total)
    }
  }

  claim if result is some(summary) {
    summary.people.saving == week.people().count(person => week.tally_of(person).ticks_saved() > 0)
      and summary.people.losing
        == week.people().count(person => week.tally_of(person).ticks_saved() < 0)
  }

  claim if result is some(summary) {
    summary.longest_wait == longest_wait(week) and summary.people == People.of(personal_weeks(week))
  }

  if not week.is_whole() { return none }
  Summary {
    city: Tally.sum_of(week.rushes.map(rush => rush.report.city)),
    rushes_won: week.rushes.count(rush => rush.report.city.ticks_saved() > 0),
    neighborhoods: List.filled_by(
      layout.neighborhoods.size,
      k => Tally.sum_of(week.rushes.map(rush => rush.report.neighborhoods[k])),
    ),
    people: People.of(personal_weeks(week)),
    longest_wait: longest_wait(week),
  }
}

fn personal_weeks(week: Week) -> List<PersonalWeek> {
  claim result.size == week.people().size and every k, one in result {
    one.person == week.people()[k] and one.tally == week.tally_of(one.person)
  }

  week.people().map(person => PersonalWeek { person, tally: week.tally_of(person) })
}

fn People.of(everyone: [PersonalWeek]) -> People {
  claim result.saving == everyone.count(one => one.tally.metered.total < one.tally.unmetered.total)
  claim result.losing == everyone.count(one => one.tally.metered.total > one.tally.unmetered.total)
  claim result.saving + result.even + result.losing == everyone.size

  // Somebody is named just if anyone loses, and then nobody loses more than they do.
  claim (result.worst_off is none) == (result.losing == 0)
  claim if result.worst_off is some(worst) {
    everyone.has(worst)
      and worst.tally.ticks_saved() < 0
      and every other in everyone { worst.tally.ticks_saved() <= other.tally.ticks_saved() }
  }

  losers = everyone.filter(one => one.tally.ticks_saved() < 0)
  People {
    saving: everyone.count(one => one.tally.ticks_saved() > 0),
    even: everyone.count(one => one.tally.ticks_saved() == 0),
    losing: losers.size,
    worst_off: losers.min_by(one => (one.tally.ticks_saved(), one.person.home, one.person.number)),
  }
}

// In the city with meters. Of equal waits this is the first, and it's none if nobody waits.
fn longest_wait(week: Week) -> Wait? {
  claim every rush in week.rushes {
    every _, trip in rush.trips { trip.tally.metered.waiting <= (result?.ticks else 0) }
  }

  claim if result is some(wait) {
    wait.ticks > 0 and week.rushes.get(wait.round) is some(rush) and any _, trip in rush.trips {
      trip.entrance == wait.ramp and trip.tally.metered.waiting == wait.ticks
    }
  }

  var longest: Wait? = none
  for round, rush in week.rushes {
    for _, trip in rush.trips {
      ticks = trip.tally.metered.waiting
      if ticks > (longest?.ticks else 0) { longest = Wait { ticks, ramp: trip.entrance, round } }
    }
  }

  longest
}
