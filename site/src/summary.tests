import ./comparison { Spent, Twin }
import ./plan { Plan }
import ./samples { played_to_end, village, whole_week }
import ./towns { Town }

fn summary_of(plan: Plan) -> Summary { Summary.of(whole_week(plan)) else panic("it isn't whole") }

// One trip, as someone with a stopwatch would note it.
data Noted { person: Person, round: Size, ramp: Cell, without: Int, metered: Int, wait: Int }

// The slow way, which reads each driver's own times at the end of each rush.
fn noted_trips(plan: Plan) -> List<Noted> {
  var noted = List<Noted>()
  for round in 0..10 {
    comparison = played_to_end(plan, round).comparison
    for car, trip in comparison.scenario().trips {
      ramp = comparison.scenario().ramps[trip.entrance]
      (plain, metered) = (comparison.unmetered.drivers[car], comparison.metered.drivers[car])
      left_at = trip.departs + 1
      noted.push(Noted {
        person: trip.person,
        round,
        ramp: ramp.cell,
        without: (plain.arrived_at else panic("not there")) - left_at,
        metered: (metered.arrived_at else panic("not there")) - left_at,
        wait: (metered.entered_at else panic("not on")) - left_at - ramp.ticks_to_light(),
      })
    }
  }

  noted
}

fn saved(trips: [Noted]) -> Int { trips.sum(trip => trip.without - trip.metered) }

test "a week's totals are those of a stopwatch on every trip" {
  set_time_limit(2m)
  plan = village(u32(each(0..6)), each(50, 140))
  (summary, trips) = (summary_of(plan), noted_trips(plan))
  expect summary.city.drivers == trips.size > 0
  expect summary.city.unmetered.total == trips.sum(trip => trip.without)
  expect summary.city.metered
    == Spent { total: trips.sum(trip => trip.metered), waiting: trips.sum(trip => trip.wait) }
  expect summary.rushes_won
    == List
      .filled_by(10, round => saved(trips.filter(trip => trip.round == round)))
      .count(n => n > 0)
  for k, tally in summary.neighborhoods {
    local = trips.filter(trip => layout.blocks[trip.person.home].neighborhood == k)
    expect (tally.drivers, tally.ticks_saved()) == (local.size, saved(local))
  }

  var savings = List<(Int, Size, Size)>()
  for first in trips.filter(trip => trip.round == 0) {
    own = trips.filter(trip => trip.person == first.person)
    expect own.size == 10
    savings.push((saved(own), first.person.home, first.person.number))
  }

  people = summary.people
  expect people.saving == savings.count(one => one.0 > 0)
  expect people.even == savings.count(one => one.0 == 0)
  expect people.losing == savings.count(one => one.0 < 0)
  expect people.worst_off.map(one => (one.tally.ticks_saved(), one.person.home, one.person.number))
    == savings.filter(one => one.0 < 0).min()

  longest = trips.sorted_by(trip => -trip.wait)[0]
  expect summary.longest_wait
    == Wait { ticks: longest.wait, ramp: longest.ramp, round: longest.round }
}

test "there are no totals while a rush is missing" {
  var week = Week(village(1))
  for _ in 0..10 {
    expect Summary.of(week) is none
    week.record(played_to_end(week.plan, week.rushes.size))
  }

  expect Summary.of(week) is not none
}

test "with every meter off, everyone is even and no rush is won" {
  var plan = village(1)
  for ramp in Town.ringtown.plan().ramps { plan.switch_meter(ramp.cell, false) }
  summary = summary_of(plan)
  expect summary.rushes_won == 0
  expect summary.people
    == People { saving: 0, even: summary.city.drivers / 10, losing: 0, worst_off: none }
}

test "an empty city has nobody to name, and no wait" {
  summary = summary_of(Town.meadow.plan())
  expect summary.people == People { saving: 0, even: 0, losing: 0, worst_off: none }
  expect summary.city == Tally {} and summary.longest_wait is none
}

fn loses(ticks: Int, home: Size, number: Size) -> PersonalWeek {
  PersonalWeek {
    person: Person { home, number },
    tally: Tally {
      drivers: 10,
      metered: Spent { total: 500 + ticks },
      unmetered: Spent { total: 500 },
    },
  }
}

test "a single tick is a win or a loss, and a tie goes the same way in any order" {
  everyone = [loses(1, 5, 0), loses(1, 4, 2), loses(1, 4, 1), loses(0, 0, 0), loses(-1, 0, 1)]
  turn = each(0..5)
  expect People.of(everyone[turn..] + everyone[..turn])
    == People { saving: 1, even: 1, losing: 3, worst_off: loses(1, 4, 1) }
}
