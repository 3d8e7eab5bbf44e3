import ./dice { Dice }
import ./samples { village, whole_week }
import ./towns { Town }

test "a week runs from Day 1 evening to Day 6 morning" {
  expect whole_week(Town.meadow.plan()).rushes.map(rush => rush.title()) == [
    "Day 1 evening",
    "Day 2 morning",
    "Day 2 evening",
    "Day 3 morning",
    "Day 3 evening",
    "Day 4 morning",
    "Day 4 evening",
    "Day 5 morning",
    "Day 5 evening",
    "Day 6 morning",
  ]
}

test "each rush ends as it does for someone who just sits and watches" {
  set_time_limit(2m)
  plan = village(each(1, 2, 3))
  var playback = Playback(plan)
  for round, rush in whole_week(plan).rushes {
    while playback.round < round or not playback.is_over() { playback.advance(0.25, 32.0) }
    expect rush.report == Report.of(playback) and rush.trips.size == rush.report.trips > 0

    scenario = playback.comparison.scenario()
    expect rush.trips.keys() == scenario.trips.map(trip => trip.person)
    for car, trip in scenario.trips {
      expect rush.trips.get(trip.person) == TimedTrip {
        job: trip.job,
        entrance: plan.ramps[trip.entrance].cell,
        tally: playback.comparison.tally(other => other == car),
      }
    }
  }
}

// A hash of each trip's time and wait, in both cities and all ten rushes.
fn fingerprint(plan: Plan) -> u32 {
  var hash = Dice(0)
  for rush in whole_week(plan).rushes {
    for _, trip in rush.trips {
      for spent in [trip.tally.unmetered, trip.tally.metered] {
        hash = hash.of(spent.total).of(spent.waiting)
      }
    }
  }

  hash.state
}

// The hashes are recorded, so that nothing can change a trip unnoticed.
test "every trip of a ready-made city's week takes its recorded time, with its recorded wait" {
  set_time_limit(4m)
  (town, expected) = each(
    (Town.ringtown, 1344108043),
    (Town.sunday, 1443159166),
    (Town.getaway, 1165320676),
    (Town.office_park, 4006098547),
  )

  expect fingerprint(town.plan()) == expected
}
