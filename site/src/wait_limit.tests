// What the wait limit does to whole rushes, and what it leaves alone.
import ./dice { Dice }
import ./plan { Plan }
import ./samples { whole_week }
import ./towns { Town }

// A hash of each trip's time and wait, in both cities and all ten rushes.
fn fingerprint(plan: Plan) -> u32 {
  var hash = Dice(0)
  for rush in whole_week(plan).rushes {
    for _, trip in rush.trips {
      for spent in [trip.tally.unmetered, trip.tally.metered] {
        hash = hash.of(spent.total).of(spent.waiting)
      }
    }
  }

  hash.state
}

// These come from the program as it was before it had a limit.
test "with the limit Off, every trip of a ready-made city's week is just what it was" {
  set_time_limit(4m)
  (town, expected) = each(
    (Town.ringtown, 1344108043),
    (Town.sunday, 1443159166),
    (Town.getaway, 1165320676),
    (Town.office_park, 4006098547),
  )

  expect fingerprint(town.plan()) == expected
}
