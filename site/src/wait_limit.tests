// What the wait limit does to whole rushes, and what it leaves alone.
import ./commute
import ./comparison { Comparison }
import ./dice { Dice }
import ./fleet { Rush }
import ./meter { WaitLimit }
import ./plan { Plan }
import ./samples { village, whole_week }
import ./towns { Town }
import ./traffic { Traffic }

// A hash of each trip's time and wait, in both cities and all ten rushes.
fn fingerprint(plan: Plan) -> u32 {
  var hash = Dice(0)
  for rush in whole_week(plan).rushes {
    for _, trip in rush.trips {
      for spent in [trip.tally.unmetered, trip.tally.metered] {
        hash = hash.of(spent.total).of(spent.waiting)
      }
    }
  }

  hash.state
}

// These come from the program as it was before it had a limit.
test "with the limit Off, every trip of a ready-made city's week is just what it was" {
  set_time_limit(4m)
  (town, expected) = each(
    (Town.ringtown, 1344108043),
    (Town.sunday, 1443159166),
    (Town.getaway, 1165320676),
    (Town.office_park, 4006098547),
  )

  expect fingerprint(town.plan()) == expected
}

fn rush_with(take plan: Plan, wait_limit: WaitLimit?, rush: Rush, day: u32) -> Comparison {
  plan.wait_limit = wait_limit
  Comparison(commute.scenario_for(plan, rush, day))
}

fn are_alike(a: Traffic, b: Traffic) -> Bool {
  a.fleet == b.fleet
    and a.drivers == b.drivers
    and a.meters == b.meters
    and a.odometer == b.odometer
}

fn has_anyone_waited(comparison: Comparison, minutes: Int) -> Bool {
  waits = List.filled_by(
    comparison.metered.fleet.departed,
    car => comparison.tally_of(car).metered.waiting,
  )
  waits.any(ticks => ticks >= minutes * 10)
}

// Runs a rush with a limit and with none, tick by tick, and returns whether the limit ever
// mattered.
fn compare_with_off(plan: Plan, limit: WaitLimit, rush: Rush, day: u32) -> Bool {
  var limited = rush_with(plan, limit, rush, day), off = rush_with(plan, none, rush, day)
  expect limited.scenario().trips == off.scenario().trips
  var has_mattered = false
  while not (limited.is_over() and off.is_over()) {
    limited.step()
    off.step()
    expect are_alike(limited.unmetered, off.unmetered)
    if not has_mattered and not are_alike(limited.metered, off.metered) {
      expect has_anyone_waited(off, limit)
      has_mattered = true
    }
  }

  has_mattered
}

test "a limit changes no trip, nothing without meters, and nothing until someone waits that long" {
  set_time_limit(4m)
  (town, limit) = (each(Town.ringtown, Town.getaway), each(1, 4, 9))
  expect compare_with_off(town.plan(), limit, each(Rush.all), 2)
}

test "the same goes for any limit, in any village and on any day" (
  seed: u32,
  limit: WaitLimit,
  rush: Rush,
  day: u32,
) {
  set_time_limit(4m)
  _ = compare_with_off(village(seed), limit, rush, day)
}
