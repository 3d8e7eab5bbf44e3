import ./commute
import ./dice { Dice }
import ./fleet { Rush }
import ./meter { WaitLimit }
import ./plan { Plan }
import ./samples { eight_ramps, scattered, scenario_of, village }
import ./scenario { Ramp, Trip }
import ./towns { Town }

fn finished(scenario: Scenario) -> Comparison {
  var comparison = Comparison(scenario)
  while not comparison.is_over() { comparison.step() }
  comparison
}

test "in heavy traffic, a wait at the light gets the city home sooner" {
  tally = finished(scenario_of(scattered(2000, 700))).tally(_ => true)
  expect tally.drivers == 2000
  expect tally.metered.waiting > tally.unmetered.waiting
  expect tally.minutes_saved() > 3.0
}

test "without meters, a ring that's gridlocked backs up its ramps too" {
  tally = finished(scenario_of(scattered(2000, 500))).tally(_ => true)
  expect tally.unmetered.waiting > tally.metered.waiting
  expect tally.minutes_saved() > 3.0
}

test "in light traffic, meters make next to no difference" {
  expect finished(scenario_of(scattered(500, 500))).tally(_ => true).minutes_saved().abs() < 0.1
}

test "with every light switched off, the two cities are the same" (seed: u32) {
  ramps = eight_ramps.map(ramp => Ramp { ..ramp, has_meter: false })
  var comparison = Comparison(scenario_of(scattered(150, 20, seed), ramps))
  for _ in 0..40 { comparison.step() }
  expect comparison.metered == comparison.unmetered
}

test "drivers have the same luck in both cities, so lights that stop nobody change nothing" (
  rush: Rush,
) {
  trips = List.filled_by(300, k => Trip { departs: 2 * k, entrance: k % 8, exit: (k + 5) % 8 })
  var comparison = Comparison(Scenario(rush, eight_ramps, trips, 30, Dice(7)))
  while not comparison.is_over() {
    comparison.step()
    expect comparison.metered.fleet == comparison.unmetered.fleet
  }
}

test "a tally matches a stopwatch on every car, at each moment" {
  var comparison = Comparison(scenario_of(scattered(600, 100)))
  var metered = 0, unmetered = 0
  while not comparison.is_over() {
    (with_meters, without) = (comparison.metered.fleet, comparison.unmetered.fleet)
    metered += with_meters.departed - with_meters.arrived
    unmetered += without.departed - without.arrived
    comparison.step()
    tally = comparison.tally(_ => true)
    expect (tally.metered.total, tally.unmetered.total) == (metered, unmetered)
  }
}

test "the wait is every tick that a car is still on its ramp after it could have left" (
  twin: Twin,
) {
  var comparison = Comparison(scenario_of(scattered(600, 100))), waited = 0
  while not comparison.is_over() {
    comparison.step()
    for car, place in comparison.traffic(twin).fleet.places {
      // A car appears in the tick after it's due, and takes six more to drive up.
      at_light = comparison.scenario().trips[car].departs + 7
      is_there = place is :ramp(_, _)
        or comparison.traffic(twin).drivers[car].entered_at == comparison.tick()
      if is_there and comparison.tick() > at_light { waited += 1 }
    }

    expect comparison.tally(_ => true).spent(twin).waiting == waited
  }

  expect waited > 0
}

test "driving up a ramp isn't waiting, but standing behind another car is" {
  pair = finished(scenario_of(List.filled(2, Trip { departs: 5, entrance: 0, exit: 1 })))
  expect pair.tally(car => car == 0).unmetered.waiting == 0
  expect pair.tally(car => car == 1).unmetered.waiting == 1
}

test "a rush with no trips is over at once, and saves nothing" {
  expect finished(scenario_of([])).tally(_ => true).minutes_saved() == 0.0
}

fn rush_with(take plan: Plan, wait_limit: WaitLimit?, rush: Rush, day: u32) -> Comparison {
  plan.wait_limit = wait_limit
  Comparison(commute.scenario_for(plan, rush, day))
}

fn are_alike(a: Traffic, b: Traffic) -> Bool {
  a.fleet == b.fleet
    and a.drivers == b.drivers
    and a.meters == b.meters
    and a.odometer == b.odometer
}

fn has_anyone_waited(comparison: Comparison, minutes: Int) -> Bool {
  waits = List.filled_by(
    comparison.metered.fleet.departed,
    car => comparison.tally_of(car).metered.waiting,
  )
  waits.any(ticks => ticks >= minutes * 10)
}

// Runs a rush with a limit and with none, tick by tick, and returns whether the limit ever
// mattered.
fn compare_with_off(plan: Plan, limit: WaitLimit, rush: Rush, day: u32) -> Bool {
  var limited = rush_with(plan, limit, rush, day), off = rush_with(plan, none, rush, day)
  expect limited.scenario().trips == off.scenario().trips
  var has_mattered = false
  while not (limited.is_over() and off.is_over()) {
    limited.step()
    off.step()
    expect are_alike(limited.unmetered, off.unmetered)
    if not has_mattered and not are_alike(limited.metered, off.metered) {
      expect has_anyone_waited(off, limit)
      has_mattered = true
    }
  }

  has_mattered
}

test "a wait limit changes no trip, nothing without meters, and nothing until it's reached" {
  set_time_limit(4m)
  (town, limit) = (each(Town.ringtown, Town.getaway), each(1, 4, 9))
  expect compare_with_off(town.plan(), limit, each(Rush.all), 2)
}

test "the same goes for any wait limit, in any village and on any day" (
  seed: u32,
  limit: WaitLimit,
  rush: Rush,
  day: u32,
) {
  set_time_limit(4m)
  _ = compare_with_off(village(seed), limit, rush, day)
}
