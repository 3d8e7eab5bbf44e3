import ./comparison { Comparison, Tally }
import ./layout
import ./plan { Demand, DrawnRamp }
import ./towns { Town }

fn outcome(plan: Plan, rush: Rush, day: u32) -> Tally {
  var comparison = Comparison(scenario_for(plan, rush, day))
  while not comparison.is_over() { comparison.step() }
  comparison.tally(_ => true)
}

test "the evening's trips are the morning's, the other way" {
  plan = Town.ringtown.plan()
  there = scenario_for(plan, :morning, 1).trips
  back = scenario_for(plan, :evening, 1).trips
  expect there.size > 1000
  expect there.map(trip => (trip.person.home, trip.job, trip.entrance, trip.exit)).sorted()
    == back.map(trip => (trip.person.home, trip.job, trip.exit, trip.entrance)).sorted()

  for trip in there {
    expect plan.uses[trip.person.home] == :homes and plan.uses[trip.job] == :jobs
    expect plan.ramp_for(trip.person.home) == trip.entrance and trip.entrance != trip.exit
  }
}

// The ticks at which each block's drivers set out.
fn timetable(scenario: Scenario) -> Set<(Size, Size)> {
  Set.of(scenario.trips.map(trip => (trip.person.home, trip.departs)))
}

fn commutes(scenario: Scenario) -> List<(Size, Size)> {
  scenario.trips.map(trip => (trip.person.home, trip.job)).sorted()
}

test "each rush has its own luck and its own times of leaving, and the same commutes" {
  plan = Town.ringtown.plan()
  rushes = [1, 2, 3, 4, 5, 8, 257].flat_map(
    day => Rush.all.map(rush => scenario_for(plan, rush, u32(day)))
  )
  for later, today in rushes {
    times = timetable(today)
    for earlier in rushes[..later] {
      expect today.luck != earlier.luck and commutes(today) == commutes(earlier)
      expect earlier.trips.count(trip => times.has((trip.person.home, trip.departs)))
        < times.size / 10
    }
  }
}

test "the second morning isn't played again as the third evening" {
  plan = Town.ringtown.plan()
  expect timetable(scenario_for(plan, :morning, 2)) != timetable(scenario_for(plan, :evening, 3))
}

test "drivers get on and off by the ramps whose feet are nearest" {
  plan = Town.ringtown.plan()
  for trip in scenario_for(plan, :morning, 2).trips {
    for (block, used) in [(trip.person.home, trip.entrance), (trip.job, trip.exit)] {
      center = layout.blocks[block].center()
      nearest = (plan.ramps[used].foot - center).length()
      expect plan.ramps.all(ramp => (ramp.foot - center).length() >= nearest)
    }
  }
}

test "the drivers are 7.7 to a block on a usual day, and follow the setting for traffic" {
  var plan = Town.ringtown.plan()
  plan.demand = each(50, 100, 140)
  expected = F64(plan.uses.count(use => use == :homes) * plan.demand) * 0.077
  expect (F64(commuters(plan).size) - expected).abs() < expected / 50.0
}

test "each ramp holds as many cars as its own curve has room for" {
  plan = Town.ringtown.plan()
  for k, ramp in scenario_for(plan, :evening, 1).ramps {
    // A cell is 2.18 units long, and cars queue two abreast.
    expect (F32(ramp.storage) - plan.ramps[k].route().length() / 1.091 + 0.5).abs() < 0.55
    expect (ramp.side == :inner) == (plan.ramps[k].foot.length() < 100)
  }
}

test "changing the meters changes nobody's trip" {
  var plan = Town.ringtown.plan()
  before = scenario_for(plan, :evening, 1)
  plan.target = 20
  plan.switch_meter(72, false)
  expect scenario_for(plan, :evening, 1).trips == before.trips
}

test "more homes add trips, and leave the others as they were" {
  var plan = Town.ringtown.plan()
  before = scenario_for(plan, :evening, 1).trips
  plan.paint(layout.point(0.69, 144), 20, :homes)
  after = scenario_for(plan, :evening, 1).trips
  expect after.size > before.size and before.all(trip => after.has(trip))
}

test "one more block of jobs leaves nearly everyone their job, and their time to leave" {
  var plan = Town.ringtown.plan()
  before = scenario_for(plan, :evening, 1)
  plan.paint(layout.blocks[plan.uses.find(:park) else panic("no park")].center(), 1, :jobs)
  after = scenario_for(plan, :evening, 1)
  expect before.trips.size == 1815
  expect before.trips.count(trip => after.trips.has(trip)) > before.trips.size * 97 / 100

  // Only those whose old or new job is by their own ramp are missing from one of the two rushes.
  times = timetable(after)
  expect before.trips.count(trip => times.has((trip.person.home, trip.departs))) > 1600
}

type BlockNumber = Int where 0 <= it < layout.blocks.size

test "painting a block changes nobody's job, except to that block or from it" (
  block: BlockNumber,
  use: Use,
) {
  var plan = Town.ringtown.plan()
  old_jobs = Map.of(commuters(plan), commuter => (commuter.person, commuter.job))
  plan.paint(layout.blocks[block].center(), 1, use)
  for commuter in commuters(plan) {
    if commuter.person.home == block { continue }
    expect old_jobs.get(commuter.person) is some(was)
      and (commuter.job == was or commuter.job == block or was == block)
  }
}

test "a commuter has one trip to their own job, unless that's by their own ramp" (
  town: Town,
  demand: Demand,
) {
  set_time_limit(2m)
  var city = town.plan()
  city.demand = demand
  trips = scenario_for(city, :morning, 2).trips
  job_driven_to = Map.of(trips, trip => (trip.person, trip.job))
  expect job_driven_to.size == trips.size
  for home in 0..layout.blocks.size by 7 {
    for number in 0..12 {
      person = Person { home, number }
      job = job_of(city, person)
      is_far = job is some(block) and city.ramp_for(block) != city.ramp_for(home)
      expect job_driven_to.get(person) == if is_far { job } else { none }
    }
  }
}

test "every block of jobs gets about its share of the workers" {
  plan = Town.ringtown.plan()
  people = commuters(plan)
  share = people.size / plan.uses.count(use => use == :jobs)
  for block, use in plan.uses {
    if use == :jobs {
      expect share / 3 < people.count(commuter => commuter.job == block) < share * 2
    }
  }
}

test "meters save Ringtown minutes on a weekday" (rush: Rush) {
  tally = outcome(Town.ringtown.plan(), rush, 1)
  expect tally.minutes_saved() > 5.0 and tally.minutes_waiting(:metered) < 5.0
}

test "they make next to no difference on a Sunday" (rush: Rush) {
  expect outcome(Town.sunday.plan(), rush, u32(each(1..4))).minutes_saved().abs() < 0.5
}

test "they cost minutes where a few ramps take everyone" {
  expect outcome(Town.office_park.plan(), :evening, 1).minutes_saved() < -1.0
}

test "there are no trips without homes, jobs and two ramps" {
  var no_jobs = Town.ringtown.plan(), one_ramp = Town.ringtown.plan()
  no_jobs.paint(layout.point(0, 0), 200, :homes)
  while one_ramp.ramps.size > 1 { one_ramp.remove_ramp(one_ramp.ramps[0].cell) }
  for plan in [Town.meadow.plan(), no_jobs, one_ramp] {
    expect scenario_for(plan, :evening, 1).trips.is_empty()
  }
}

test "with ramps in the right places, meters win in the office park too" {
  set_time_limit(2m)
  var plan = Town.office_park.plan()
  for cell in [36, 72, 97] { plan.remove_ramp(cell) }
  for (cell, bearing, street) in [
    (24, 0.13, 124), (40, 0.16, 77), (56, 0.19, 135), (72, 0.2, 55), (88, 0.25, 124),
    (104, 0.24, 77),
  ] {
    plan.add_ramp(DrawnRamp { cell, foot: layout.point(F32(bearing), F32(street)) })
  }

  saved = List.filled_by(8, day => outcome(plan, :evening, u32(day + 1)).minutes_saved())
  expect saved[0] > 1.0 and saved.sum() / 8.0 > 1.0
}

test "the most crowded city that can be drawn still gets to work" {
  set_time_limit(2m)
  var plan = Plan()
  plan.paint(layout.point(0, 0), 200, :homes)
  plan.paint(layout.blocks[0].center(), 1, :jobs)
  for cell in 0..288 by 12 {
    plan.add_ramp(DrawnRamp {
      cell,
      foot: layout.point(F32(cell) / 288, if cell % 24 == 0 { 77 } else { 124 }),
    })
  }

  plan.demand = 140
  plan.wait_limit = each(none, some(1), some(15))
  var comparison = Comparison(scenario_for(plan, :morning, 1))
  while not comparison.is_over() and comparison.tick() < 20_000 { comparison.step() }
  expect plan.ramps.size == 24 and comparison.scenario().trips.size > 3500 and comparison.is_over()
}

// Each has a city's trips, and the ticks that they take without meters and with them, added up over
// its first evening and morning.
test "the ready-made cities have their recorded trips and minutes" {
  set_time_limit(2m)
  figures = Town.all.map(town => {
    tallies = [outcome(town.plan(), :evening, 1), outcome(town.plan(), :morning, 2)]
    (
      tallies.sum(tally => tally.drivers),
      tallies.sum(tally => tally.unmetered.total),
      tallies.sum(tally => tally.metered.total),
    )
  })

  expect figures == [
    (3630, 1085570, 382970), (2346, 110151, 109858), (4542, 3429853, 1086041),
    (4254, 1661350, 1756280), (0, 0, 0),
  ]
}
