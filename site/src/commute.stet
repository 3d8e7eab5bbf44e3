// Turns a plan into the trips of one rush.
import ./dice { Dice }
import ./fleet { Rush }
import ./plan { Plan, Use }
import ./ring { ticks_per_minute }
import ./scenario { Ramp, Scenario, Trip }

// Drivers set out over this long, and most of them near the middle of it.
pub const rush_ticks = 90 * ticks_per_minute

// On a usual day. Each block rounds its share up or down by chance.
const drivers_per_ten_blocks = 77

// The time that a person leaves differs from day to day, and no other block has a say in it. Their
// job is the same every day.
pub fn scenario_for(plan: Plan, rush: Rush, day: u32) -> Scenario {
  claim result.rush == rush
    and result.target == plan.target
    and result.luck == Dice(day).of(Int(rush))
  claim result.ramps.size == plan.ramps.size and every k, ramp in result.ramps {
    ramp.cell == plan.ramps[k].cell and ramp.has_meter == plan.ramps[k].has_meter
  }

  claim every trip in result.trips { is_commute(trip, plan, rush) }

  luck = Dice(day).of(Int(rush))
  ramp_of = List.filled_by(plan.uses.size, block => plan.ramp_for(block))
  var trips = List<Trip>()
  for (home, job, person) in commuters(plan) {
    invariant every trip in trips { is_commute(trip, plan, rush) }

    (from, to) = if rush == :morning { (home, job) } else { (job, home) }
    (some(entrance), some(exit)) = (ramp_of[from], ramp_of[to]) else continue

    // Someone who lives and works by the same ramp has no use for the freeway.
    if entrance == exit { continue }
    trips.push(Trip { departs: departure(luck.of(home).of(person)), entrance, exit, home, job })
  }

  ramps = plan.ramps.map(ramp => Ramp {
    cell: ramp.cell,
    side: ramp.side(),
    storage: ramp.route().storage(),
    has_meter: ramp.has_meter,
  })

  Scenario(rush, ramps, trips, plan.target, luck)
}

// A trip goes from a home to a job in the morning, and back in the evening, by those blocks' ramps.
spec fn is_commute(trip: Trip, plan: Plan, rush: Rush) -> Bool {
  (by_home, by_job) = if rush == :morning {
    (trip.entrance, trip.exit)
  } else {
    (trip.exit, trip.entrance)
  }

  plan.uses.get(trip.home) == Use.homes
    and plan.uses.get(trip.job) == Use.jobs
    and plan.ramp_for(trip.home) == by_home
    and plan.ramp_for(trip.job) == by_job
    and by_home != by_job
}

// The home and job of everyone in the city, and their number among their neighbors.
fn commuters(plan: Plan) -> List<(Size, Size, Size)> {
  claim every (home, job, _) in result {
    plan.uses.get(home) == Use.homes and plan.uses.get(job) == Use.jobs
  }

  var jobs = List<Size>(), found = List<(Size, Size, Size)>()
  for block, use in plan.uses {
    invariant every job in jobs { plan.uses.get(job) == Use.jobs }

    if use == :jobs { jobs.push(block) }
  }

  for home, use in plan.uses {
    if use != :homes or jobs.is_empty() { continue }
    dice = Dice(0).of(home)
    for person in 0..(plan.demand * drivers_per_ten_blocks + dice.below(1000)) / 1000 {
      found.push((home, favorite(jobs, dice.of(person)), person))
    }
  }

  found
}

// A person ranks each block by itself, so they only change jobs if theirs goes or a better comes.
fn favorite(jobs: [Size], taste: Dice) -> Size {
  require not jobs.is_empty()
  claim jobs.has(result)

  jobs.min_by(job => taste.of(job).state) else panic("there are no jobs")
}

fn departure(dice: Dice) -> Size {
  (dice.of(0).below(rush_ticks) + dice.of(1).below(rush_ticks)) / 2
}
