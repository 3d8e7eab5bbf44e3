// Turns a plan into the trips of one rush.
import ./dice { Dice }
import ./fleet { Rush }
import ./plan { Plan, Use }
import ./ring { ticks_per_minute }
import ./scenario { Person, Ramp, Scenario, Trip }

// Drivers set out over this long, and most of them near the middle of it.
pub const rush_ticks = 90 * ticks_per_minute

// On a usual day. Each block rounds its share up or down by chance.
const drivers_per_ten_blocks = 77

// The time that a person leaves differs from day to day, and no other block has a say in it. Their
// job is the same every day.
pub fn scenario_for(plan: Plan, rush: Rush, day: u32) -> Scenario {
  claim result.rush == rush
    and result.target == plan.target
    and result.wait_limit == plan.wait_limit
    and result.luck == Dice(day).of(Int(rush))
  claim result.ramps.size == plan.ramps.size and every k, ramp in result.ramps {
    ramp.cell == plan.ramps[k].cell and ramp.has_meter == plan.ramps[k].has_meter
  }

  claim every trip in result.trips { is_commute(trip, plan, rush) }

  luck = Dice(day).of(Int(rush))
  ramp_of = List.filled_by(plan.uses.size, block => plan.ramp_for(block))
  var trips = List<Trip>()
  for commuter in commuters(plan) {
    invariant every trip in trips { is_commute(trip, plan, rush) }

    (person, job) = (commuter.person, commuter.job)
    (from, to) = if rush == :morning { (person.home, job) } else { (job, person.home) }
    (some(entrance), some(exit)) = (ramp_of[from], ramp_of[to]) else continue

    // Someone who lives and works by the same ramp has no use for the freeway.
    if entrance == exit { continue }
    departs = departure(luck.of(person.home).of(person.number))
    trips.push(Trip { departs, entrance, exit, person, job })
  }

  ramps = plan.ramps.map(ramp => Ramp {
    cell: ramp.cell,
    side: ramp.side(),
    storage: ramp.route().storage(),
    has_meter: ramp.has_meter,
  })

  Scenario(rush, ramps, trips, plan.target, luck, wait_limit: plan.wait_limit)
}

// A trip goes from a home to a job in the morning, and back in the evening, by those blocks' ramps.
spec fn is_commute(trip: Trip, plan: Plan, rush: Rush) -> Bool {
  (by_home, by_job) = if rush == :morning {
    (trip.entrance, trip.exit)
  } else {
    (trip.exit, trip.entrance)
  }

  plan.uses.get(trip.person.home) == Use.homes
    and plan.uses.get(trip.job) == Use.jobs
    and plan.ramp_for(trip.person.home) == by_home
    and plan.ramp_for(trip.job) == by_job
    and by_home != by_job
}

// `job` is a block.
data Commuter { person: Person, job: Size }

// Everyone in the city who drives to work, by the freeway or not.
fn commuters(plan: Plan) -> List<Commuter> {
  claim every commuter in result {
    plan.uses.get(commuter.person.home) == Use.homes and plan.uses.get(commuter.job) == Use.jobs
  }

  jobs = job_blocks(plan)
  var found = List<Commuter>()
  if jobs.is_empty() { return found }
  for home in 0..plan.uses.size {
    for number in 0..drivers_from(plan, home) {
      person = Person { home, number }
      found.push(Commuter { person, job: favorite(jobs, person) })
    }
  }

  found
}

// Where a person works, if they're one of this city's commuters.
pub fn job_of(plan: Plan, person: Person) -> Size? {
  jobs = job_blocks(plan)
  if jobs.is_empty() or person.number >= drivers_from(plan, person.home) { return none }
  favorite(jobs, person)
}

fn job_blocks(plan: Plan) -> List<Size> {
  claim every job in result { plan.uses.get(job) == Use.jobs }

  var jobs = List<Size>()
  for block, use in plan.uses {
    if use == :jobs { jobs.push(block) }
  }

  jobs
}

fn drivers_from(plan: Plan, home: Size) -> Size {
  if plan.uses[home] != :homes { return 0 }
  (plan.demand * drivers_per_ten_blocks + Dice(0).of(home).below(1000)) / 1000
}

// A person ranks each block by itself, so they only change jobs if theirs goes or a better comes.
fn favorite(jobs: [Size], person: Person) -> Size {
  require not jobs.is_empty()
  claim jobs.has(result)

  taste = Dice(0).of(person.home).of(person.number)
  jobs.min_by(job => taste.of(job).state) else panic("there are no jobs")
}

fn departure(dice: Dice) -> Size {
  (dice.of(0).below(rush_ticks) + dice.of(1).below(rush_ticks)) / 2
}
