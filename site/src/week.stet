// The first ten rushes of one city. Each is played to its end just as it is on the screen, and then
// only its figures are kept.
import ./comparison { Comparison, Tally, Twin }
import ./fleet { Car }
import ./plan { Plan }
import ./playback { Playback }
import ./report { Report }
import ./ring { Cell }
import ./scenario { Person }

pub const rush_count = 10

// One person's trip, in both cities. `entrance` is the ramp that they got on by.
pub data TimedTrip { job: Size, entrance: Cell, tally: Tally } where tally.drivers == 1

// How a rush ended. Its trips are in the order that they set out.
pub data Outcome { report: Report, trips: Map<Person, TimedTrip> }

fn Outcome.of(playback: Playback) -> Outcome {
  require playback.is_over()
  claim result.report == Report.of(playback)

  // Everyone who drove is there with their own trip, and nobody else is.
  spec driven = playback.comparison.scenario().trips
  claim every trip in driven { result.trips.has(trip.person) }
  claim every person, timed in result.trips {
    any car, trip in driven {
      trip.person == person and timed == timed_trip(playback.comparison, car)
    }
  }

  var trips = Map<Person, TimedTrip>()
  for car, trip in playback.comparison.scenario().trips {
    trips[trip.person] = timed_trip(playback.comparison, car)
  }

  Outcome { report: Report.of(playback), trips }
}

fn timed_trip(comparison: Comparison, car: Car) -> TimedTrip {
  scenario = comparison.scenario()
  trip = scenario.trips[car]
  TimedTrip {
    job: trip.job,
    entrance: scenario.ramps[trip.entrance].cell,
    tally: comparison.tally_of(car),
  }
}

pub fn Outcome.title(self) -> Text { "Day {@report.day()} {@report.rush().name}" }

// The same people drive in every rush, so the first tells whether anyone takes the freeway.
pub fn has_drivers(plan: Plan) -> Bool { not Playback(plan).comparison.scenario().trips.is_empty() }

// `rushes` has those that are finished so far, by round.
pub type Week { pub readonly plan: Plan, pub readonly rushes: List<Outcome> = [] }
  claim @rushes.size <= rush_count
  // They run from Day 1 evening to Day 6 morning, and none is cut short.
  claim every round, rush in @rushes {
    rush.report.is_over
      and rush.report.day() == (round + 3) / 2
      and (rush.report.rush() == :evening) == (round % 2 == 0)
  }

pub fn Week.new(plan: Plan) -> Week {
  claim identical(result.plan, plan) and result.rushes.is_empty()

  Week { plan }
}

pub fn Week.is_whole(self) -> Bool {
  claim result == (@rushes.size == 10)

  @rushes.size == rush_count
}

// Everyone who takes the freeway.
pub fn Week.people(self) -> List<Person> {
  claim every person: Person {
    result.has(person) == @rushes.any(rush => rush.trips.has(person))
  }

  claim has_no_repeats(result)

  var people = Set<Person>()
  for rush in @rushes {
    for person, _ in rush.trips { people.add(person) }
  }

  people.keys()
}

pub spec fn has_no_repeats(people: [Person]) -> Bool {
  every later in 0..people.size {
    every earlier in 0..later { people[earlier] != people[later] }
  }
}

// All of a person's trips, added up.
pub fn Week.tally_of(self, person: Person) -> Tally {
  claim every twin: Twin {
    result.spent(twin).total == @rushes.sum(rush => if rush.trips.get(person) is some(trip) {
      trip.tally.spent(twin).total
    } else {
      0
    })
  }

  Tally.sum_of(@rushes.map(rush => rush.trips.get(person)?.tally else Tally {}))
}

// The first rush that isn't finished, set to run straight to its end.
pub fn Week.next_rush(self) -> Playback {
  claim identical(result.plan, @plan) and result.round == @rushes.size

  var playback = Playback(@plan, @rushes.size)
  playback.skip_to_end()
  playback
}

pub fn Week.record(edit self, playback: Playback) {
  proved require identical(playback.plan, @plan) and playback.round == @rushes.size < rush_count
  proved require playback.is_over()
  claim identical(@plan, old @plan) and identical(@rushes, old @rushes + [Outcome.of(playback)])

  @rushes.push(Outcome.of(playback))
}
