// One ramp or one driver, singled out to be watched.
import shading { Vec2 }
import ./commute
import ./comparison { Tally, Twin }
import ./dice { Dice }
import ./fleet { Car }
import ./layout
import ./meter { Meter, Reading, Target, WaitLimit }
import ./minutes
import ./plan { Plan }
import ./playback { Playback, clock }
import ./ring { Cell, ticks_per_minute }
import ./scenario { Person, Trip }

// A subject isn't known by its number, which could come to mean another when the plan changes.
pub type Subject = ramp(Cell) | driver(Person)

// What a tap picks: a ramp, or else someone who lives or works in that block.
pub fn subject_at(playback: Playback, at: Vec2) -> Subject? {
  if ramp_at(playback.plan, at) is some(cell) { return :ramp(cell) }
  block = try layout.block_at(at)
  next_driver(playback, trip => trip.person.home == block or trip.job == block)
}

pub fn ramp_at(plan: Plan, at: Vec2) -> Cell? { plan.ramps[try plan.ramp_near(at, 6)].cell }

// The next to set out, of those that `counts` accepts, or the last one if they've all gone.
pub fn next_driver(playback: Playback, counts: fn(Trip) -> Bool) -> Subject? {
  trips = playback.comparison.scenario().trips.filter(trip => counts(trip))
  next = trips.first_where(trip => trip.departs >= playback.comparison.tick()) else trips.last()
  :driver((try next).person)
}

pub type Closeup =
  | ramp(RampCloseup)
  | driver(DriverCloseup)
  | off_freeway(title: Text, reason: Text)

// This is none for a ramp that's no longer in the plan.
pub fn Subject.closeup(self, playback: Playback) -> Closeup? {
  claim if self is :driver(person) {
    result is some(card) and is_about(card, person, playback.comparison.scenario().trips)
  }

  scenario = playback.comparison.scenario()
  match self {
    :ramp(cell) =>
      :ramp(ramp_closeup(playback, try scenario.ramps.find_where(ramp => ramp.cell == cell)))
    :driver(person) => match scenario.car_of(person) {
      some(car) => :driver(driver_closeup(playback, car))
      none => :off_freeway(title_of(person), why_off_freeway(playback.plan, person))
    }
  }
}

// A person's card has their name, and shows their own trip whenever they have one.
spec fn is_about(card: Closeup, person: Person, trips: [Trip]) -> Bool {
  match card {
    :driver(driver) => driver.title == title_of(person) and trips.get(driver.car)?.person == person
    :off_freeway(title, _) => title == title_of(person)
      and every trip in trips { trip.person != person }
    :ramp(_) => false
  }
}

pub data RampCloseup { cell: Cell, title: Text, has_meter: Bool, status: Text, facts: List<Text> }

fn ramp_closeup(playback: Playback, k: Size) -> RampCloseup {
  traffic = playback.comparison.metered
  (ramp, reading, target) = (traffic.scenario.ramps[k], traffic.reading(k), traffic.scenario.target)
  var facts: List<Text> = [
    "{reading.cars_ahead.with_noun("car", "cars")} just ahead, for a target of {target}",
    "{traffic.fleet.queues[k].length()} on the ramp, which holds {ramp.storage}",
  ]

  if traffic.meters[k] is some(light) {
    facts.push(
      "Admits {(F64(light.rate * ticks_per_minute) / F64(meter.one_car)).to_fixed(1)} cars a minute"
    )
  }

  RampCloseup {
    cell: ramp.cell,
    title: ramp_title(ramp.cell),
    has_meter: ramp.has_meter,
    status: meter_status(traffic.meters[k], reading, target, traffic.scenario.wait_limit),
    facts,
  }
}

pub fn ramp_title(cell: Cell) -> Text {
  "{layout.neighborhoods[layout.neighborhood_at(layout.cell_bearing(F32(cell)))]} ramp"
}

fn meter_status(light: Meter?, reading: Reading, target: Target, wait_limit: WaitLimit?) -> Text {
  if light is none { return "Letting everyone on" }
  if reading.is_opened_by(wait_limit, target) {
    return "Opening up: the first car has waited {minutes.words_for_ticks(reading.first_wait)}"
  }

  if reading.is_queue_at_street { return "Opening up: the queue is in the street" }
  if reading.cars_ahead > target { return "Holding back: the road is too full" }
  if reading.cars_ahead < target { "Opening up: the road has room" } else { "Right on target" }
}

// `outcome` is there once the trip is over in both cities.
pub data DriverCloseup { car: Car, title: Text, metered: Text, unmetered: Text, outcome: Text? }

const first_names: List<Text> = ["Ada", "Ben", "Cleo", "Dev", "Femi", "Gus", "Hana", "Kai", "Noor"]

pub fn name_of(person: Person) -> Str {
  first_names[Dice(0).of(person.home).of(person.number).below(first_names.size)]
}

pub fn title_of(person: Person) -> Text {
  "{name_of(person)}, of {layout.neighborhoods[layout.blocks[person.home].neighborhood]}"
}

// In a city with no ramps, nobody drives.
pub fn why_off_freeway(plan: Plan, person: Person) -> Str {
  if commute.job_of(plan, person) is none or plan.ramps.is_empty() {
    "They aren't driving in this city."
  } else {
    "They live and work by the same ramp, so they don't take the freeway."
  }
}

fn driver_closeup(playback: Playback, car: Car) -> DriverCloseup {
  comparison = playback.comparison
  person = comparison.scenario().trips[car].person
  is_over = Twin.all.all(twin => comparison.traffic(twin).drivers[car].arrived_at is not none)
  DriverCloseup {
    car,
    title: title_of(person),
    metered: progress(playback, :metered, car),
    unmetered: progress(playback, :unmetered, car),
    outcome: if is_over { outcome_for(person, comparison.tally_of(car)) } else { none },
  }
}

fn outcome_for(person: Person, trip: Tally) -> Text {
  if trip.ticks_saved() == 0 { return "With meters, {name_of(person)} takes just as long." }
  "With meters, {name_of(person)} {minutes.effect(trip.minutes_saved())}."
}

fn progress(playback: Playback, twin: Twin, car: Car) -> Text {
  traffic = playback.comparison.traffic(twin)
  trip = traffic.scenario.trips[car]
  if car >= traffic.fleet.departed { return "Leaves at {clock(playback.rush(), trip.departs)}" }

  so_far = minutes.words(playback.comparison.tally_of(car).minutes_a_trip(twin))
  match traffic.fleet.places[car] {
    :ramp(ramp, ticket) => "Queued behind {ticket - traffic.fleet.queues[ramp].served}, {so_far}"
    :freeway(_) =>
      "{100 * traffic.drivers[car].driven / traffic.scenario.length_of(trip)}% of the way, {so_far}"
    :home => "Home in {so_far}"
    :work => "At work in {so_far}"
  }
}
