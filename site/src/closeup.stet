// One ramp or one driver, singled out to be watched.
import shading { Vec2 }
import ./comparison { Twin }
import ./dice { Dice }
import ./fleet { Car }
import ./layout
import ./meter { Meter, Reading }
import ./playback { Playback, clock }
import ./report { effect }
import ./ring { Cell, ticks_per_minute }
import ./scenario { Trip }

// A subject isn't known by its number, which could come to mean another when the plan changes.
pub type Subject = ramp(Cell) | driver(Trip)

// What a tap picks: a ramp, or else someone who lives or works in that block.
pub fn subject_at(playback: Playback, at: Vec2) -> Subject? {
  if playback.plan.ramp_near(at, 6) is some(k) { return :ramp(playback.plan.ramps[k].cell) }
  block = try layout.block_at(at)
  next_driver(playback, trip => trip.home == block or trip.job == block)
}

// The next to set out, of those that `counts` accepts, or the last one if they've all gone.
pub fn next_driver(playback: Playback, counts: fn(Trip) -> Bool) -> Subject? {
  trips = playback.comparison.scenario().trips.filter(trip => counts(trip))
  :driver(
    try (trips.first_where(trip => trip.departs >= playback.comparison.tick()) else trips.last())
  )
}

pub type Closeup = ramp(RampCloseup) | driver(DriverCloseup)

// This is none if the subject is no longer in the plan, or in this rush.
pub fn Subject.closeup(self, playback: Playback) -> Closeup? {
  claim if self is :driver(_) { result is not none }

  scenario = playback.comparison.scenario()
  match self {
    :ramp(cell) =>
      :ramp(ramp_closeup(playback, try scenario.ramps.find_where(ramp => ramp.cell == cell)))
    :driver(trip) => :driver(driver_closeup(playback, try scenario.trips.find(trip)))
  }
}

pub data RampCloseup { cell: Cell, title: Text, has_meter: Bool, status: Text, facts: List<Text> }

fn ramp_closeup(playback: Playback, k: Size) -> RampCloseup {
  traffic = playback.comparison.metered
  (ramp, reading, target) = (traffic.scenario.ramps[k], traffic.reading(k), traffic.scenario.target)
  var facts: List<Text> = [
    "{reading.cars_ahead.with_noun("car", "cars")} just ahead, for a target of {target}",
    "{traffic.fleet.queues[k].length()} on the ramp, which holds {ramp.storage}",
  ]

  if traffic.meters[k] is some(light) {
    facts.push(
      "Admits {(F64(light.rate * ticks_per_minute) / F64(meter.one_car)).to_fixed(1)} cars a minute"
    )
  }

  neighborhood = layout.neighborhood_at(layout.cell_bearing(F32(ramp.cell)))
  RampCloseup {
    cell: ramp.cell,
    title: "{layout.neighborhoods[neighborhood]} ramp",
    has_meter: ramp.has_meter,
    status: meter_status(traffic.meters[k], reading, target),
    facts,
  }
}

fn meter_status(light: Meter?, reading: Reading, target: Int) -> Str {
  if light is none { return "Letting everyone on" }
  if reading.is_queue_at_street { return "Opening up: the queue is in the street" }
  if reading.cars_ahead > target { return "Holding back: the road is too full" }
  if reading.cars_ahead < target { "Opening up: the road has room" } else { "Right on target" }
}

// `outcome` is there once the trip is over in both cities.
pub data DriverCloseup { car: Car, title: Text, metered: Text, unmetered: Text, outcome: Text? }

const first_names: List<Text> = ["Ada", "Ben", "Cleo", "Dev", "Femi", "Gus", "Hana", "Kai", "Noor"]

fn driver_closeup(playback: Playback, car: Car) -> DriverCloseup {
  comparison = playback.comparison
  trip = comparison.scenario().trips[car]
  name = first_names[Dice(0).of(trip.home).of(trip.job).below(first_names.size)]
  is_over = Twin.all.all(twin => comparison.traffic(twin).drivers[car].arrived_at is not none)
  saved = comparison.tally(other => other == car).minutes_saved()
  DriverCloseup {
    car,
    title: "{name}, of {layout.neighborhoods[layout.blocks[trip.home].neighborhood]}",
    metered: progress(playback, :metered, car),
    unmetered: progress(playback, :unmetered, car),
    outcome: if is_over { "With meters, {name} {verdict(saved)}." } else { none },
  }
}

fn verdict(minutes_saved: F64) -> Text {
  if minutes_saved == 0.0 { "takes just as long" } else { effect(minutes_saved) }
}

fn progress(playback: Playback, twin: Twin, car: Car) -> Text {
  traffic = playback.comparison.traffic(twin)
  trip = traffic.scenario.trips[car]
  if car >= traffic.fleet.departed { return "Leaves at {clock(playback.rush(), trip.departs)}" }

  tally = playback.comparison.tally(other => other == car)
  minutes = tally.minutes_each(tally.spent(twin).total).to_fixed(1)
  match traffic.fleet.places[car] {
    :ramp(ramp, ticket) =>
      "Queued behind {ticket - traffic.fleet.queues[ramp].served}, {minutes} min"
    :freeway(_) => "{100 * traffic.drivers[car].driven / traffic.scenario.length_of(trip)}% of the way, {minutes} min"
    :home => "Home in {minutes} min"
    :work => "At work in {minutes} min"
  }
}
