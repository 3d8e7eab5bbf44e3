// The same rush hour twice over, once with its meters and once without.
import ./fleet { Car }
import ./minutes
import ./scenario { Scenario }
import ./traffic { Traffic }

pub table Twin | title: Str {
  unmetered    | "No meters"
  metered      | "With meters"
}

pub type Comparison { pub readonly metered: Traffic, pub readonly unmetered: Traffic }
  // Both have exactly the same trips, ramps and luck, and the same time on the clock.
  claim @metered.scenario == @unmetered.scenario and @metered.tick == @unmetered.tick
  // So neither is ever ahead in sending its cars out.
  claim @metered.fleet.departed == @unmetered.fleet.departed
  // One has every light that was asked for, and the other has none.
  claim every k, meter in @metered.meters { (meter is not none) == @scenario().ramps[k].has_meter }
  claim every meter in @unmetered.meters { meter is none }
  // The lights are all that differs, so with none of them on, every car does just the same in both.
  claim if @scenario().ramps.all(ramp => not ramp.has_meter) { identical(@metered, @unmetered) }

pub fn Comparison.new(scenario: Scenario) -> Comparison {
  claim result.scenario() == scenario and result.tick() == 0

  Comparison { metered: Traffic(scenario, true), unmetered: Traffic(scenario, false) }
}

pub fn Comparison.scenario(self) -> read Scenario { @metered.scenario }

pub fn Comparison.traffic(self, twin: Twin) -> read Traffic {
  claim every k, meter in result.meters {
    (meter is not none) == (twin == :metered and @scenario().ramps[k].has_meter)
  }

  if twin == :metered { @metered } else { @unmetered }
}

pub fn Comparison.tick(self) -> Size { @metered.tick }

pub fn Comparison.is_over(self) -> Bool { @metered.is_over() and @unmetered.is_over() }

pub fn Comparison.step(edit self) {
  claim @scenario() == old @scenario() and @tick() == old @tick() + 1
  claim has_timed_cars(@metered, old @metered) and has_timed_cars(@unmetered, old @unmetered)

  @metered.step()
  @unmetered.step()
}

spec fn stopwatch(traffic: Traffic, car: Int) -> Int {
  if car >= traffic.fleet.departed { return 0 }
  (traffic.drivers[car].arrived_at else traffic.tick) - traffic.scenario.trips[car].departs - 1
}

// A car's stopwatch runs in just those ticks that it begins on a ramp or on the freeway.
spec fn has_timed_cars(now: Traffic, before: Traffic) -> Bool {
  every car, place in before.fleet.places {
    stopwatch(now, car) == stopwatch(before, car) + if place is :home | :work { 0 } else { 1 }
  }
}

// The ticks that some drivers have spent on their way so far, and how many of those they stood in a
// ramp's queue. Trips that aren't over count too, or a city would look better for being stuck.
pub data Spent { total: Int = 0, waiting: Int = 0 }

pub data Tally { drivers: Size = 0, metered: Spent = Spent {}, unmetered: Spent = Spent {} }

// Adds up the cars that have set out, of those that `counts` accepts.
pub fn Comparison.tally(self, counts: fn(Car) -> Bool) -> Tally {
  spec cars = range_list(0, @metered.fleet.departed).filter(car => counts(car))
  claim result.drivers == cars.size
  claim result.spent(:metered).total == cars.sum(car => stopwatch(@metered, car))
  claim result.spent(:unmetered).total == cars.sum(car => stopwatch(@unmetered, car))

  var tally = Tally {}
  for car in 0..@metered.fleet.departed {
    invariant tally.metered.total
      == range_list(0, car).filter(k => counts(k)).sum(k => stopwatch(@metered, k))
    invariant tally.unmetered.total
      == range_list(0, car).filter(k => counts(k)).sum(k => stopwatch(@unmetered, k))

    if not counts(car) { continue }
    tally.drivers += 1
    tally.metered.add_trip(@metered, car)
    tally.unmetered.add_trip(@unmetered, car)
  }

  tally
}

// The tally of one car, which takes no search through the rest.
pub fn Comparison.tally_of(self, car: Car) -> Tally {
  require car < @metered.fleet.departed
  claim result.drivers == 1
  claim every twin: Twin { result.spent(twin).total == stopwatch(@traffic(twin), car) }

  var tally = Tally { drivers: 1 }
  tally.metered.add_trip(@metered, car)
  tally.unmetered.add_trip(@unmetered, car)
  tally
}

fn Spent.add_trip(edit self, traffic: Traffic, car: Car) {
  require car < traffic.fleet.departed
  claim @total == old @total + stopwatch(traffic, car)

  (trip, driver) = (traffic.scenario.trips[car], traffic.drivers[car])
  left_at = trip.departs + 1
  @total += (driver.arrived_at else traffic.tick) - left_at
  @waiting += traffic.wait_of(car)
}

pub fn Tally.spent(self, twin: Twin) -> Spent {
  if twin == :metered { @metered } else { @unmetered }
}

fn Tally.minutes_each(self, ticks: Int) -> F64 { minutes.of_ticks(ticks, shared_by: @drivers) }

pub fn Tally.minutes_a_trip(self, twin: Twin) -> F64 { @minutes_each(@spent(twin).total) }

// The part of the average trip that's spent in a ramp's queue.
pub fn Tally.minutes_waiting(self, twin: Twin) -> F64 { @minutes_each(@spent(twin).waiting) }

// The minutes that the meters have saved each driver, which is negative if they've cost time.
pub fn Tally.minutes_saved(self) -> F64 { @minutes_each(@ticks_saved()) }

// What the meters have saved all of its drivers together, with nothing rounded.
pub fn Tally.ticks_saved(self) -> Int { @unmetered.total - @metered.total }

// Someone who's in several of the tallies counts as a driver each time, so averages are for a trip.
pub fn Tally.sum_of(tallies: [Tally]) -> Tally {
  Tally {
    drivers: tallies.sum(tally => tally.drivers),
    metered: Spent {
      total: tallies.sum(tally => tally.metered.total),
      waiting: tallies.sum(tally => tally.metered.waiting),
    },
    unmetered: Spent {
      total: tallies.sum(tally => tally.unmetered.total),
      waiting: tallies.sum(tally => tally.unmetered.waiting),
    },
  }
}
