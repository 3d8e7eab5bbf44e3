// One city's rush hour, tick by tick.
import ./dice { Dice }
import ./driving { Driver, Surroundings }
import ./fleet { Car, Fleet, Place, Rush }
import ./meter { Meter, Rate, Reading }
import ./ring { Side, Speed, Spot }
import ./scenario { Ramp, Scenario }

// A meter watches this stretch of the main lanes, counted in cells from its ramp.
pub const watch_from = 4
pub const watch_to = 24

// `meters` has one for each ramp that has a light, and `odometer` adds up every car's cells.
pub type Traffic {
  pub readonly scenario: Scenario,
  pub readonly fleet: Fleet,
  pub readonly drivers: List<Driver>,
  pub readonly meters: List<Meter?>,
  pub readonly tick: Size = 0,
  pub readonly odometer: Size = 0,
}
  claim @fleet.places.size == @scenario.trips.size == @drivers.size
    and @fleet.rush == @scenario.rush
  claim @meters.size == @scenario.ramps.size == @fleet.queues.size
  // Just those cars have set out whose time has come, whatever the traffic is like.
  claim every car, trip in @scenario.trips { (car < @fleet.departed) == (trip.departs < @tick) }
  // Nobody jumps the queue: no car has got past a ramp where one that set out earlier still waits.
  claim every first, place in @fleet.places {
    if place is :ramp(k, _) {
      every later in first..@drivers.size {
        @scenario.trips[later].entrance != k or @drivers[later].entered_at is none
      }
    }
  }
  // Each car keeps to its own trip, from its own entrance to its own exit.
  claim every car, place in @fleet.places { is_on_course(place, @drivers[car], car, @scenario) }
  // A car has a time for entering, and for arriving, just if it has done so.
  claim every car, place in @fleet.places { has_true_times(place, @drivers[car], @scenario.rush) }
  claim every pub method {
    every car, driver in @drivers { has_gone_on(driver, (old @drivers)[car], @tick) }
  }
  // No car runs a red light.
  claim every pub method {
    every car, place in old @fleet.places {
      if place is :ramp(k, _) and (old self).is_red(k) { @fleet.places[car] == place }
    }
  }
  // The cars that really enter the freeway are paid for out of their meter's rate.
  claim every pub method {
    every k in 0..@meters.size { @has_kept_to_rate(k, old self) }
  }

// `driven` is where a car really is, and its trip ends with the move that takes it to its exit.
spec fn is_on_course(place: Place, driver: Driver, car: Car, scenario: Scenario) -> Bool {
  trip = scenario.trips.get(car) else return false
  if place == scenario.rush.origin() { return driver.driven == 0 }
  if place is :ramp(k, _) { return k == trip.entrance and driver.driven == 0 }

  (entrance, length) = (scenario.ramps[trip.entrance], scenario.length_of(trip))
  :freeway(spot) = place else return driver.driven - driver.speed < length <= driver.driven
  is_on_own_slip = spot.lane == entrance.side.slip_lane and driver.driven <= ring.slip_cells
  spot.cell == (entrance.cell + driver.driven) % ring.cell_count
    and driver.driven < length
    and (ring.is_main(spot.lane) or is_on_own_slip)
}

spec fn has_true_times(place: Place, driver: Driver, rush: Rush) -> Bool {
  has_arrived = place == rush.destination()
  (driver.entered_at is not none) == (has_arrived or place is :freeway(_))
    and (driver.arrived_at is not none) == has_arrived
}

// In a tick, a car never backs up or breaks the limit. Its times are written as things happen, and
// never change after that.
spec fn has_gone_on(now: Driver, before: Driver, tick: Int) -> Bool {
  before.driven <= now.driven <= before.driven + ring.top_speed
    and (now.entered_at == before.entered_at
      or (before.entered_at is none and now.entered_at == tick))
    and (now.arrived_at == before.arrived_at
      or (before.arrived_at is none and now.arrived_at == tick))
}

pub fn Traffic.new(scenario: Scenario, is_metered: Bool) -> Traffic {
  claim result.scenario == scenario and result.tick == 0
  claim every k, meter in result.meters {
    (meter is not none) == (is_metered and scenario.ramps[k].has_meter)
  }

  Traffic {
    scenario,
    fleet: Fleet(scenario.rush, scenario.trips.size, scenario.ramps.size),
    drivers: List.filled(scenario.trips.size, Driver {}),
    meters: scenario.ramps.map(ramp => if is_metered and ramp.has_meter { Meter() } else { none }),
  }
}

pub fn Traffic.is_over(self) -> Bool { @fleet.arrived == @fleet.places.size }

pub fn Traffic.step(edit self) {
  claim @scenario == old @scenario and @tick == old @tick + 1
  claim every k, meter in @meters { (meter is none) == ((old @meters)[k] is none) }
  claim every k in 0..@meters.size { @has_kept_rules(k, (old @meters)[k]?.rate) }
  claim every k in 0..@meters.size { @has_heeded_limit(k, (old @meters)[k]?.rate) }

  // Nobody is held for good, since every red light gets nearer to green.
  claim every k, before in old @meters { is_nearer_green(@meters[k], before) }

  // And the first car on a ramp does go, unless it has a reason not to.
  claim every k in 0..@meters.size { @has_held_nobody_idly(k, old self) }

  @move_cars()
  @adjust_meters()
}

// The rules for a meter that had this rate a tick ago, in terms of the cars that are really on the
// road and on its ramp.
spec fn Traffic.has_kept_rules(self, k: Size, old_rate: Int?) -> Bool {
  (some(now), some(before)) = (@meters[k]?.rate, old_rate) else return true
  is_over_target = cars_ahead(@fleet, @scenario.ramps[k]) > @scenario.target
  queue = @fleet.queues[k]
  is_queue_at_street = queue.cars.size - queue.served >= @scenario.ramps[k].storage

  // It never speeds up while traffic is over its target, unless its queue has reached the street.
  (now <= before or not is_over_target or is_queue_at_street)
    // It never leaves a street blocked without opening up, and otherwise it does slow for a crowd.
    and (not is_queue_at_street or now > before or now == meter.fastest)
    and (is_queue_at_street or not is_over_target or now < before or now == meter.slowest)
}

// A meter is at its top rate if its first car has waited as long as the limit, and it may speed up.
// Otherwise it has the rate that it would have if there were no limit and nobody had waited.
spec fn Traffic.has_heeded_limit(self, k: Size, old_rate: Rate?) -> Bool {
  (some(now), some(before)) = (@meters[k]?.rate, old_rate) else return true
  (ramp, queue) = (@scenario.ramps[k], @fleet.queues[k])
  road = Reading {
    cars_ahead: cars_ahead(@fleet, ramp),
    is_queue_at_street: queue.cars.size - queue.served >= ramp.storage,
  }

  is_overdue = (@scenario.wait_limit, queue.head()) is (some(minutes), some(car))
    and @tick - (@scenario.trips[car].departs + 1) - ramp.ticks_to_light() >= minutes * 10
  may_speed_up = road.cars_ahead <= @scenario.target or road.is_queue_at_street
  now
    == if is_overdue and may_speed_up {
      meter.fastest
    } else {
      meter.nudged(before, road, @scenario.target)
    }
}

spec fn is_nearer_green(now: Meter?, before: Meter?) -> Bool {
  (some(light), some(red)) = (now, before) else return true
  red.is_green() or light.credit >= red.credit + meter.slowest
}

spec fn Traffic.is_red(self, k: Size) -> Bool { @meters[k] is some(light) and not light.is_green() }

// How many cars have left a ramp for the freeway since an earlier moment.
spec fn Traffic.entered_since(self, k: Size, before: Traffic) -> Int {
  @fleet.queues[k].served - before.fleet.queues[k].served
}

// A meter earns its rate at each tick, unless it's holding a green that nobody took, and each car
// costs it a whole green.
spec fn Traffic.has_kept_to_rate(self, k: Size, before: Traffic) -> Bool {
  (some(now), some(was)) = (@meters[k], before.meters[k]) else return true
  entered = @entered_since(k, before)
  earned = if entered == 0 and was.is_green() { 0 } else { now.rate }
  now.credit == was.credit + earned - entered * meter.one_car
}

// A car that has driven up to the light only stays there if that's red, or its way is blocked.
spec fn Traffic.has_held_nobody_idly(self, k: Size, before: Traffic) -> Bool {
  car = before.fleet.queues[k].head() else return true
  ramp = @scenario.ramps[k]
  @entered_since(k, before) == 1
    or before.tick < @scenario.trips[car].departs + ramp.ticks_to_light()
    or before.is_red(k)
    or not @fleet.is_free(Spot { lane: ramp.side.slip_lane, cell: ramp.cell })
}

// A car only enters on green, and uses that green up. Nothing else changes a meter's credit.
spec fn Traffic.has_obeyed_light(self, k: Size, before: Traffic) -> Bool {
  entered = @entered_since(k, before)
  0 <= entered <= 1 and match (@meters[k], before.meters[k]) {
    (some(now), some(was)) =>
      now.rate == was.rate and now.credit == was.credit - entered * meter.one_car
    (none, none) => true
    else => false
  }
}

fn Traffic.move_cars(edit self) {
  claim @scenario == old @scenario and @tick == old @tick + 1
  claim every k, meter in @meters { meter?.rate == (old @meters)[k]?.rate }
  claim every k in 0..@meters.size { @has_obeyed_light(k, old self) }
  claim every k in 0..@meters.size { @has_held_nobody_idly(k, old self) }

  @change_lanes()
  @drive()
  @admit_cars()
  @pass_time()
}

// What the meter on a ramp senses, or would if there were one.
pub fn Traffic.reading(self, k: Size) -> Reading {
  ramp = @scenario.ramps[k]
  Reading {
    cars_ahead: cars_ahead(@fleet, ramp),
    is_queue_at_street: @fleet.queues[k].length() >= ramp.storage,
    first_wait: if @fleet.queues[k].head() is some(car) { @wait_of(car) } else { 0 },
  }
}

// The ticks that a car has stood on its ramp so far, which leaves out the drive up to the light.
pub fn Traffic.wait_of(self, car: Car) -> Size {
  trip = @scenario.trips[car]
  at_light = trip.departs + 1 + @scenario.ramps[trip.entrance].ticks_to_light()
  max((@drivers[car].entered_at else @tick) - at_light, 0)
}

// Whether a car left a ramp for the freeway in the latest tick.
pub fn Traffic.has_just_admitted(self, k: Size) -> Bool {
  queue = @fleet.queues[k]
  queue.served > 0 and @drivers[queue.cars[queue.served - 1]].entered_at == @tick
}

fn cars_ahead(fleet: Fleet, ramp: Ramp) -> Size {
  claim result == range_list(1, 4).sum(lane => range_list(4, 24).count(cells => {
    fleet.car_at(Spot { lane, cell: (ramp.cell + cells) % 288 }) is not none
  }))

  var count = 0
  for lane in ring.first_main_lane..=ring.last_main_lane {
    for cells in watch_from..watch_to {
      if not fleet.is_free(Spot { lane, cell: ring.past(ramp.cell, cells) }) { count += 1 }
    }
  }

  count
}

fn Traffic.luck_of(self, car: Car) -> Dice { @scenario.luck.of(car).of(@tick) }

// Every driver decides before any car moves, since a sweep round the ring would leave a seam where
// it began. If two want one spot, the one who set out first gets it.
fn Traffic.change_lanes(edit self) {
  claim identical(self, Traffic { ..old self, fleet: @fleet, drivers: @drivers })
  claim every car, driver in @drivers {
    driver == Driver { ..(old @drivers)[car], was_at: driver.was_at }
  }

  claim identical(@fleet.queues, old @fleet.queues)

  look: Side = if @tick % 2 == 0 { :inner } else { :outer }
  cars = @fleet.on_freeway()
  around = Surroundings { fleet: @fleet, drivers: @drivers }
  choices =
    cars.map(((car, spot)) => @drivers[car].next_lane(spot, around, look, @luck_of(car).of(0)))
  for at, (car, spot) in cars {
    invariant every later in at..cars.size {
      @fleet.places[cars[later].0] == Place.freeway(cars[later].1)
    }

    @drivers[car].was_at = spot
    if choices[at] is some(beside) and @fleet.is_free(beside) { @fleet.move(spot, beside) }
  }
}

// Every driver picks a speed before any car moves, so each reacts to where its leader was a tick
// ago. That delay is what lets a jam travel backward.
fn Traffic.drive(edit self) {
  claim identical(self, Traffic {
    ..old self,
    fleet: @fleet,
    drivers: @drivers,
    odometer: @odometer,
  })

  claim every car, driver in @drivers { has_gone_on(driver, (old @drivers)[car], @tick + 1) }
  claim every car, driver in @drivers { driver.entered_at == (old @drivers)[car].entered_at }
  claim identical(@fleet.queues, old @fleet.queues)

  cars = @fleet.on_freeway()
  speeds = cars.map(((car, spot)) => @drivers[car].next_speed(spot, @fleet, @luck_of(car)))
  for at, (car, spot) in cars {
    invariant every later in at..cars.size {
      @fleet.places[cars[later].0] == Place.freeway(cars[later].1)
    }

    invariant every later in at..cars.size {
      @drivers[cars[later].0] == (old @drivers)[cars[later].0]
    }

    invariant every later in at..cars.size {
      every cells in 1..=speeds[later] { @fleet.is_free(cars[later].1.ahead(cells)) }
    }

    speed = speeds[at]
    prove every later in at + 1..cars.size {
      every cells in 1..=speeds[later] { cars[later].1.ahead(cells) != spot.ahead(speed) }
    } by {
      never_meet(@fleet, spot, speed, cars[later].1, cells)
    }

    @odometer += speed
    @drivers[car].speed = speed
    @drivers[car].driven += speed
    if @drivers[car].driven >= @scenario.length_of(@scenario.trips[car]) {
      @drivers[car].arrived_at = @tick + 1
      @fleet.arrive(spot)
    } else if speed > 0 {
      @fleet.move(spot, spot.ahead(speed))
    }
  }
}

// Two cars that each have a clear path can't drive to the same spot.
proof fn never_meet(fleet: Fleet, a: Spot, a_cells: Speed, b: Spot, b_cells: Speed) {
  require a != b and not fleet.is_free(a) and not fleet.is_free(b)
  require every cells in 1..=a_cells { fleet.is_free(a.ahead(cells)) }
  require every cells in 1..=b_cells { fleet.is_free(b.ahead(cells)) }
  claim a.ahead(a_cells) != b.ahead(b_cells)

  // If they did, whichever had come farther would have driven through the other.
  if a_cells > b_cells { is_clear_partway(fleet, a, a_cells, a_cells - b_cells) }
  if b_cells > a_cells { is_clear_partway(fleet, b, b_cells, b_cells - a_cells) }
}

proof fn is_clear_partway(fleet: Fleet, spot: Spot, speed: Speed, part: Speed) {
  require 1 <= part <= speed and every cells in 1..=speed { fleet.is_free(spot.ahead(cells)) }
  claim fleet.is_free(spot.ahead(part))
}

// The first car on each ramp goes, if it has reached the light, has room, and isn't held.
fn Traffic.admit_cars(edit self) {
  claim identical(self, Traffic { ..old self, fleet: @fleet, drivers: @drivers, meters: @meters })
  claim every car, driver in @drivers { has_gone_on(driver, (old @drivers)[car], @tick + 1) }
  claim every car, driver in @drivers {
    driver == Driver { ..(old @drivers)[car], entered_at: driver.entered_at }
  }

  claim every k in 0..@meters.size { @has_obeyed_light(k, old self) }
  claim every k in 0..@meters.size { @has_held_nobody_idly(k, old self) }
  claim every k, queue in @fleet.queues { queue.cars == (old @fleet.queues)[k].cars }

  for k, ramp in @scenario.ramps {
    invariant every done in 0..k { @has_obeyed_light(done, old self) }
    invariant every done in 0..k { @has_held_nobody_idly(done, old self) }
    invariant every later in k..@meters.size {
      @entered_since(later, old self) == 0 and @meters[later] == (old @meters)[later]
    }

    car = @fleet.queues[k].head() else continue
    slip = Spot { lane: ramp.side.slip_lane, cell: ramp.cell }
    if @tick < @scenario.trips[car].departs + ramp.ticks_to_light() { continue }
    if not @fleet.is_free(slip) { continue }
    if edit @meters[k] is some(meter) {
      if not meter.is_green() { continue }
      meter.admit()
    }

    @fleet.enter(k, slip)
    @drivers[car].entered_at = @tick + 1
  }
}

// The clock moves on, and everyone who's due sets out.
fn Traffic.pass_time(edit self) {
  claim identical(self, Traffic { ..old self, fleet: @fleet, tick: old @tick + 1 })
  claim every k in 0..@meters.size { @entered_since(k, old self) == 0 }
  claim every car in 0..old @fleet.departed { @fleet.places[car] == (old @fleet.places)[car] }
  claim every spot: Spot { @fleet.car_at(spot) == old @fleet.car_at(spot) }

  @tick += 1
  while @scenario.trips.get(@fleet.departed) is some(trip) and trip.departs < @tick {
    @fleet.depart(trip.entrance)
  }
}

fn Traffic.adjust_meters(edit self) {
  claim identical(self, Traffic { ..old self, meters: @meters })
  claim every k, meter in @meters { (meter is none) == ((old @meters)[k] is none) }
  claim every k in 0..@meters.size { @has_kept_rules(k, (old @meters)[k]?.rate) }
  claim every k in 0..@meters.size { @has_heeded_limit(k, (old @meters)[k]?.rate) }
  claim every k, before in old @meters { is_nearer_green(@meters[k], before) }
  claim every k, before in old @meters {
    if (@meters[k], before) is (some(now), some(was)) {
      now.credit == was.credit + if was.is_green() { 0 } else { now.rate }
    }
  }

  for k in 0..@meters.size {
    reading = @reading(k)
    if edit @meters[k] is some(meter) {
      meter.tick(reading, @scenario.target, @scenario.wait_limit)
    }
  }
}
