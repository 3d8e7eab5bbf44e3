import ./commute
import ./fleet { Rush }
import ./ring { Cell }
import ./samples { eight_ramps, scattered, scenario_of }
import ./scenario { Trip }
import ./towns { Town }

fn run(edit traffic: Traffic, ticks: Int) {
  for _ in 0..ticks { traffic.step() }
}

fn finished(scenario: Scenario, is_metered: Bool) -> Traffic {
  var traffic = Traffic(scenario, is_metered)
  while not traffic.is_over() { traffic.step() }
  traffic
}

test "a lone car drives up its ramp, merges, and leaves at its exit" {
  var traffic = Traffic(scenario_of([Trip { departs: 2, entrance: 7, exit: 1 }]), true)
  run(edit traffic, 2)
  expect traffic.fleet.places == [:work]
  run(edit traffic, 1)
  expect traffic.fleet.places == [:ramp(7, 0)]
  run(edit traffic, 6)
  expect traffic.fleet.places == [:freeway(Spot { lane: 0, cell: 252 })]
  run(edit traffic, 1)
  expect traffic.fleet.places == [:freeway(Spot { lane: 1, cell: 256 })]

  // The exit is 68 cells from the entrance, which is 17 ticks at top speed.
  run(edit traffic, 15)
  expect not traffic.is_over()
  run(edit traffic, 2)
  expect traffic.fleet.places == [:home]
}

// Follows every car by its spots alone, and expects it to leave in the very tick that takes it to
// its exit, which is four cells before that ramp's entrance.
fn follow_to_exits(trips: [Trip], ramps: [Ramp], is_metered: Bool) {
  var traffic = Traffic(scenario_of(trips, ramps), is_metered)
  var to_go = trips.map(trip => (ramps[trip.exit].cell - ramps[trip.entrance].cell + 284) % 288)
  while not traffic.is_over() {
    before = traffic.fleet.on_freeway()
    traffic.step()
    for (car, spot) in before {
      if traffic.fleet.places[car] is :freeway(now) {
        to_go[car] -= (now.cell - spot.cell + 288) % 288
        expect to_go[car] > 0
      } else {
        expect to_go[car] <= traffic.drivers[car].speed
        to_go[car] = 0
      }
    }
  }

  expect to_go.all(cells => cells == 0)
}

test "every car in a crowd leaves at its own exit" (is_metered: Bool) {
  follow_to_exits(scattered(900, 100), eight_ramps, is_metered)
}

test "so do those on the shortest and the longest trips, across the top of the ring" {
  ramps = [
    Ramp { cell: 278, side: :inner, storage: 1 },
    Ramp { cell: 2, side: each(Side.all), storage: 100 },
  ]

  trips = List.filled_by(400, k => Trip { departs: k / 4, entrance: k % 2, exit: 1 - k % 2 })
  expect trips[..2].map(trip => scenario_of(trips, ramps).length_of(trip)) == [8, 272]
  follow_to_exits(trips, ramps, each(false, true))
}

// The same ramps, some cells farther round the ring.
fn turned(ramps: [Ramp], cells: Int) -> List<Ramp> {
  ramps.map(ramp => Ramp { ..ramp, cell: ring.past(ramp.cell, cells) })
}

test "a busy merge costs as much time at the top of the ring as at its side" {
  ramps = [12, 52, 100, 160].map(cell => Ramp { cell, side: :outer, storage: 50 })
  trips = List.filled_by(900, k => Trip { departs: k * 2 / 3, entrance: k % 3, exit: 3 })
  times = [0, 178].map(cells => {
    drivers = finished(scenario_of(trips, turned(ramps, cells)), false).drivers
    drivers.filter_map(driver => driver.arrived_at).sum() - trips.sum(trip => trip.departs)
  })

  expect times[0] == times[1]
}

test "however a city is turned round the ring, every car does just the same" (
  cells: Cell,
  seed: u32,
  is_metered: Bool,
) {
  trips = scattered(200, 20, seed)
  var here = Traffic(scenario_of(trips), is_metered)
  var there = Traffic(scenario_of(trips, turned(eight_ramps, cells)), is_metered)
  run(edit here, 50)
  run(edit there, 50)
  expect here.meters == there.meters
  for car, place in here.fleet.places {
    expected: Place = if place is :freeway(spot) { :freeway(spot.ahead(cells)) } else { place }
    expect there.fleet.places[car] == expected
  }
}

test "a meter spaces out a bunch of cars, and keeps their order" {
  bunch = scenario_of(List.filled(30, Trip { departs: 0, entrance: 0, exit: 4 }))
  times = finished(bunch, true).drivers.filter_map(driver => driver.entered_at)
  expect times == times.sorted() and times.size == 30
  expect times[29] - times[0] >= 47
  expect finished(bunch, false).drivers[29].entered_at is some(time) and time < times[29]
}

test "in a whole rush, cars only enter on green, and no faster than their meter's rate" {
  var traffic = Traffic(commute.scenario_for(Town.ringtown.plan(), each(Rush.all), 2), true)
  var allowed = List.filled(10, 0), entered = List.filled(10, 0), stops_at_red = 0
  while not traffic.is_over() {
    (places, meters) = (copy traffic.fleet.places, copy traffic.meters)
    traffic.step()
    for car, place in places {
      :ramp(k, _) = place else continue
      is_green = meters[k]?.is_green() == true
      if not is_green { stops_at_red += 1 }
      if traffic.fleet.places[car] != place {
        entered[k] += 1
        expect is_green and entered[k] * 1000 <= allowed[k]
      }
    }

    for k, light in traffic.meters { allowed[k] += light?.rate else 0 }
  }

  expect entered.sum() == traffic.scenario.trips.size and stops_at_red > 10_000
}

test "a meter counts the cars just downstream, and no others" {
  var traffic = Traffic(scenario_of([Trip { departs: 0, entrance: 0, exit: 4 }]), true)
  for _ in 0..40 {
    traffic.step()
    is_watched = traffic.fleet.places[0] is :freeway(spot) and 40 <= spot.cell < 60
    expect traffic.reading(1).cars_ahead == if is_watched { 1 } else { 0 }
  }
}

test "a jammed road carries fewer cars than a full, moving one" {
  var traffic = Traffic(scenario_of(scattered(2400, 600)), false)
  var moving_flow = 0, jammed_flow = 0
  for _ in 0..30 {
    before = traffic.odometer
    run(edit traffic, 20)
    (cars, flow) = (traffic.fleet.census().on_freeway, traffic.odometer - before)
    if cars < 200 { moving_flow = max(moving_flow, flow) }
    if cars > 450 { jammed_flow = max(jammed_flow, flow) }
  }

  expect 0 < jammed_flow < moving_flow * 9 / 10
}

test "no car drives off the end of a slip lane, or faster than the limit" (seed: u32) {
  var traffic = Traffic(scenario_of(scattered(200, 20, seed)), seed % 2 == 0)
  for _ in 0..50 {
    traffic.step()
    for (car, spot) in traffic.fleet.on_freeway() {
      ramp = eight_ramps[traffic.scenario.trips[car].entrance]
      on_slip = spot.lane == ramp.side.slip_lane and ring.distance(ramp.cell, spot.cell) <= 10
      expect ring.is_main(spot.lane) or on_slip
      expect ring.distance((traffic.drivers[car].was_at else spot).cell, spot.cell) <= 4
    }
  }
}

test "even if everyone leaves at once, everyone gets home" (is_metered: Bool) {
  var traffic = Traffic(scenario_of(scattered(1500, 1)), is_metered)
  run(edit traffic, 3000)
  expect traffic.fleet.census().at_home == 1500
}

// The slow way, which keeps its own stopwatch on each car and works out each rate from the last.
test "at every tick, each meter has the rate that the road and its first car's wait call for" {
  limit = each(1, 3, 6)
  ramps = eight_ramps.map(ramp => Ramp {
    ..ramp,
    storage: 20 + ramp.cell / 4,
    has_meter: ramp.cell != 72,
  })

  var traffic =
    Traffic(Scenario(:evening, ramps, scattered(1200, 300), 6, Dice(1), wait_limit: limit), true)
  var ticks_on_ramp = List.filled(1200, -1), rates = List.filled(8, 600)
  var jumps = 0, refusals = 0
  while not traffic.is_over() {
    traffic.step()
    var queues = List.filled(8, List<Car>())
    for car, place in traffic.fleet.places {
      :ramp(k, _) = place else continue
      ticks_on_ramp[car] += 1
      queues[k].push(car)
    }

    for k, ramp in ramps {
      if not ramp.has_meter {
        expect traffic.meters[k] is none
        continue
      }

      (room, is_in_street) = (6 - traffic.reading(k).cars_ahead, queues[k].size >= ramp.storage)
      is_overdue =
        queues[k].first() is some(car) and ticks_on_ramp[car] - ramp.storage / 8 >= limit * 10
      usual = (rates[k] + if is_in_street { max(10 * room, 5) } else { 10 * room }).clamp(100, 600)
      rates[k] = if is_overdue and (room >= 0 or is_in_street) { 600 } else { usual }
      expect traffic.meters[k]?.rate == rates[k]
      if rates[k] > usual { jumps += 1 } else if is_overdue and rates[k] < 600 { refusals += 1 }
    }
  }

  expect jumps > 10 and refusals > 10
}
