import ./plan { Demand, DrawnRamp, Plan, Use }
import ./samples { played, played_to_end }
import ./towns { Town }
import ./traffic { Traffic }

fn driver_in(playback: Playback, subject: Subject) -> DriverCloseup {
  some(:driver(driver)) = subject.closeup(playback) else panic("no driver")
  driver
}

test "a tap picks a ramp, or someone from that block, and nothing in the lake or a park" {
  playback = played(Town.ringtown.plan(), 100)
  expect subject_at(playback, playback.routes[2].point_at(20)) == Subject.ramp(72)
  at = layout.point(0.66, 71.5)
  expect subject_at(playback, at) is some(subject)
    and card_of(subject, playback).1 is some(trip)
    and trip.person.home == layout.block_at(at)
    and trip.departs >= 100
  expect subject_at(playback, Vec2.zero()) is none
  expect subject_at(playback, layout.point(0.69, 140.5)) is none
}

test "a driver is followed from work to home, in both cities" {
  plan = Town.ringtown.plan()
  subject = next_driver(played(plan, 600), _ => true) else panic("nobody")
  expect driver_in(played(plan, 590), subject).metered == "Leaves at 5:30 pm"
  expect driver_in(played(plan, 604), subject).metered.starts_with("Queued behind")
  expect driver_in(played(plan, 604), subject).outcome is none

  ended = played_to_end(plan)
  (comparison, done) = (ended.comparison, driver_in(ended, subject))
  left_at = comparison.scenario().trips[done.car].departs + 1
  (with_meters, without) = (
    minutes_taken(comparison.metered, done.car, left_at),
    minutes_taken(comparison.unmetered, done.car, left_at),
  )
  expect done.metered == "Home in {with_meters.to_fixed(1)} min"
  expect done.unmetered == "Home in {without.to_fixed(1)} min"
  expect done.outcome?.ends_with(" {minutes.effect(without - with_meters)}.") == true
}

test "a driver on their way is told their place in the queue, or how far they've come" {
  playback = played(Town.ringtown.plan(), 600)
  for twin in Twin.all {
    (places, scenario) =
      (playback.comparison.traffic(twin).fleet.places, playback.comparison.scenario())
    for car, trip in scenario.trips {
      so_far = (F64(599 - trip.departs) / 10.0).to_fixed(1)
      if places[car] is :ramp(ramp, _) {
        ahead = places[..car].count(place => place is :ramp(other, _) and other == ramp)
        expect progress(playback, twin, car) == "Queued behind {ahead}, {so_far} min"
      } else if places[car] is :freeway(spot) {
        (from, to) = (scenario.ramps[trip.entrance].cell, scenario.ramps[trip.exit].cell)
        percent = 100 * ((spot.cell - from + 288) % 288) / ((to - from + 284) % 288)
        expect progress(playback, twin, car) == "{percent}% of the way, {so_far} min"
      }
    }
  }
}

fn minutes_taken(rush: Traffic, car: Car, left_at: Int) -> F64 {
  F64((rush.drivers[car].arrived_at else panic("still driving")) - left_at) / 10.0
}

test "a ramp that has left the plan has no closeup, and an empty city has nobody to pick" {
  meadow = played(Town.meadow.plan(), 10)
  expect Subject.ramp(72).closeup(meadow) is none and next_driver(meadow, _ => true) is none
}

fn reason_for(person: Person, plan: Plan) -> Text? {
  some(:off_freeway(_, reason)) = Subject.driver(person).closeup(Playback(plan)) else return none
  reason
}

test "someone who makes no freeway trip is told why" {
  ringtown = Town.ringtown.plan()
  trip = Playback(ringtown).comparison.scenario().trips[0]
  var next_door = copy ringtown, no_home = copy ringtown
  var no_jobs = copy ringtown, no_ramps = copy ringtown
  no_home.set_use(trip.person.home, :park)
  no_jobs.paint(Vec2.zero(), 200, :homes)
  for k, ramp in ringtown.ramps {
    no_ramps.remove_ramp(ramp.cell)
    if k != trip.exit { next_door.remove_ramp(ramp.cell) }
  }

  expect reason_for(trip.person, ringtown) is none
  expect reason_for(trip.person, next_door)
    == "They live and work by the same ramp, so they don't take the freeway."
  for plan in [no_home, no_jobs, no_ramps, Town.meadow.plan()] {
    expect reason_for(trip.person, plan) == "They aren't driving in this city."
  }
}

test "a meter says why it's doing what it is" {
  full = Reading { cars_ahead: 11, is_queue_at_street: false }
  expect meter_status(Meter(), full, 10, none) == "Holding back: the road is too full"
  expect meter_status(Meter(), full, 11, none) == "Right on target"
  expect meter_status(Meter(), full, 12, none) == "Opening up: the road has room"
  expect meter_status(Meter(), Reading { ..full, is_queue_at_street: true }, 10, none)
    == "Opening up: the queue is in the street"
}

test "a long wait comes before any other reason, but only where it has opened the meter" {
  late = Reading { cars_ahead: 11, is_queue_at_street: false, first_wait: 123 }
  for (reading, target) in [
    (late, 11),
    (late, 12),
    (Reading { ..late, is_queue_at_street: true }, 10),
  ] {
    expect meter_status(Meter(), reading, target, 12)
      == "Opening up: the first car has waited 12.3 min"
    expect meter_status(Meter(), reading, target, 13)
      == meter_status(Meter(), reading, target, none)
    expect meter_status(none, reading, target, 12) == "Letting everyone on"
  }

  expect meter_status(Meter(), late, 10, 12) == "Holding back: the road is too full"
}

test "all through a rush, a card that gives a wait has its first car's, and the top rate" {
  var plan = Town.ringtown.plan()
  plan.wait_limit = 3
  var playback = Playback(plan), opened = 0, held_back = 0
  while not playback.is_over() {
    playback.advance(1.0, 1.0)
    for k, queue in playback.comparison.metered.fleet.queues {
      card = ramp_closeup(playback, k)
      wait = if queue.head() is some(car) {
        playback.comparison.tally_of(car).metered.waiting
      } else {
        0
      }

      if wait < 30 {
        expect not card.status.contains("waited")
      } else if card.status == "Holding back: the road is too full" {
        expect card.facts[2] != "Admits 6.0 cars a minute"
        held_back += 1
      } else {
        expect card.status == "Opening up: the first car has waited {wait / 10}.{wait % 10} min"
        expect card.facts[2] == "Admits 6.0 cars a minute"
        opened += 1
      }
    }
  }

  expect opened > 100 and held_back > 100
}

type Round = Int where 0 <= it <= 5
type Moment = Int where 0 <= it <= 900

type Change =
  | paint_home(Use)
  | paint_job(Use)
  | paint_anywhere(bearing: u8, use: Use)
  | draw_ramp(Cell)
  | remove_ramp(u8)
  | traffic(Demand)
  | town(Town)

type Changes = List<Change> where it.size <= 5

// Paint often misses one person, so some of it is aimed at the ends of their trip.
fn Change.make(self, edit plan: Plan, trip: Trip) {
  match self {
    :paint_home(use) => plan.set_use(trip.person.home, use)
    :paint_job(use) => plan.set_use(trip.job, use)
    :paint_anywhere(bearing, use) => plan.paint(layout.point(F32(bearing) / 256, 100), 50, use)
    :draw_ramp(cell) =>
      plan.add_ramp(DrawnRamp { cell, foot: layout.blocks[trip.person.home].center() })
    :remove_ramp(k) => if not plan.ramps.is_empty() {
      plan.remove_ramp(plan.ramps[Int(k) % plan.ramps.size].cell)
    }
    :traffic(demand) => plan.demand = demand
    :town(town) => plan = town.plan()
  }
}

// The card's title, and the trip that it shows.
fn card_of(subject: Subject, playback: Playback) -> (Text, Trip?) {
  match subject.closeup(playback) {
    some(:driver(driver)) => (driver.title, playback.comparison.scenario().trips[driver.car])
    some(:off_freeway(title, _)) => (title, none)
    else => panic("the driver has no card")
  }
}

// No change to a city moves a person's home, or the time that they leave in a given rush.
test "in any rush and after any changes, the card is of the person who was picked" (
  moment: Moment,
  round: Round,
  changes: Changes,
) {
  set_time_limit(2m)
  var plan = Town.ringtown.plan()
  first = Playback(plan)
  subject = next_driver(first, trip => trip.departs >= moment) else return
  (title, some(picked)) = card_of(subject, first) else panic("no trip")
  (later_title, some(usual)) = card_of(subject, Playback(plan, round)) else panic("no trip")
  expect later_title == title and (usual.person.home, usual.job) == (picked.person.home, picked.job)

  for change in changes {
    change.make(edit plan, picked)
    (name, shown) = card_of(subject, Playback(plan, round))
    expect name == title
    if shown is some(trip) {
      expect (trip.person.home, trip.departs) == (usual.person.home, usual.departs)
    }
  }
}

test "no two drivers are ever taken for each other, even if they share a block and a job" {
  set_time_limit(2m)
  plan = Town.office_park.plan()
  (first, later) = (Playback(plan), Playback(plan, each(0, 1, 2)))
  trips = first.comparison.scenario().trips
  var cars = Set<Car>()
  for trip in trips {
    subject = next_driver(first, other => other == trip) else panic("nobody")
    if subject.closeup(later) is some(:driver(driver)) { cars.add(driver.car) }
  }

  expect cars.size == trips.size
}
