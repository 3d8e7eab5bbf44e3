import ./samples { played }
import ./towns { Town }
import ./traffic { Traffic }

fn driver_at(subject: Subject, tick: Size) -> DriverCloseup {
  some(:driver(driver)) =
    subject.closeup(played(Town.ringtown.plan(), tick)) else panic("no driver")
  driver
}

test "a tap picks a ramp, or someone from that block, and nothing in the lake or a park" {
  playback = played(Town.ringtown.plan(), 100)
  expect subject_at(playback, playback.routes[2].point_at(20)) == Subject.ramp(72)
  at = layout.point(0.66, 71.5)
  expect subject_at(playback, at) is some(:driver(trip))
    and trip.home == layout.block_at(at)
    and trip.departs >= 100
  expect subject_at(playback, Vec2.zero()) is none
  expect subject_at(playback, layout.point(0.69, 140.5)) is none
}

test "a driver is followed from work to home, in both cities" {
  subject = next_driver(played(Town.ringtown.plan(), 600), _ => true) else panic("nobody")
  expect driver_at(subject, 590).metered == "Leaves at 5:30 pm"
  expect driver_at(subject, 604).metered.starts_with("Queued behind")
  expect driver_at(subject, 604).outcome is none

  comparison = played(Town.ringtown.plan(), 5000).comparison
  done = driver_at(subject, 5000)
  left_at = comparison.scenario().trips[done.car].departs + 1
  (with_meters, without) = (
    minutes_taken(comparison.metered, done.car, left_at),
    minutes_taken(comparison.unmetered, done.car, left_at),
  )
  expect done.metered == "Home in {with_meters.to_fixed(1)} min"
  expect done.unmetered == "Home in {without.to_fixed(1)} min"
  expect done.outcome?.ends_with(" {effect(without - with_meters)}.") == true
}

test "a driver on their way is told their place in the queue, or how far they've come" {
  playback = played(Town.ringtown.plan(), 600)
  for twin in Twin.all {
    (places, scenario) =
      (playback.comparison.traffic(twin).fleet.places, playback.comparison.scenario())
    for car, trip in scenario.trips {
      minutes = (F64(599 - trip.departs) / 10.0).to_fixed(1)
      if places[car] is :ramp(ramp, _) {
        ahead = places[..car].count(place => place is :ramp(other, _) and other == ramp)
        expect progress(playback, twin, car) == "Queued behind {ahead}, {minutes} min"
      } else if places[car] is :freeway(spot) {
        (from, to) = (scenario.ramps[trip.entrance].cell, scenario.ramps[trip.exit].cell)
        percent = 100 * ((spot.cell - from + 288) % 288) / ((to - from + 284) % 288)
        expect progress(playback, twin, car) == "{percent}% of the way, {minutes} min"
      }
    }
  }
}

fn minutes_taken(rush: Traffic, car: Car, left_at: Int) -> F64 {
  F64((rush.drivers[car].arrived_at else panic("still driving")) - left_at) / 10.0
}

test "a subject that has left the plan has no closeup" {
  subject = next_driver(played(Town.ringtown.plan(), 10), _ => true) else panic("nobody")
  meadow = played(Town.meadow.plan(), 10)
  expect subject.closeup(meadow) is none and Subject.ramp(72).closeup(meadow) is none
  expect next_driver(meadow, _ => true) is none
}

test "a meter says why it's doing what it is" {
  full = Reading { cars_ahead: 11, is_queue_at_street: false }
  expect meter_status(Meter(), full, 10) == "Holding back: the road is too full"
  expect meter_status(Meter(), full, 11) == "Right on target"
  expect meter_status(Meter(), full, 12) == "Opening up: the road has room"
  expect meter_status(Meter(), Reading { ..full, is_queue_at_street: true }, 10)
    == "Opening up: the queue is in the street"
}
