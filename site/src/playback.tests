import ./layout
import ./samples { caught_up, played, played_to_end }
import ./towns { Town }

test "the moment that's drawn moves smoothly, within the latest tick" {
  var playback = Playback(Town.sunday.plan())
  for _ in 0..5 { playback.advance(0.0625, 8.0) }
  expect playback.now() == 2.5 and playback.comparison.tick() == 3
}

test "going back in time shows just what happened the first time" {
  var playback = played(Town.ringtown.plan(), 500)
  playback.seek(337)
  playback.advance(0.0, 8.0)
  expect playback.comparison == played(Town.ringtown.plan(), 337).comparison
  expect playback.history == played(Town.ringtown.plan(), 500).history
}

test "a new plan is shown at the same moment, as if it had been there all along" {
  var playback = played(Town.ringtown.plan(), 300)
  playback.replan(Town.sunday.plan())
  expect caught_up(playback).comparison == played(Town.sunday.plan(), 300).comparison
}

test "an edit stays in the rush that's being watched" {
  (round, rush, day) = each((1, Rush.morning, 2), (2, Rush.evening, 2), (5, Rush.morning, 4))
  var playback = Playback(Town.ringtown.plan())
  for _ in 0..round { playback.next_rush() }
  playback.seek(120)
  playback.replan(Town.sunday.plan())
  playback = caught_up(playback)
  expect (playback.rush(), playback.day(), playback.comparison.tick()) == (rush, day, 120)
  expect playback.comparison.scenario() == commute.scenario_for(Town.sunday.plan(), rush, u32(day))
}

// A few blocks of Ringtown, so that a whole rush is quick to run.
fn hamlet(is_busy: Bool) -> Plan {
  var plan = Town.ringtown.plan()
  plan.paint(layout.point(0, 0), 200, :park)
  plan.paint(layout.point(0.75, 130), 12, :homes)
  plan.paint(layout.point(0.25, 50), 12, :jobs)
  plan.demand = if is_busy { 140 } else { 50 }
  plan
}

type Moment = Int where 0 <= it <= 160
type Move = seek(Moment) | play(is_long: Bool) | replan(is_busy: Bool) | next_rush
type Moves = List<Move> where it.size <= 8

test "whatever a viewer does, they see what running that rush from its start would" (moves: Moves) {
  set_time_limit(2m)
  var playback = Playback(hamlet(true))
  var plan = hamlet(true), rush = Rush.evening, day: u32 = 1, tick = 0
  for move in moves {
    match move {
      :seek(moment) => {
        playback.seek(moment)
        tick = moment
      }
      :play(is_long) => {
        ticks = if is_long { 60 } else { 1 }
        playback.advance(F64(ticks) / 8.0, 8.0)
        tick += ticks
      }
      :replan(is_busy) => {
        plan = hamlet(is_busy)
        playback.replan(plan)
      }
      :next_rush => {
        playback.next_rush()
        if rush == :evening { day += 1 }
        (rush, tick) = (if rush == :evening { :morning } else { :evening }, 0)
      }
    }

    playback = caught_up(playback)
    var plain = Comparison(commute.scenario_for(plan, rush, day)), history = History()
    for _ in 0..tick {
      plain.step()
      history.note(plain)
    }

    expect playback.comparison == plain and playback.day() == day
    expect playback.history.samples(:metered)[..=tick / 10] == history.samples(:metered)
    expect playback.routes == plan.ramps.map(ramp => ramp.route())
  }
}

test "the next rush never begins while anyone in either city is on their way" {
  var playback = played(each(Town.ringtown, Town.office_park).plan(), 900)

  // Both end within four hours, so one that's still on after eight is stuck.
  while playback.comparison.tick() < 8 * 60 * ticks_per_minute {
    are_home = [playback.comparison.metered, playback.comparison.unmetered].all(
      traffic => traffic.fleet.census().at_home == traffic.scenario.trips.size
    )
    expect playback.is_over() == are_home
    if are_home { break }
    playback.advance(1.0, 1.0)
    expect playback.round == 0
  }

  expect playback.is_over()
}

test "once a rush is over, a new plan is shown at its own end" {
  var playback = played_to_end(Town.sunday.plan())
  playback.replan(Town.ringtown.plan())
  expect caught_up(playback).is_over()
}

test "the next morning begins after a rest, with everyone at home" {
  var playback = played_to_end(Town.sunday.plan())
  at_home = playback.comparison.metered.fleet.census().at_home
  playback.advance(11.0, 8.0)
  expect (playback.rush(), playback.day()) == (:evening, 1)
  playback.advance(2.0, 8.0)
  expect (playback.rush(), playback.day()) == (:morning, 2)
  expect playback.comparison.metered.fleet.census().at_home == at_home
}

test "an empty city's clock still runs" {
  expect played(Town.meadow.plan(), 200).comparison.tick() == 200
}

expect clock(:evening, 0) == "4:30 pm" and clock(:evening, 359) == "5:05 pm"
expect clock(:morning, 3300) == "12:00 pm" and clock(:evening, 4510) == "12:01 am"
