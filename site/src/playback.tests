import ./towns { Town }

fn caught_up(take playback: Playback) -> Playback {
  while playback.is_catching_up() { playback.advance(0.0, 8.0) }
  playback
}

fn at_tick(town: Town, tick: Size) -> Playback {
  var playback = Playback(town.plan())
  playback.seek(tick)
  caught_up(playback)
}

test "the moment that's drawn moves smoothly, within the latest tick" {
  var playback = Playback(Town.sunday.plan())
  for _ in 0..5 { playback.advance(0.0625, 8.0) }
  expect playback.now() == 2.5 and playback.comparison.tick() == 3
}

test "going back in time shows just what happened the first time" {
  var playback = at_tick(:ringtown, 500)
  playback.seek(337)
  playback.advance(0.0, 8.0)
  expect playback.comparison == at_tick(:ringtown, 337).comparison
  expect playback.history == at_tick(:ringtown, 500).history
}

test "a new plan is shown at the same moment, as if it had been there all along" {
  var playback = at_tick(:ringtown, 300)
  playback.replan(Town.sunday.plan())
  expect caught_up(playback).comparison == at_tick(:sunday, 300).comparison
}

test "once a rush is over, a new plan is shown at its own end" {
  var playback = at_tick(:sunday, 5000)
  playback.replan(Town.ringtown.plan())
  expect caught_up(playback).is_over()
}

test "the next morning begins after a rest, with everyone at home" {
  var playback = at_tick(:sunday, 5000)
  at_home = playback.comparison.metered.fleet.census().at_home
  playback.advance(11.0, 8.0)
  expect (playback.rush(), playback.day()) == (:evening, 1)
  playback.advance(2.0, 8.0)
  expect (playback.rush(), playback.day()) == (:morning, 2)
  expect playback.comparison.metered.fleet.census().at_home == at_home
}

test "an empty city's clock still runs" { expect at_tick(:meadow, 200).comparison.tick() == 200 }

expect clock(:evening, 0) == "4:30 pm" and clock(:evening, 359) == "5:05 pm"
expect clock(:morning, 3300) == "12:00 pm" and clock(:evening, 4510) == "12:01 am"
