import ../comparison { Twin }
import ../samples { played_to_end, scattered, scenario_of }
import ../towns { Town }

const routes: List<Route> = samples.eight_ramps.map(
  ramp => Route(
    ramp.cell,
    ramp.side,
    layout.point(cell_bearing(F32(ramp.cell)) - 0.05, if ramp.side == :inner { 55 } else { 146 }),
  )
)

test "no car jumps from one tick to the next, and every car that's on its way is seen" {
  var traffic = Traffic(scenario_of(scattered(400, 80)), true)
  for _ in 0..150 {
    now = F32(traffic.tick)
    before = List.filled_by(400, car => sight(traffic, routes, car, now))
    traffic.step()
    for car, place in traffic.fleet.places {
      after = sight(traffic, routes, car, now)
      if place is :ramp(_, _) | :freeway(_) { expect after is not none }
      if (before[car], after) is (some(was), some(is_now)) {
        expect (was.at - is_now.at).length() < 0.1
      }
    }
  }
}

test "any rush that's over shows no car, however long its result has been up" {
  set_time_limit(2m)
  var playback = played_to_end(each(Town.all).plan(), round: each(0, 1))
  for seconds in [0.0, 0.1, 0.3, 5.0] {
    playback.advance(seconds, 8.0)
    expect playback.is_over()
    for twin in Twin.all {
      traffic = playback.comparison.traffic(twin)
      expect sightings(traffic, playback.routes, F32(playback.now())).is_empty()
    }
  }
}
