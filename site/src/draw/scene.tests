// These look in the picture for things whose places the rules give.
import test_tabs { BrowserTab, css, wait }
import ../layout { point }
import ../ring { Spot }
import ../samples { played, played_to_end }
import ../towns { Town }
import ../viewer/pixels { canvas, color_at, open_with_gpu, pixel_of }
import ../viewer/steps { choose_town, pause_at, skip_to_result }

with test_tabs

// A lamp is about a pixel wide, so this is the reddest of the four pixels that it may fall in.
fn redness(tab: BrowserTab, twin: Twin, spot: Spot) -> Int {
  at = point((F32(spot.cell) - 0.35) / 288, 100 + F32(spot.lane - 2) * 3.6)
  (x, y) = pixel_of(tab, twin, at)
  reds =
    List.filled_by(4, k => tab.color_at(canvas(twin), x + F64(k % 2) - 0.5, y + F64(k / 2) - 0.5).r)
  reds.max() else panic("there are no pixels")
}

fn standing_cars(traffic: Traffic) -> List<Spot> {
  traffic.fleet.on_freeway()
    .filter(((car, _)) => traffic.drivers[car].speed == 0)
    .map(((_, spot)) => spot)
}

fn empty_stretches(traffic: Traffic) -> List<Spot> {
  List
    .filled_by(288, cell => Spot { lane: 2, cell })
    .filter(spot => traffic.fleet.room_ahead(spot.ahead(-3), 11) == 11)
}

// The first minute of the second hour at which each city has both a jam and some open road.
fn minute_of_jams() -> Int {
  for minute in 60..120 {
    comparison = played(Town.ringtown.plan(), minute * 10).comparison
    has_both = [comparison.metered, comparison.unmetered].all(
      traffic => standing_cars(traffic).size > 10 and not empty_stretches(traffic).is_empty()
    )
    if has_both { return minute }
  }

  panic("Ringtown has no such minute")
}

test "each city's standing cars glow where its own traffic has them, and an empty lane is dark" {
  set_time_limit(12m)
  tab = open_with_gpu()
  minute = minute_of_jams()
  pause_at(tab, minute)
  pixels.draw(tab)
  comparison = played(Town.ringtown.plan(), minute * 10).comparison
  for twin in Twin.all {
    standing = standing_cars(comparison.traffic(twin))
    for k in 0..10 {
      expect redness(tab, twin, standing[k * standing.size / 10]) > 170
    }

    expect redness(tab, twin, empty_stretches(comparison.traffic(twin))[0]) < 120
  }
}

test "a rush that's skipped to its result has no taillight where its last car left the road" {
  set_time_limit(12m)
  tab = open_with_gpu()
  town = each(Town.ringtown, Town.getaway)
  choose_town(tab, town.title)
  skip_to_result(tab)
  pixels.draw(tab)
  expect tab.texts(css(".freeway b")) == ["0", "0"]
  comparison = played_to_end(town.plan()).comparison
  for twin in Twin.all {
    last = comparison.traffic(twin).drivers.max_by(driver => driver.arrived_at else 0)
    spot = last?.was_at else panic("nobody drove")
    for cells in 0..8 {
      for lane in 1..=3 {
        expect redness(tab, twin, Spot { ..spot.ahead(cells), lane }) < 120
      }
    }
  }
}

test "each light shows the color that its meter began the tick with" {
  set_time_limit(12m)
  tab = open_with_gpu()
  pause_at(tab, 60)
  pixels.draw(tab)
  traffic = played(Town.ringtown.plan(), 599).comparison.metered
  are_green = traffic.meters.map(meter => meter?.is_green() == true)
  expect are_green.has(true) and are_green.has(false)
  for k, ramp in traffic.scenario.ramps {
    radius: F32 = if ramp.side == :inner { 87.9 } else { 112.1 }
    lamp = color_at(tab, :metered, point((F32(ramp.cell) + 0.6) / 288, radius))
    expect if are_green[k] { lamp.g > lamp.r + 80 } else { lamp.r > lamp.g + 80 }
  }
}

// How much red, less blue, there is along a row of homes.
fn warmth(tab: BrowserTab) -> Int {
  colors = List.filled_by(60, k => color_at(tab, :metered, point(0.6 + F32(k) / 700, 70.9)))
  colors.sum(color => color.r - color.b) / 60
}

test "homes light up as people get back, even after the GPU has been lost" {
  set_time_limit(12m)
  tab = open_with_gpu()
  pause_at(tab, 0)
  pixels.draw(tab)
  before = warmth(tab)
  tab.lose_gpu(missing_for: 1s)
  pause_at(tab, 100)
  wait(2s)
  pixels.draw(tab)
  expect warmth(tab) > before + 15
}
