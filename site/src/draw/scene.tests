// These look in the picture for the blocks, cars, lights and bands.
import test_tabs { BrowserTab, TestColor, css, wait }
import ../layout { point }
import ../report { Report }
import ../ring { Spot }
import ../samples { played, played_to_end }
import ../towns { Town }
import ../viewer/pixels { brightest_near, canvas, color_at, open_with_gpu, pixel_of }
import ../viewer/steps { choose_town, pause_at, skip_to_result }

with test_tabs

test "both cities have warm homes, blue offices, green parks and a lake" {
  set_time_limit(12m)
  tab = open_with_gpu()
  pixels.draw(tab)
  for twin in Twin.all {
    offices = brightest_near(tab, twin, point(0.215, 118.5))
    park = brightest_near(tab, twin, point(0.69, 140.5))
    lake = color_at(tab, twin, point(0.5, 28))
    expect offices.b > offices.r + 40 and offices.b > 110
    expect park.g > park.r + 10 and park.g > park.b
    expect lake.b > lake.r + 10
  }

  // Which porches are lit is a matter of luck until everyone is home.
  pause_at(tab, 150)
  pixels.draw(tab)
  for twin in Twin.all {
    homes = brightest_near(tab, twin, point(0.66, 71.5))
    expect homes.r > homes.b + 40 and homes.r > 110
  }
}

test "taillights circle the ring, and only the metered city has lights and a queue to the street" {
  set_time_limit(12m)
  tab = open_with_gpu()
  pixels.draw(tab)
  ramp = Town.ringtown.plan().ramps[1]
  for twin in Twin.all {
    for quarter in 0..4 {
      lights = List.filled_by(72, k => color_at(tab, twin, point(F32(quarter * 72 + k) / 288, 100)))
      expect lights.count(color => color.r > 150 and color.b < color.r - 60) >= 10
    }

    queue = brightest_near(tab, twin, ramp.route().point_at(20))
    expect (queue.r > 200 and 140 < queue.g and queue.b < 90) == (twin == :metered)

    lamp = color_at(tab, twin, point(36.6 / 288, 87.9))
    expect (max(lamp.r, lamp.g) > 200) == (twin == :metered)
  }
}

// A lamp is about a pixel wide, so this is the reddest of the four pixels that it may fall in.
fn redness(tab: BrowserTab, twin: Twin, spot: Spot) -> Int {
  at = point((F32(spot.cell) - 0.35) / 288, 100 + F32(spot.lane - 2) * 3.6)
  (x, y) = pixel_of(tab, twin, at)
  reds =
    List.filled_by(4, k => tab.color_at(canvas(twin), x + F64(k % 2) - 0.5, y + F64(k / 2) - 0.5).r)
  reds.max() else panic("there are no pixels")
}

fn standing_cars(traffic: Traffic) -> List<Spot> {
  traffic.fleet.on_freeway()
    .filter(((car, _)) => traffic.drivers[car].speed == 0)
    .map(((_, spot)) => spot)
}

fn empty_stretches(traffic: Traffic) -> List<Spot> {
  List
    .filled_by(288, cell => Spot { lane: 2, cell })
    .filter(spot => traffic.fleet.room_ahead(spot.ahead(-3), 11) == 11)
}

// The first minute of the second hour at which each city has both a jam and some open road.
fn minute_of_jams() -> Int {
  for minute in 60..120 {
    comparison = played(Town.ringtown.plan(), minute * 10).comparison
    has_both = [comparison.metered, comparison.unmetered].all(
      traffic => standing_cars(traffic).size > 10 and not empty_stretches(traffic).is_empty()
    )
    if has_both { return minute }
  }

  panic("Ringtown has no such minute")
}

test "each city's standing cars glow where its own traffic has them, and an empty lane is dark" {
  set_time_limit(12m)
  tab = open_with_gpu()
  minute = minute_of_jams()
  pause_at(tab, minute)
  pixels.draw(tab)
  comparison = played(Town.ringtown.plan(), minute * 10).comparison
  for twin in Twin.all {
    standing = standing_cars(comparison.traffic(twin))
    for k in 0..10 {
      expect redness(tab, twin, standing[k * standing.size / 10]) > 170
    }

    expect redness(tab, twin, empty_stretches(comparison.traffic(twin))[0]) < 120
  }
}

test "a rush that's skipped to its result has no taillight where its last car left the road" {
  set_time_limit(12m)
  tab = open_with_gpu()
  town = each(Town.ringtown, Town.getaway)
  choose_town(tab, town.title)
  skip_to_result(tab)
  pixels.draw(tab)
  expect tab.texts(css(".freeway b")) == ["0", "0"]
  comparison = played_to_end(town.plan()).comparison
  for twin in Twin.all {
    last = comparison.traffic(twin).drivers.max_by(driver => driver.arrived_at else 0)
    spot = last?.was_at else panic("nobody drove")
    for cells in 0..8 {
      for lane in 1..=3 {
        expect redness(tab, twin, Spot { ..spot.ahead(cells), lane }) < 120
      }
    }
  }
}

test "each light shows the color that its meter began the tick with" {
  set_time_limit(12m)
  tab = open_with_gpu()
  pause_at(tab, 60)
  pixels.draw(tab)
  traffic = played(Town.ringtown.plan(), 599).comparison.metered
  are_green = traffic.meters.map(meter => meter?.is_green() == true)
  expect are_green.has(true) and are_green.has(false)
  for k, ramp in traffic.scenario.ramps {
    radius: F32 = if ramp.side == :inner { 87.9 } else { 112.1 }
    lamp = color_at(tab, :metered, point((F32(ramp.cell) + 0.6) / 288, radius))
    expect if are_green[k] { lamp.g > lamp.r + 80 } else { lamp.r > lamp.g + 80 }
  }
}

// How much red, less blue, there is along a row of homes.
fn warmth(tab: BrowserTab) -> Int {
  colors = List.filled_by(60, k => color_at(tab, :metered, point(0.6 + F32(k) / 700, 70.9)))
  colors.sum(color => color.r - color.b) / 60
}

test "homes light up as people get back, even after the GPU has been lost" {
  set_time_limit(12m)
  tab = open_with_gpu()
  pause_at(tab, 0)
  pixels.draw(tab)
  before = warmth(tab)
  tab.lose_gpu(missing_for: 1s)
  pause_at(tab, 100)
  wait(2s)
  pixels.draw(tab)
  expect warmth(tab) > before + 15
}

fn band_color(tab: BrowserTab, twin: Twin, neighborhood: Int) -> TestColor {
  color_at(tab, twin, point(F32(neighborhood) / 12, 155))
}

test "a band is green where minutes are saved, pink where they're lost, and blank without meters" {
  set_time_limit(12m)
  tab = open_with_gpu()
  choose_town(tab, "One office park")
  pause_at(tab, 150)
  pixels.draw(tab)
  tallies = Report.of(played(Town.office_park.plan(), 1500)).neighborhoods
  expect tallies.any(tally => tally.minutes_saved() < -1.0)
  for k, tally in tallies {
    band = band_color(tab, :metered, k)
    if tally.minutes_saved() < -1.0 { expect band.r > band.g + 30 }
  }

  choose_town(tab, "Ringtown")
  pixels.draw(tab)
  for k in 0..12 {
    (band, blank) = (band_color(tab, :metered, k), band_color(tab, :unmetered, k))
    expect band.g > band.r + 60 and max(blank.r, blank.g) < 45
  }
}

test "a very wide window is the color of night right out to its edges" {
  set_time_limit(12m)
  tab = open_with_gpu()
  tab.resize(2000, 500)
  pixels.draw(tab)
  edge = tab.color_at(canvas(:unmetered), 2.0, 100.0)
  expect 8 < edge.r < edge.g < edge.b < 32
}
