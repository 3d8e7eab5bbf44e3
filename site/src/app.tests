import test_tabs { BrowserTab, TestColor, css, open_tab, role, wait }
import ./comparison { Twin }
import ./layout { point }
import ./report { Report, effect }
import ./samples { played }
import ./towns { Town }
import ./viewer/pixels { brightest_near, canvas, color_at, draw, open_with_gpu }
import ./viewer/readings { shows, time_on }
import ./viewer/steps { choose_town, follow_a_driver, go_to_next_rush, open_paused, pause_at }

with test_tabs

test "without WebGPU, the page says so" {
  tab = open_tab("/")
  wait(100ms)
  expect tab.texts(role(:alert)) == ["This page needs WebGPU to draw the city."]
  expect tab.texts(css("h2")) == ["No meters", "With meters"]
}

test "both cities have warm homes, blue offices, green parks and a lake" {
  set_time_limit(12m)
  tab = open_with_gpu()
  draw(tab)
  for twin in Twin.all {
    offices = brightest_near(tab, twin, point(0.215, 118.5))
    park = brightest_near(tab, twin, point(0.69, 140.5))
    lake = color_at(tab, twin, point(0.5, 28))
    expect offices.b > offices.r + 40 and offices.b > 110
    expect park.g > park.r + 10 and park.g > park.b
    expect lake.b > lake.r + 10
  }

  // Which porches are lit is a matter of luck until everyone is home.
  pause_at(tab, 150)
  draw(tab)
  for twin in Twin.all {
    homes = brightest_near(tab, twin, point(0.66, 71.5))
    expect homes.r > homes.b + 40 and homes.r > 110
  }
}

test "taillights circle the ring, and only the metered city has lights and a queue to the street" {
  set_time_limit(12m)
  tab = open_with_gpu()
  draw(tab)
  ramp = Town.ringtown.plan().ramps[1]
  for twin in Twin.all {
    for quarter in 0..4 {
      lights = List.filled_by(72, k => color_at(tab, twin, point(F32(quarter * 72 + k) / 288, 100)))
      expect lights.count(color => color.r > 150 and color.b < color.r - 60) >= 10
    }

    queue = brightest_near(tab, twin, ramp.route().point_at(20))
    expect (queue.r > 200 and 140 < queue.g and queue.b < 90) == (twin == :metered)

    lamp = color_at(tab, twin, point(36.6 / 288, 87.9))
    expect (max(lamp.r, lamp.g) > 200) == (twin == :metered)
  }
}

test "the page opens in mid rush, and each city shows its own figures" {
  tab = open_tab("/")
  report = Report.of(played(Town.ringtown.plan(), 500))
  expect tab.texts(css(".verdict")) == [report.verdict()]
  for twin in Twin.all {
    census = report.census(twin)
    expect tab.texts(css(".{twin.name} .census li")) == [
      "{census.at_work} at work",
      "{census.on_ramps} on ramps",
      "{census.on_freeway} on the freeway",
      "{census.at_home} at home",
    ]

    minutes = F64(report.city.spent(twin).total) / F64(report.city.drivers) / 10.0
    expect tab.texts(css(".{twin.name} .average")) == [minutes.to_fixed(1)]
  }

  eastwick = report.neighborhoods[3]
  usual = eastwick.minutes_each(eastwick.unmetered.total).to_fixed(1)
  expect tab.texts(css(".unmetered .neighborhood"))[3] == "Eastwick {usual} min"
  expect tab.texts(css(".metered .neighborhood"))[3]
    == "Eastwick {effect(eastwick.minutes_saved())}"
}

test "the clock runs at the chosen speed, and stops while it's paused" {
  tab = open_tab("/")
  tab.set_frame_rate(10)
  expect time_on(tab) == "5:20 pm"
  wait(5500ms)
  expect time_on(tab) == "5:24 pm"
  tab.click("Pause")
  wait(5s)
  expect time_on(tab) == "5:24 pm"
  tab.click("4×")
  wait(5s)
  expect time_on(tab) == "5:40 pm"
}

test "skipping shows the result, and then the next morning" {
  tab = open_tab("/")
  tab.set_frame_rate(10)
  tab.click("Skip to the result")
  wait(20s)
  expect tab.texts(css(".verdict"))
    == ["With meters, the average driver waited 3.2 min on a ramp and got home 12.5 min sooner."]
  expect tab.texts(css(".home")) == ["1,815 at home", "1,815 at home"]
  tab.click("Next rush")
  wait(500ms)
  expect tab.is_visible("Day 2, morning") and time_on(tab) == "6:30 am"
}

test "an edit, an undo and another city all stay at the same moment of a later rush" {
  set_time_limit(2m)
  tab = open_paused(0)
  go_to_next_rush(tab)
  pause_at(tab, 45)
  var plan = Town.ringtown.plan()
  plan.demand = 120
  tab.type("Traffic", "120")
  tab.press("tab")
  wait(2s)
  expect shows(tab, plan, 45, round: 1)

  tab.click("Undo")
  wait(2s)
  expect shows(tab, Town.ringtown.plan(), 45, round: 1)

  choose_town(tab, "One office park")
  expect shows(tab, Town.office_park.plan(), 45, round: 1)
  expect tab.is_visible("Day 2, morning") and time_on(tab) == "7:15 am"
}

test "each city on the menu can be started from" {
  tab = open_paused(40)
  for town in Town.all {
    choose_town(tab, town.title)
    expect shows(tab, town.plan(), 40)
  }
}

test "a band is green where minutes are saved, pink where they're lost, and blank without meters" {
  set_time_limit(12m)
  tab = open_with_gpu()
  choose_town(tab, "One office park")
  pause_at(tab, 150)
  draw(tab)
  tallies = Report.of(played(Town.office_park.plan(), 1500)).neighborhoods
  expect tallies.any(tally => tally.minutes_saved() < -1.0)
  for k, tally in tallies {
    band = band_color(tab, :metered, k)
    if tally.minutes_saved() < -1.0 { expect band.r > band.g + 30 }
  }

  choose_town(tab, "Ringtown")
  draw(tab)
  for k in 0..12 {
    (band, blank) = (band_color(tab, :metered, k), band_color(tab, :unmetered, k))
    expect band.g > band.r + 60 and max(blank.r, blank.g) < 45
  }
}

fn band_color(tab: BrowserTab, twin: Twin, neighborhood: Int) -> TestColor {
  color_at(tab, twin, point(F32(neighborhood) / 12, 155))
}

test "the keys pick tools, pause and undo, and the guide lists them" {
  tab = open_tab("/")
  tab.press("3")
  expect tab.texts(css(".hint")) == ["Paint where people live."]
  tab.press("p")
  expect tab.is_visible("Play")
  choose_town(tab, "A quiet Sunday")
  expect tab.value("Traffic") == "65"
  tab.press("control+z")
  expect tab.value("Traffic") == "100"
  tab.click("How it works")
  expect tab.is_visible("Pause or play")
}

test "the page fits a phone" {
  set_time_limit(4m)
  tab = open_tab("/")
  tab.resize(390, 800)
  expect not tab.overflows_horizontally(css("html"))
  redo = tab.bounding_box("Redo")
  expect redo.x + redo.width <= 390.0
  expect tab.bounding_box(css(".metered canvas")).width == 390.0
}

test "a phone's first screen has both cities' minutes a trip, even with a card open" {
  set_time_limit(4m)
  tab = open_paused(0)
  expect tab.texts(css(".both-averages dd")).is_empty()
  tab.resize(390, 844)
  expect tab.texts(css(".both-averages b")) == ["–", "–"]

  // It skips by the key, since a test's click on the controls scrolls the page first.
  follow_a_driver(tab)
  tab.press("s")
  wait(5s)
  expect tab.count(css(".closeup")) == 1
  expect tab.texts(css(".both-averages :is(dt, dd)"))
    == ["No meters", "22.7 min a trip", "With meters", "10.2 min a trip"]
  controls = tab.bounding_box(css(".console"))
  for figure in tab.bounding_boxes(css(".both-averages dd")) {
    expect figure.y >= 0.0 and figure.y + figure.height <= min(controls.y, 844.0)
  }
}

test "a very wide window is the color of night right out to its edges" {
  set_time_limit(12m)
  tab = open_with_gpu()
  tab.resize(2000, 500)
  draw(tab)
  edge = tab.color_at(canvas(:unmetered), 2.0, 100.0)
  expect 8 < edge.r < edge.g < edge.b < 32
}

test "no sequence of clicks and keys breaks the page" {
  set_time_limit(12m)
  tab = open_tab("/")
  tab.set_frame_rate(4)
  tab.run_random_steps(60)
}
