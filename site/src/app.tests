import test_tabs { css, open_tab, role, wait }
import ./comparison { Twin }
import ./layout { point }
import ./report { Report, effect }
import ./samples { played }
import ./towns { Town }
import ./viewer { brightest_near, color_at, draw, open_with_gpu }

with test_tabs

test "without WebGPU, the page says so" {
  tab = open_tab("/")
  wait(100ms)
  expect tab.texts(role(:alert)) == ["This page needs WebGPU to draw the city."]
  expect tab.texts(css("h2")) == ["No meters", "With meters"]
}

test "both cities have warm homes, blue offices, green parks and a lake" {
  set_time_limit(3m)
  tab = open_with_gpu()
  draw(tab)
  for twin in Twin.all {
    homes = brightest_near(tab, twin, point(0.66, 71.5))
    offices = brightest_near(tab, twin, point(0.215, 118.5))
    park = brightest_near(tab, twin, point(0.69, 140.5))
    lake = color_at(tab, twin, point(0.5, 28))
    expect homes.r > homes.b + 40 and homes.r > 110
    expect offices.b > offices.r + 40 and offices.b > 110
    expect park.g > park.r + 10 and park.g > park.b
    expect lake.b > lake.r + 10
  }
}

test "taillights circle the ring, and only the metered city has lights and a queue to the street" {
  set_time_limit(3m)
  tab = open_with_gpu()
  draw(tab)
  ramp = Town.ringtown.plan().ramps[1]
  for twin in Twin.all {
    for quarter in 0..4 {
      lights = List.filled_by(72, k => color_at(tab, twin, point(F32(quarter * 72 + k) / 288, 100)))
      expect lights.count(color => color.r > 150 and color.b < color.r - 60) >= 10
    }

    queue = brightest_near(tab, twin, ramp.route().point_at(20))
    expect (queue.r > 200 and 140 < queue.g and queue.b < 90) == (twin == :metered)

    lamp = color_at(tab, twin, point(36.6 / 288, 87.9))
    expect (max(lamp.r, lamp.g) > 200) == (twin == :metered)
  }
}

test "the page opens in mid rush, and each city shows its own figures" {
  tab = open_tab("/")
  report = Report.of(played(Town.ringtown.plan(), 500))
  expect tab.texts(css(".verdict")) == [report.verdict()]
  for twin in Twin.all {
    census = report.census(twin)
    expect tab.texts(css(".{twin.name} .census li")) == [
      "{census.at_work} at work",
      "{census.on_ramps} on ramps",
      "{census.on_freeway} on the freeway",
      "{census.at_home} at home",
    ]

    minutes = F64(report.city.spent(twin).total) / F64(report.city.drivers) / 10.0
    expect tab.texts(css(".{twin.name} .average")) == [minutes.to_fixed(1)]
  }

  eastwick = report.neighborhoods[3]
  usual = eastwick.minutes_each(eastwick.unmetered.total).to_fixed(1)
  expect tab.texts(css(".unmetered .neighborhood"))[3] == "Eastwick {usual} min"
  expect tab.texts(css(".metered .neighborhood"))[3]
    == "Eastwick {effect(eastwick.minutes_saved())}"
}
