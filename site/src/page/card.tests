import test_tabs { BrowserTab, css, wait }
import ../closeup
import ../comparison { Twin }
import ../draw/cars
import ../layout { point }
import ../samples { played }
import ../towns { Town }
import ../viewer { color_at, drag, draw, open_paused, open_with_gpu, pause_at, shows }

with test_tabs

test "a tapped ramp shows its meter's readings, and can be switched off or removed" {
  set_time_limit(4m)
  tab = open_paused(60)
  var plan = Town.ringtown.plan()
  traffic = played(plan, 600).comparison.metered
  on_ramp = plan.ramps[1].route().point_at(20)
  drag(tab, :metered, on_ramp, on_ramp)
  rate = F64(traffic.meters[1]?.rate else 0) / 100.0
  expect tab.texts(css(".closeup h3")) == ["Millbrook ramp"]
  expect tab.texts(css(".fact")) == [
    "{traffic.reading(1).cars_ahead} cars just ahead, for a target of 10",
    "{traffic.fleet.queues[1].length()} on the ramp, which holds 43",
    "Admits {rate.to_fixed(1)} cars a minute",
  ]

  tab.click("Meter")
  wait(2s)
  plan.switch_meter(36, false)
  expect tab.is_visible("Letting everyone on") and shows(tab, plan, 60)

  tab.click("Remove ramp")
  wait(2s)
  plan.remove_ramp(36)
  expect tab.count(css(".closeup")) == 0 and shows(tab, plan, 60)
}

test "a driver who's followed is circled in each city, just where their car is" {
  set_time_limit(12m)
  tab = open_with_gpu()
  pause_at(tab, 60)
  tab.click("Follow a driver")
  pause_at(tab, 64)
  draw(tab)

  subject = closeup.next_driver(played(Town.ringtown.plan(), 600), _ => true) else panic("nobody")
  playback = played(Town.ringtown.plan(), 640)
  some(:driver(driver)) = subject.closeup(playback) else panic("no driver")
  expect tab.texts(css(".fact"))
    == ["No meters: {driver.unmetered}", "With meters: {driver.metered}"]
  for twin in Twin.all {
    car = cars.sight(playback.comparison.traffic(twin), playback.routes, driver.car, 640)
      else panic("not driving")
    for bearing in 0..4 {
      expect color_at(tab, twin, car.at + point(F32(bearing) / 4, 4)).b > 200
    }
  }

  tab.click("Close")
  expect tab.count(css(".closeup")) == 0
}
