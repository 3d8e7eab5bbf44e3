import test_tabs { css, wait }
import ../comparison { Twin }
import ../layout { point }
import ../plan { DrawnRamp }
import ../viewer/pixels { brightest_near, canvas, color_at, draw, open_with_gpu }
import ../viewer/steps { begin_drag, choose_town, drag, open_paused, pause_at }

with test_tabs

test "an empty meadow gets traffic once it has homes, jobs and two ramps" {
  set_time_limit(4m)
  tab = open_paused(60)
  choose_town(tab, "Empty meadow")
  tab.click("Homes")
  drag(tab, :metered, point(0.75, 120), point(0.75, 140))
  tab.click("Jobs")
  drag(tab, :unmetered, point(0.25, 50), point(0.25, 80))
  tab.click("Ramp")
  drag(tab, :metered, point(0.73, 140), point(0.77, 100))
  expect tab.has_text(css(".verdict"), "Nobody takes the freeway")

  drag(tab, :metered, point(0.27, 100), point(0.23, 50))
  expect tab.has_text(css(".verdict"), "So far")
  with_drivers = tab.texts(css(".unmetered .neighborhood")).filter(text => text.ends_with("min"))
  expect with_drivers.size == 1 and with_drivers[0].starts_with("Westmere")
}

test "a ramp that there's no room for is refused, with a word of why" {
  set_time_limit(4m)
  tab = open_paused(5)
  choose_town(tab, "Empty meadow")
  tab.click("Ramp")
  for _ in 0..3 { drag(tab, :metered, point(0.25, 100), point(0.25, 50)) }
  expect not tab.is_visible("There's no room for another ramp here.")
  drag(tab, :metered, point(0.25, 100), point(0.25, 50))
  expect tab.is_visible("There's no room for another ramp here.")
}

test "an undo in the middle of a stroke isn't wiped out when the stroke ends" {
  set_time_limit(4m)
  tab = open_paused(5)
  choose_town(tab, "A quiet Sunday")
  tab.click("Park")
  begin_drag(tab, :metered, point(0.6, 140), point(0.6, 100))
  tab.press("control+z")
  tab.pointer_up()
  expect tab.value("Traffic") == "100"
}

test "any tool's stroke is made on the city as it is when the stroke ends" {
  set_time_limit(8m)
  (from, to) = (point(0.62, 140), point(0.58, 100))
  tab = open_paused(40)
  choose_town(tab, "Empty meadow")
  tab.click(each("Ramp", "Homes", "Jobs", "Park"))
  begin_drag(tab, :metered, from, to)
  tab.press("control+z")
  tab.pointer_up()
  wait(2s)
  interrupted = tab.texts(css(".neighborhood"))

  choose_town(tab, "Ringtown")
  expect tab.texts(css(".neighborhood")) != interrupted
  drag(tab, :metered, from, to)
  expect tab.texts(css(".neighborhood")) == interrupted
}

test "paint and a new ramp show in both cities while they're being drawn" {
  set_time_limit(12m)
  tab = open_with_gpu()
  pause_at(tab, 40)
  park = point(0.69, 140.5)
  tab.click("Jobs")
  begin_drag(tab, :metered, park, point(0.69, 118))
  draw(tab)
  for twin in Twin.all {
    office = brightest_near(tab, twin, park)
    expect office.b > office.r + 40 and office.b > 110
  }

  tab.pointer_up()
  choose_town(tab, "Empty meadow")
  tab.click("Ramp")
  (foot, top) = (point(0.45, 146), point(0.5, 100))
  middle = DrawnRamp.between(foot, top).route().point_at(25)
  begin_drag(tab, :metered, foot, top)
  draw(tab)
  for twin in Twin.all { expect color_at(tab, twin, middle).g > 200 }

  // Once it's built, it's asphalt, which is darker than the park that was there.
  tab.pointer_up()
  tab.click("Look")
  draw(tab)
  for twin in Twin.all { expect color_at(tab, twin, middle).g < 15 }
}

test "the wheel zooms both cities and their captions together" {
  set_time_limit(12m)
  tab = open_with_gpu()
  pause_at(tab, 5)
  for _ in 0..8 { tab.scroll_by(canvas(:metered), 0.0, -300.0) }
  draw(tab)
  for twin in Twin.all {
    expect tab.attribute(css(".{twin.name} .captions"), "viewBox")?.ends_with(" 44 44") == true

    // The lake now reaches to where there was a park.
    lake = color_at(tab, twin, point(0.69, 140.5))
    expect lake.b > lake.g + 5
  }

  tab.click("Whole city")
  expect tab.attribute(css(".metered .captions"), "viewBox") == "-166 -166 332 332"
}
