import test_tabs { css, wait }
import ../viewer/pixels { open_with_gpu }
import ../viewer/readings { averages, shows }
import ../viewer/steps {
  choose_town, follow_a_driver, open_paused, pause_at, skip_to_result, switch_off_every_meter,
}

with test_tabs

test "with every meter switched off, the verdict is that they make no difference" {
  set_time_limit(12m)
  tab = open_with_gpu()
  tab.resize(1280, 800)
  pause_at(tab, 0)
  switch_off_every_meter(tab)
  pause_at(tab, 60)
  expect tab.texts(css(".verdict")) == ["So far, meters make no difference."]
  skip_to_result(tab)
  expect tab.texts(css(".verdict")) == ["Meters made no difference."]
  expect averages(tab) == ["22.7", "22.7"]
}

test "each city on the menu can be started from" {
  tab = open_paused(40)
  for town in Town.all {
    choose_town(tab, town.title)
    expect shows(tab, town.plan(), 40)
  }
}

test "a phone's first screen has both cities' minutes a trip, even with a card open" {
  set_time_limit(4m)
  tab = open_paused(0)
  expect tab.texts(css(".both-averages dd")).is_empty()
  tab.resize(390, 844)
  expect tab.texts(css(".both-averages b")) == ["–", "–"]

  // It skips by the key, since a test's click on the controls scrolls the page first.
  follow_a_driver(tab)
  tab.press("s")
  wait(5s)
  expect tab.count(css(".closeup")) == 1
  expect tab.texts(css(".both-averages :is(dt, dd)"))
    == ["No meters", "22.7 min a trip", "With meters", "10.2 min a trip"]
  controls = tab.bounding_box(css(".console"))
  for figure in tab.bounding_boxes(css(".both-averages dd")) {
    expect figure.y >= 0.0 and figure.y + figure.height <= min(controls.y, 844.0)
  }
}
