import test_tabs { css, open_tab, wait }
import ../viewer/readings { time_on }
import ../viewer/steps { open_paused }

with test_tabs

test "the clock runs at the chosen speed, and stops while it's paused" {
  tab = open_tab("/")
  tab.set_frame_rate(10)
  expect time_on(tab) == "5:20 pm"
  wait(5500ms)
  expect time_on(tab) == "5:24 pm"
  tab.click("Pause")
  wait(5s)
  expect time_on(tab) == "5:24 pm"
  tab.click("4×")
  wait(5s)
  expect time_on(tab) == "5:40 pm"
}

test "at the slowest speed, twenty seconds are four minutes" {
  tab = open_paused(60)
  tab.click("¼×")
  wait(20s)
  expect time_on(tab) == "5:34 pm"
}

test "skipping shows the result, and then the next morning" {
  tab = open_tab("/")
  tab.set_frame_rate(10)
  tab.click("Skip to the result")
  wait(20s)
  expect tab.texts(css(".verdict"))
    == ["With meters, the average driver waited 3.2 min on a ramp and got home 12.5 min sooner."]
  expect tab.texts(css(".home")) == ["1,815 at home", "1,815 at home"]
  tab.click("Next rush")
  wait(500ms)
  expect tab.is_visible("Day 2, morning") and time_on(tab) == "6:30 am"
}
