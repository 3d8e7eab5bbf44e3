import test_tabs { BrowserTab, css, wait }
import ../layout { point }
import ../towns { Town }
import ../viewer {
  choose_town, drag, open_on_phone, open_paused, open_week, remove_ramp, saved_city, skip_to_result,
  tannery,
}

with test_tabs

fn middle_of(tab: BrowserTab, target: Str) -> (F64, F64) {
  box = tab.bounding_box(target)
  (box.x + box.width / 2.0, box.y + box.height / 2.0)
}

// Clicks or taps a point of the window, where something of `within` has to be.
fn press_at(tab: BrowserTab, at: (F64, F64), within: Str = css("main"), by_touch: Bool = false) {
  box = tab.bounding_box(within)
  if by_touch {
    tab.finger_down(within, at.0 - box.x, at.1 - box.y)
    tab.finger_up()
  } else {
    tab.point_at(within, at.0 - box.x, at.1 - box.y)
    tab.pointer_down()
    tab.pointer_up()
  }
}

fn is_untouched(tab: BrowserTab) -> Bool {
  saved_city(tab) == Town.ringtown.plan() and tab.is_disabled("Undo")
}

test "a rush that's double-clicked with the Ramp tool in hand ends as its row says" {
  set_time_limit(4m)
  tab = open_paused(50)
  tab.click("Ramp")
  open_week(tab)
  tab.double_click("Day 2 morning")
  wait(200ms)
  skip_to_result(tab)
  expect tab.texts(css(".average")) == ["37.1", "10.9"] and is_untouched(tab)
}

test "a double click in the study paints nothing, and a click a second later does" {
  set_time_limit(4m)
  tab = open_paused(50)
  tab.click("Park")
  tab.click("When do meters help?")
  wait(1s)
  tab.double_click(css(".setting", text: "100%"))
  wait(1s)
  expect tab.count(css("dialog")) == 0 and is_untouched(tab)
  drag(tab, :metered, point(0.66, 71.5), point(0.66, 71.5))
  expect saved_city(tab).uses != Town.ringtown.plan().uses
}

test "on a phone, a double tap in the week paints nothing, and a tap a second later does" {
  set_time_limit(4m)
  tab = open_on_phone(390, 750)
  tab.click("Park")
  open_week(tab)
  at = middle_of(tab, "Day 3 morning")
  tab.tap("Day 3 morning")
  press_at(tab, at, by_touch: true)
  wait(1s)
  expect tab.is_visible("Day 3, morning") and is_untouched(tab)
  press_at(tab, at, by_touch: true)
  expect saved_city(tab).uses != Town.ringtown.plan().uses
}

test "a double click under Cities costs no drawing" {
  set_time_limit(4m)
  tab = open_paused(50)
  remove_ramp(tab, tannery)
  tab.click("Ramp")
  tab.click("Cities")
  tab.double_click("Ringtown")
  wait(1s)
  expect saved_city(tab) == Town.ringtown.plan()

  choose_town(tab, "A quiet Sunday")
  tab.reload()
  choose_town(tab, "My city")
  skip_to_result(tab)
  expect saved_city(tab).ramps.size == 9 and tab.texts(css(".average")) == ["18.3", "9.3"]
}
