// These use no pointer, except where they say so.
import shading { Vec2, vec2 }
import test_tabs { BrowserTab, css, open_tab, wait }
import ../layout { point }
import ../towns { Town }
import ../viewer { canvas, northgate, saved_city }

with test_tabs

fn open_by_keys() -> BrowserTab {
  tab = open_tab("/")
  tab.set_frame_rate(10)
  tab.press("p")
  tab
}

fn tab_to(tab: BrowserTab, target: Str) {
  for _ in 0..40 {
    if tab.is_focused(target) { return }
    tab.press("tab")
  }

  expect tab.is_focused(target)
}

fn numbers_in(text: Text?) -> List<F32> {
  words = (text else "").replace("(", " ").replace(")", " ")
  words.words().filter_map(word => word.to_float()).map(number => F32(number))
}

fn cursor_of(tab: BrowserTab) -> Vec2 {
  numbers = numbers_in(tab.attribute(css(".metered .cursor"), "transform"))
  vec2(numbers[0], numbers[1])
}

// Brings the cursor as near to a point as it will go, while the whole city is in view.
fn steer(tab: BrowserTab, to: Vec2) {
  way = to - cursor_of(tab)
  for (distance, forward, back) in [(way.x, "right", "left"), (way.y, "down", "up")] {
    for _ in 0..(distance.abs() / 4).round().to_int_clamped(0, 100) {
      tab.press(if distance > 0 { forward } else { back })
    }
  }
}

fn enter_at(tab: BrowserTab, at: Vec2) {
  steer(tab, at)
  tab.press("enter")
}

fn line_of(tab: BrowserTab) -> Text { tab.texts(css(".under-cursor[role=status]")).join("") }

test "the keyboard picks a ramp, switches its meter off and removes it" {
  set_time_limit(4m)
  tab = open_by_keys()
  tab_to(tab, "Time")
  for _ in 0..10 {
    tab.press("right")
    wait(200ms)
  }

  expect tab.is_visible("5:30 pm")
  tab_to(tab, canvas(:unmetered))
  var plan = Town.ringtown.plan()
  steer(tab, plan.ramps[0].route().point_at(20))
  expect line_of(tab).starts_with("Northgate ramp")
  tab.press("enter")
  wait(200ms)
  expect tab.is_visible("17 cars just ahead, for a target of 10")

  tab_to(tab, "Meter")
  tab.press("space")
  wait(2s)
  plan.switch_meter(northgate, false)
  expect tab.is_visible("Letting everyone on") and saved_city(tab) == plan

  tab_to(tab, "Remove ramp")
  tab.press("enter")
  plan.remove_ramp(northgate)
  expect saved_city(tab) == plan
}

test "the keyboard builds a city in the meadow, and Escape drops a ramp that's begun" {
  set_time_limit(4m)
  tab = open_by_keys()
  tab_to(tab, "Cities")
  for key in ["enter", "end", "enter"] { tab.press(key) }
  tab_to(tab, canvas(:metered))
  tab.press("3")
  enter_at(tab, point(0.75, 130))
  tab.press("2")
  for at in [point(0.73, 140), point(0.77, 100)] { enter_at(tab, at) }
  tab.press("4")
  enter_at(tab, point(0.25, 60))
  wait(2s)
  one_ramp = saved_city(tab)
  expect one_ramp.ramps.size == 1 and tab.has_text(css(".verdict"), "Nobody takes the freeway yet")

  tab.press("2")
  for at in [point(0.23, 50), point(0.27, 100)] { enter_at(tab, at) }
  wait(2s)
  two_ramps = saved_city(tab)
  expect two_ramps.ramps.size == 2 and tab.has_text(css(".verdict"), "So far")

  enter_at(tab, point(0.4, 70))
  steer(tab, point(0.42, 100))
  tab.press("escape")
  expect saved_city(tab) == two_ramps

  // This would end the stroke if it were still there.
  tab.press("enter")
  tab_to(tab, "Undo")
  tab.press("enter")
  expect saved_city(tab) == one_ramp
}
