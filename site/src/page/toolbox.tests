// The three sliders. The tools are tested in hand.tests, and Undo and Redo in editor.tests.
import test_tabs { BrowserTab, css, open_blank_tab, wait }
import ../plan { Plan }
import ../towns { Town }
import ../viewer/readings { shows, slider_readings, week_totals }
import ../viewer/ringtown { ringtown_totals }
import ../viewer/saves { saved_city, store }
import ../viewer/steps {
  choose_town, close_week, open_on_phone, open_paused, open_week, set_slider, slide,
}

with test_tabs

test "each slider replays the same moment with its new setting, and can be undone" {
  tab = open_paused(55)
  var plan = Town.ringtown.plan()
  tab.type("Traffic", "120")
  tab.type("Meter target", "6")
  tab.press("tab")
  wait(2s)
  (plan.demand, plan.target) = (120, 6)
  expect slider_readings(tab) == ["120% of usual", "6 cars ahead", "Off"]
  expect shows(tab, plan, 55)

  tab.click("Undo")
  tab.click("Undo")
  wait(2s)
  expect shows(tab, Town.ringtown.plan(), 55) and tab.is_disabled("Undo")
  tab.click("Redo")
  expect slider_readings(tab) == ["120% of usual", "10 cars ahead", "Off"]
}

fn ringtown_with(minutes: Int) -> Plan {
  var plan = Town.ringtown.plan()
  plan.wait_limit = minutes
  plan
}

test "a new wait limit replays the same moment, in every tab, and can be undone and redone" {
  set_time_limit(2m)
  (tab, other) = (open_paused(55), open_paused(55))
  set_slider(tab, "Wait limit", 2)
  for each_tab in [tab, other] {
    expect slider_readings(each_tab)[2] == "2 min" and shows(each_tab, ringtown_with(2), 55)
    expect not shows(each_tab, Town.ringtown.plan(), 55)
  }

  tab.click("Undo")
  wait(2s)
  expect slider_readings(tab)[2] == "Off" and shows(tab, Town.ringtown.plan(), 55)
  tab.click("Redo")
  expect slider_readings(tab)[2] == "2 min"
}

test "the keyboard takes the wait limit from Off to 15 whole minutes, and back" {
  set_time_limit(2m)
  tab = open_paused(0)
  tab.focus("Meter target")
  tab.press("tab")
  expect tab.is_focused("Wait limit")
  for minutes in 1..=16 {
    tab.press("right")
    expect slider_readings(tab)[2] == "{min(minutes, 15)} min"
      and saved_city(tab) == ringtown_with(min(minutes, 15))
  }

  tab.press("home")
  expect slider_readings(tab)[2] == "Off" and tab.attribute("Wait limit", "aria-valuetext") == "Off"
  expect saved_city(tab) == Town.ringtown.plan()
}

test "on a phone, the wait limit is on the first screen, and a finger sets it" {
  set_time_limit(4m)
  tab = open_blank_tab()
  tab.add_touch_screen()
  tab.resize(390, 700)
  tab.visit("/")
  track = tab.bounding_box("Wait limit")
  expect track.width > 150.0 and track.y + track.height <= 700.0
  tab.finger_down("Wait limit", 8.0, track.height / 2.0)
  for part in [0.3, 0.6, 0.99] {
    tab.finger_move("Wait limit", track.width * part, track.height / 2.0)
  }

  tab.finger_up()
  expect slider_readings(tab)[2] == "15 min" and saved_city(tab) == ringtown_with(15)
  expect not tab.overflows_horizontally(css("html"))
}

// Drags a slider's thumb from one part of its track, out to its far end, and lets go at another.
fn drag_thumb(tab: BrowserTab, label: Str, from: F64, to: F64) {
  box = tab.bounding_box(label)
  tab.point_at(label, box.width * from, box.height / 2.0)
  tab.pointer_down()
  for part in [0.95, to] { tab.point_at(label, box.width * part, box.height / 2.0) }
  tab.pointer_up()
}

test "wherever a slider's thumb is let go, it still follows the city" {
  set_time_limit(4m)
  tab = open_paused(0)
  (label, start) = each(("Traffic", 0.55), ("Meter target", 0.3), ("Wait limit", 0.02))
  drag_thumb(tab, label, start, each(start, 0.1))
  choose_town(tab, "A quiet Sunday")
  expect slider_readings(tab) == ["65% of usual", "10 cars ahead", "Off"]
}

test "a touch that's canceled leaves a slider at the city's setting, and the next one works" {
  set_time_limit(6m)
  tab = open_on_phone(390, 750)
  slide(tab, "Wait limit", 0.04, 0.59)
  expect slider_readings(tab)[2] == "9 min"
  tab.cancel_touch()
  expect slider_readings(tab)[2] == "Off" and tab.is_disabled("Undo")
  open_week(tab)
  expect week_totals(tab) == ringtown_totals
  close_week(tab)

  slide(tab, "Wait limit", 0.04, 0.59)
  tab.finger_up()
  open_week(tab)
  expect slider_readings(tab)[2] == "9 min" and week_totals(tab)[..2] == ["25.0 min", "10.8 min"]
  close_week(tab)

  slide(tab, "Traffic", 0.55, 0.99)
  expect slider_readings(tab)[0] == "140% of usual"
  tab.cancel_touch()
  expect slider_readings(tab)[0] == "100% of usual"
  choose_town(tab, "A quiet Sunday")
  expect slider_readings(tab)[0] == "65% of usual"
}

// Each slider, and how far along its track Ringtown's setting is.
table Setting | label: Str     | start: F64 {
  traffic     | "Traffic"      | 0.55
  target      | "Meter target" | 0.3
  limit       | "Wait limit"   | 0.04
}

// Both the words and the thumbs.
fn expect_sliders_to_match_city(tab: BrowserTab) {
  city = saved_city(tab)
  limit = city.wait_limit.map(minutes => "{minutes} min") else "Off"
  expect slider_readings(tab) == ["{city.demand}% of usual", "{city.target} cars ahead", limit]
  expect Setting.all.map(setting => tab.value(setting.label))
    == ["{city.demand}", "{city.target}", "{city.wait_limit else 0}"]
}

type Ending = lifted | lifted_at_start | canceled | scrolled_away

test "however a touch ends, and whatever happened under it, the sliders show the city's settings" {
  set_time_limit(8m)
  setting = each(Setting.all)
  tab = open_on_phone(390, 750)
  track = tab.bounding_box(setting.label)
  var other = Town.sunday.plan()
  (other.target, other.wait_limit) = (15, 5)
  for ending in Ending.all {
    for is_replaced in [false, true] {
      store(tab, :city, Town.ringtown.plan())
      tab.focus(setting.label)
      slide(
        tab,
        setting.label,
        setting.start,
        if ending == :scrolled_away { setting.start } else { 0.8 },
      )
      if is_replaced { store(tab, :city, other) }
      city = saved_city(tab)
      match ending {
        :lifted_at_start =>
          tab.finger_move(setting.label, track.width * setting.start, track.height / 2.0)
        :scrolled_away => tab.finger_move(setting.label, track.width * setting.start, -80.0)
        else => {}
      }

      if ending == :canceled { tab.cancel_touch() } else { tab.finger_up() }
      expect_sliders_to_match_city(tab)

      // A browser may keep a change back until the focus leaves.
      tab.focus("Look")
      if ending == :lifted {
        expect saved_city(tab) != city
        tab.press("control+z")
      }

      if ending is :lifted | :canceled {
        expect saved_city(tab) == city and tab.is_disabled("Undo")
      }

      store(tab, :city, Town.getaway.plan())
      expect_sliders_to_match_city(tab)
    }
  }
}

test "a mouse that comes back to where it began, after an undo, doesn't leave the slider behind" {
  set_time_limit(4m)
  tab = open_paused(0)
  set_slider(tab, "Meter target", 20)
  track = tab.bounding_box("Meter target")
  tab.point_at("Meter target", track.width * 0.63, track.height / 2.0)
  tab.pointer_down()
  tab.point_at("Meter target", track.width, track.height / 2.0)
  tab.press("control+z")
  tab.point_at("Meter target", track.width * 0.63, each(track.height / 2.0, -100.0))
  expect slider_readings(tab)[1] == "20 cars ahead" and saved_city(tab).target == 10
  tab.pointer_up()
  expect_sliders_to_match_city(tab)
}

test "a pen or a mouse that's canceled changes nothing" {
  set_time_limit(4m)
  tab = open_paused(0)
  track = tab.bounding_box("Traffic")
  tab.point_at("Traffic", track.width - 2.0, track.height / 2.0)
  tab.pointer_down()
  expect slider_readings(tab)[0] == "140% of usual"
  tab.fire_event("Traffic", "pointercancel")
  tab.press("tab")
  expect_sliders_to_match_city(tab)
  expect tab.is_disabled("Undo")
}

test "a swipe that scrolls the page from a slider's track sets that slider" {
  set_time_limit(4m)
  tab = open_on_phone(390, 750)
  track = tab.bounding_box("Traffic")
  tab.finger_down("Traffic", track.width * 0.86, track.height / 2.0)
  tab.finger_move("Traffic", track.width * 0.86, -200.0)
  tab.finger_up()
  expect tab.bounding_box(css("main")).y < 0.0
  expect slider_readings(tab)[0] == "130% of usual" and saved_city(tab).demand == 130
}
