import test_tabs { BrowserTab, css, wait }
import ../towns { Town }
import ../viewer/readings { slider_readings, week_totals }
import ../viewer/ringtown { ringtown_totals }
import ../viewer/saves { saved_city, store }
import ../viewer/steps {
  choose_town, close_week, open_on_phone, open_paused, open_week, set_slider,
}

with test_tabs

// Puts a finger on one part of a slider's track, and slides it to another without lifting it.
fn slide(tab: BrowserTab, label: Str, from: F64, to: F64) {
  track = tab.bounding_box(label)
  tab.finger_down(label, track.width * from, track.height / 2.0)
  tab.finger_move(label, track.width * to, track.height / 2.0)
}

test "a touch that's canceled leaves a slider at the city's setting, and the next one works" {
  set_time_limit(6m)
  tab = open_on_phone(390, 750)
  slide(tab, "Wait limit", 0.04, 0.59)
  expect slider_readings(tab)[2] == "9 min"
  tab.cancel_touch()
  expect slider_readings(tab)[2] == "Off" and tab.is_disabled("Undo")
  open_week(tab)
  expect week_totals(tab) == ringtown_totals
  close_week(tab)

  slide(tab, "Wait limit", 0.04, 0.59)
  tab.finger_up()
  open_week(tab)
  expect slider_readings(tab)[2] == "9 min" and week_totals(tab)[..2] == ["25.0 min", "10.8 min"]
  close_week(tab)

  slide(tab, "Traffic", 0.55, 0.99)
  expect slider_readings(tab)[0] == "140% of usual"
  tab.cancel_touch()
  expect slider_readings(tab)[0] == "100% of usual"
  choose_town(tab, "A quiet Sunday")
  expect slider_readings(tab)[0] == "65% of usual"
}

// Each slider, and how far along its track Ringtown's setting is.
table Setting | label: Str     | start: F64 {
  traffic     | "Traffic"      | 0.55
  target      | "Meter target" | 0.3
  limit       | "Wait limit"   | 0.04
}

// Both the words and the thumbs.
fn expect_sliders_to_match_city(tab: BrowserTab) {
  city = saved_city(tab)
  limit = city.wait_limit.map(minutes => "{minutes} min") else "Off"
  expect slider_readings(tab) == ["{city.demand}% of usual", "{city.target} cars ahead", limit]
  expect Setting.all.map(setting => tab.value(setting.label))
    == ["{city.demand}", "{city.target}", "{city.wait_limit else 0}"]
}

type Ending = lifted | lifted_at_start | canceled | scrolled_away

test "however a touch ends, and whatever happened under it, the sliders show the city's settings" {
  set_time_limit(8m)
  setting = each(Setting.all)
  tab = open_on_phone(390, 750)
  track = tab.bounding_box(setting.label)
  var other = Town.sunday.plan()
  (other.target, other.wait_limit) = (15, 5)
  for ending in Ending.all {
    for is_replaced in [false, true] {
      store(tab, :city, Town.ringtown.plan())
      tab.focus(setting.label)
      slide(
        tab,
        setting.label,
        setting.start,
        if ending == :scrolled_away { setting.start } else { 0.8 },
      )
      if is_replaced { store(tab, :city, other) }
      city = saved_city(tab)
      match ending {
        :lifted_at_start =>
          tab.finger_move(setting.label, track.width * setting.start, track.height / 2.0)
        :scrolled_away => tab.finger_move(setting.label, track.width * setting.start, -80.0)
        else => {}
      }

      if ending == :canceled { tab.cancel_touch() } else { tab.finger_up() }
      expect_sliders_to_match_city(tab)

      // A browser may keep a change back until the focus leaves.
      tab.focus("Look")
      if ending == :lifted {
        expect saved_city(tab) != city
        tab.press("control+z")
      }

      if ending is :lifted | :canceled {
        expect saved_city(tab) == city and tab.is_disabled("Undo")
      }

      store(tab, :city, Town.getaway.plan())
      expect_sliders_to_match_city(tab)
    }
  }
}

test "a mouse that comes back to where it began, after an undo, doesn't leave the slider behind" {
  set_time_limit(4m)
  tab = open_paused(0)
  set_slider(tab, "Meter target", 20)
  track = tab.bounding_box("Meter target")
  tab.point_at("Meter target", track.width * 0.63, track.height / 2.0)
  tab.pointer_down()
  tab.point_at("Meter target", track.width, track.height / 2.0)
  tab.press("control+z")
  tab.point_at("Meter target", track.width * 0.63, each(track.height / 2.0, -100.0))
  expect slider_readings(tab)[1] == "20 cars ahead" and saved_city(tab).target == 10
  tab.pointer_up()
  expect_sliders_to_match_city(tab)
}

test "a pen or a mouse that's canceled changes nothing either" {
  set_time_limit(4m)
  tab = open_paused(0)
  track = tab.bounding_box("Traffic")
  tab.point_at("Traffic", track.width - 2.0, track.height / 2.0)
  tab.pointer_down()
  expect slider_readings(tab)[0] == "140% of usual"
  tab.fire_event("Traffic", "pointercancel")
  tab.press("tab")
  expect_sliders_to_match_city(tab)
  expect tab.is_disabled("Undo")
}

test "a swipe that scrolls the page from a slider's track still sets it" {
  set_time_limit(4m)
  tab = open_on_phone(390, 750)
  track = tab.bounding_box("Traffic")
  tab.finger_down("Traffic", track.width * 0.86, track.height / 2.0)
  tab.finger_move("Traffic", track.width * 0.86, -200.0)
  tab.finger_up()
  expect tab.bounding_box(css("main")).y < 0.0
  expect slider_readings(tab)[0] == "130% of usual" and saved_city(tab).demand == 130
}

test "after a canceled touch, the timeline's line still follows the clock" {
  set_time_limit(4m)
  tab = open_on_phone(390, 750)
  slide(tab, "Time", 0.33, 0.1)
  tab.cancel_touch()
  tab.press("s")
  wait(5s)
  expect tab.is_visible("6:36 pm") and tab.value("Time") == "126"
}
