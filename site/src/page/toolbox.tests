import test_tabs { BrowserTab, css, wait }
import ../towns { Town }
import ../viewer {
  choose_town, close_week, open_on_phone, open_week, ringtown_totals, saved_city, week_totals,
}

with test_tabs

fn readings(tab: BrowserTab) -> List<Text> { tab.texts(css("output")) }

// Puts a finger on one part of a slider's track, and slides it to another without lifting it.
fn slide(tab: BrowserTab, label: Str, from: F64, to: F64) {
  track = tab.bounding_box(label)
  tab.finger_down(label, track.width * from, track.height / 2.0)
  tab.finger_move(label, track.width * to, track.height / 2.0)
}

test "a touch that's canceled leaves a slider at the city's setting, and the next one works" {
  set_time_limit(6m)
  tab = open_on_phone(390, 750)
  slide(tab, "Wait limit", 0.04, 0.59)
  expect readings(tab)[2] == "9 min"
  tab.cancel_touch()
  expect readings(tab)[2] == "Off" and tab.is_disabled("Undo")
  open_week(tab)
  expect week_totals(tab) == ringtown_totals
  close_week(tab)

  slide(tab, "Wait limit", 0.04, 0.59)
  tab.finger_up()
  open_week(tab)
  expect readings(tab)[2] == "9 min" and week_totals(tab)[..2] == ["25.0 min", "10.8 min"]
  close_week(tab)

  slide(tab, "Traffic", 0.55, 0.99)
  expect readings(tab)[0] == "140% of usual"
  tab.cancel_touch()
  expect readings(tab)[0] == "100% of usual"
  choose_town(tab, "A quiet Sunday")
  expect readings(tab)[0] == "65% of usual"
}
