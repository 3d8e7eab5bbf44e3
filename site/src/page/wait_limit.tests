// The wait limit, as someone at the page meets it.
import test_tabs { css }
import ../viewer { close_week, northgate, open_paused, open_week, tap_ramp, week_totals }

with test_tabs

test "with the limit Off, the week and the verdict on an edit are what they were" {
  set_time_limit(6m)
  tab = open_paused(0)
  open_week(tab)
  expect week_totals(tab)[..2] == ["25.0 min", "10.5 min"]
  tab.click("Keep as before")
  close_week(tab)

  tap_ramp(tab, northgate)
  tab.click("Meter")
  open_week(tab)
  expect week_totals(tab)[..2] == ["25.0 min", "10.8 min"]
  expect tab.has_text(css(".judgment"), "With meters, 2 rushes are quicker and 8 slower.")
}
