import test_tabs { BrowserTab, css, wait }
import ../samples { village }
import ../towns { Town }
import ../viewer/readings { about_before, slider_readings, week_totals }
import ../viewer/ringtown { northgate, ringtown_totals, tannery }
import ../viewer/saves { saved, saved_city, store }
import ../viewer/steps {
  choose_town, close_week, keep_as_before, open_city, open_paused, open_week, pause_at, remove_ramp,
  set_slider, tap_ramp,
}

with test_tabs

fn judgment(tab: BrowserTab) -> List<Text> { tab.texts(css(".judgment > *")) }

fn counted(tab: BrowserTab) -> Text { tab.texts(css(".counted")).join("") }

fn minutes(tab: BrowserTab) -> Text { tab.texts(css(".before-after td")).join(" ") }

test "removing a ramp is too close to call, and the before outlasts a reload" {
  set_time_limit(6m)
  tab = open_paused(0)
  open_week(tab)
  tab.click("Keep as before")
  expect judgment(tab) == ["No change", "With meters, 0 rushes are quicker and 0 slower."]
  expect counted(tab) == "1,815 people count, which leaves out 0 of before and 0 of now."
  close_week(tab)

  remove_ramp(tab, tannery)
  tab.reload()
  pause_at(tab, 0)
  open_week(tab)
  expect week_totals(tab)[..2] == ["20.3 min", "9.8 min"]
  expect counted(tab) == "1,780 people count, which leaves out 35 of before and 9 of now."
  expect minutes(tab) == "Before 25.0 10.5 Now 20.3 9.8"
  expect judgment(tab) == [
    "Too close to call",
    "With meters, 8 rushes are quicker and 2 slower. It takes 9 to be sure.",
  ]
  expect tab.has_text(css(".week header p"), "Against before: Too close to call.")
}

test "more traffic is slower, and less is quicker, for those who drive in both" {
  set_time_limit(6m)
  tab = open_paused(0)
  keep_as_before(tab)
  set_slider(tab, "Traffic", 105)
  open_week(tab)
  expect counted(tab) == "1,815 people count, which leaves out 0 of before and 84 of now."
  expect minutes(tab) == "Before 25.0 10.5 Now 33.7 12.0"
  expect judgment(tab) == ["Slower", "With meters, 1 rush is quicker and 9 slower."]

  close_week(tab)
  set_slider(tab, "Traffic", 90)
  open_week(tab)
  expect counted(tab) == "1,625 people count, which leaves out 190 of before and 0 of now."
  expect minutes(tab) == "Before 24.9 10.5 Now 12.0 8.0"
  expect judgment(tab) == ["Quicker", "With meters, 10 rushes are quicker and 0 slower."]
}

test "with no wait limit, switching off Northgate's meter makes eight rushes slower" {
  set_time_limit(6m)
  tab = open_paused(0)
  expect slider_readings(tab)[2] == "Off"
  open_week(tab)
  expect week_totals(tab)[..2] == ["25.0 min", "10.5 min"]
  tab.click("Keep as before")
  close_week(tab)

  tap_ramp(tab, northgate)
  tab.click("Meter")
  open_week(tab)
  expect week_totals(tab)[..2] == ["25.0 min", "10.8 min"]
  expect tab.has_text(css(".judgment"), "With meters, 2 rushes are quicker and 8 slower.")
}

test "a wait limit that nobody reaches is no change, and the before keeps it" {
  set_time_limit(6m)
  tab = open_paused(0)
  choose_town(tab, "A quiet Sunday")
  open_week(tab)
  expect tab.texts(css(".longest-wait b")) == ["4.0 min"]
  close_week(tab)

  set_slider(tab, "Wait limit", 5)
  keep_as_before(tab)
  set_slider(tab, "Wait limit", 0)
  if each(false, true) { tab.reload() }
  open_week(tab)
  expect slider_readings(tab)[2] == "Off"
  expect about_before(tab)
    == ["Before has 10 ramps, 65% traffic, a target of 10 and a wait limit of 5 min."]
  expect tab.texts(css(".counted"))[0].starts_with("1,173 people count,")
  expect tab.texts(css(".judgment b")) == ["No change"]

  tab.click("Go back to before")
  close_week(tab)
  expect slider_readings(tab)[2] == "5 min"
}

test "taking Getaway Friday's wait limit off is quicker in every rush" {
  set_time_limit(6m)
  tab = open_paused(0)
  choose_town(tab, "Getaway Friday")
  set_slider(tab, "Wait limit", 3)
  keep_as_before(tab)
  set_slider(tab, "Wait limit", 0)
  open_week(tab)
  expect judgment(tab) == ["Quicker", "With meters, 10 rushes are quicker and 0 slower."]
  expect counted(tab) == "2,271 people count, which leaves out 0 of before and 0 of now."
  expect minutes(tab) == "Before 74.7 28.9 Now 74.7 22.9"
}

test "in another city few people count, and the week's own figures still have everyone" {
  set_time_limit(6m)
  tab = open_paused(0)
  keep_as_before(tab)
  choose_town(tab, "One office park")
  open_week(tab)
  expect counted(tab) == "155 people count, which leaves out 1,660 of before and 1,972 of now."
  expect minutes(tab) == "Before 23.8 9.7 Now 43.9 45.8"
  expect judgment(tab) == ["Slower", "With meters, 0 rushes are quicker and 10 slower."]
  expect week_totals(tab)[..3] == ["40.1 min", "40.8 min", "loses 0.7 min"]
}

test "going back to before is a pick that can be undone, and Forget outlasts a reload" {
  set_time_limit(6m)
  tab = open_paused(0)
  set_slider(tab, "Meter target", 20)
  keep_as_before(tab)
  set_slider(tab, "Meter target", 10)
  remove_ramp(tab, tannery)
  drawing = saved_city(tab)
  open_week(tab)
  tab.click("Go back to before")
  wait(2s)
  expect saved_city(tab).ramps.size == 10 and saved_city(tab).target == 20
  expect saved(tab, :my_city) == drawing
  expect week_totals(tab)[..2] == ["25.0 min", "15.6 min"] and judgment(tab)[0] == "No change"

  close_week(tab)
  tab.click("Cities")
  expect tab.is_visible("My city")
  tab.press("escape")
  tab.click("Undo")
  expect saved_city(tab) == drawing and (drawing.ramps.size, drawing.target) == (9, 10)
  tab.click("The whole week")
  expect about_before(tab) == ["Before has 10 ramps, 100% traffic and a target of 20."]

  tab.click("Forget")
  expect tab.is_focused("Keep as before")
  tab.reload()
  tab.click("The whole week")
  expect about_before(tab).is_empty() and not tab.is_visible("Forget")
}

test "an empty city has no trips in common with any other" {
  set_time_limit(6m)
  tab = open_paused(0)
  choose_town(tab, "Empty meadow")
  keep_as_before(tab)
  choose_town(tab, "Ringtown")
  open_week(tab)
  expect week_totals(tab) == ringtown_totals
  expect tab.texts(css(".judgment")) == ["The cities have no trips in common."]
  expect counted(tab) == "0 people count, which leaves out 0 of before and 1,815 of now."
  expect minutes(tab) == "" and not tab.has_text(css(".week header p"), "Against before")
}

test "the before is the whole city, and two tabs keep, replace and forget the same one" {
  set_time_limit(4m)
  var first = village(1, demand: 120)
  first.switch_meter(tannery, false)
  (tab, other) = (open_city(first), open_city(first))
  for each_tab in [tab, other] { each_tab.click("The whole week") }
  tab.click("Keep as before")
  wait(2s)
  expect saved(tab, :before) == first and judgment(other)[0] == "No change"

  // The second tab goes on comparing while the first edits, undoes and picks.
  close_week(tab)
  set_slider(tab, "Traffic", 60)
  expect not counted(other).contains("out 0 of before") and counted(other).ends_with(" 0 of now.")
  tab.click("Undo")
  choose_town(tab, "Empty meadow")
  expect saved(tab, :before) == first
  expect other.texts(css(".judgment")) == ["The cities have no trips in common."]

  tab.click("The whole week")
  other.click("Keep as before")
  wait(100ms)
  expect about_before(tab) == ["Before has 0 ramps, 100% traffic and a target of 10."]
  tab.click("Forget")
  wait(100ms)
  expect about_before(other).is_empty() and saved_city(tab) == Town.meadow.plan()
}

test "going back to the city that's already on the screen doesn't lose My city" {
  tab = open_city(village(1))
  store(tab, :my_city, village(2))
  tab.click("The whole week")
  tab.click("Keep as before")
  tab.click("Go back to before")
  expect saved(tab, :my_city) == village(2) and saved_city(tab) == village(1)
}

test "a before that can't be read is none, and one that can't be saved lasts until a reload" {
  tab = open_city(village(1))
  tab.store(
    :local,
    "before",
    each("rubbish", `{"uses":["homes"],"ramps":[],"demand":70,"target":10}`),
  )
  tab.reload()
  open_week(tab)
  expect about_before(tab).is_empty()
  tab.set_storage_full(true)
  tab.click("Keep as before")
  expect judgment(tab)[0] == "No change"
}
