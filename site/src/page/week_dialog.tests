import test_tabs { BrowserTab, css, wait }
import ../samples { village }
import ../towns { Town }
import ../viewer/readings { averages, clock_on, shows, week_row, week_totals }
import ../viewer/ringtown { ringtown_totals }
import ../viewer/saves { saved_city, store }
import ../viewer/steps {
  choose_town, close_week, follow_a_driver, go_to_next_rush, open_city, open_paused, open_week,
  set_slider, skip_to_result, tab_to,
}

with test_tabs

fn status(tab: BrowserTab) -> Text { tab.texts(css(".week header p")).join("") }

fn neighborhood(tab: BrowserTab, k: Size) -> Text {
  tab.texts(css(".neighborhoods li > :is(span, b)"))[k * 2..][..2].join(" ")
}

fn line(tab: BrowserTab, part: Str) -> Text { tab.texts(css(".{part} p")).join("") }

fn people(tab: BrowserTab) -> List<Text> { tab.texts(css(".people li")) }

fn rushes_colored(tab: BrowserTab, tone: Str) -> List<Text> {
  tab.texts(css(".rushes tr:has(.{tone}) .row-link"))
}

test "Ringtown's week has each rush and the totals, and leaves the page as it was" {
  set_time_limit(4m)
  tab = open_paused(60)
  follow_a_driver(tab)
  page = tab.screen()
  open_week(tab)
  expect week_row(tab, 0) == ["Day 1 evening", "22.7", "10.2", "saves 12.5 min"]
  expect week_row(tab, 1)[..3] == ["Day 2 morning", "37.1", "10.9"]
  expect week_row(tab, 9)[..3] == ["Day 6 morning", "24.6", "12.7"]
  expect week_totals(tab) == ringtown_totals
  expect status(tab) == "Meters save time in 10 of 10 rushes."
  expect neighborhood(tab, 1) == "Larkfield saves 16.3 min"
  expect neighborhood(tab, 4) == "Tannery saves 12.8 min"
  expect line(tab, "longest-wait") == "24.7 min, at the Kingsmead ramp on Day 6 morning."
  expect line(tab, "followed")
    == "Ada, of Kingsmead, spends 221.1 min without meters and 89.2 min with."

  close_week(tab)
  expect tab.screen() == page and clock_on(tab) == "5:30 pm, Day 1, evening"
  expect tab.texts(css(".closeup h3")) == ["Ada, of Kingsmead"] and tab.is_disabled("Undo")
}

test "whoever loses most can be followed, and stays followed in a rush that's picked" {
  set_time_limit(4m)
  tab = open_paused(0)
  open_week(tab)
  expect people(tab) == ["1,814 save time", "0 come out even", "1 loses time"]
  expect line(tab, "people").starts_with("Femi, of Tannery, loses most: 2.1 min, with ")
  tab.click("Follow Femi")
  wait(200ms)
  expect tab.count(css(".week")) == 0 and tab.texts(css(".closeup h3")) == ["Femi, of Tannery"]
  expect clock_on(tab) == "4:30 pm, Day 1, evening" and tab.is_visible("Play")

  open_week(tab)
  tab.click("Day 2 morning")
  wait(200ms)
  expect clock_on(tab) == "6:30 am, Day 2, morning"
  expect tab.texts(css(".fact"))
    == ["No meters: Leaves at 7:18 am", "With meters: Leaves at 7:18 am"]
  skip_to_result(tab)
  expect tab.texts(css(".fact"))
    == ["No meters: At work in 3.0 min", "With meters: At work in 15.0 min"]
  expect averages(tab) == ["37.1", "10.9"]

  open_week(tab)
  expect week_totals(tab) == ringtown_totals
  close_week(tab)
  tab.click("Next rush")
  wait(500ms)
  expect tab.is_visible("Day 2, evening")
}

test "meters can win most rushes and still lose the week" {
  set_time_limit(4m)
  tab = open_paused(0)
  choose_town(tab, "One office park")
  open_week(tab)
  expect week_totals(tab)[..3] == ["40.1 min", "40.8 min", "loses 0.7 min"]
  expect status(tab) == "Meters save time in 6 of 10 rushes."
  expect neighborhood(tab, 3) == "Eastwick saves 4.6 min"
  expect neighborhood(tab, 11) == "Juniper loses 4.8 min"
  expect tab.texts(css(".neighborhoods .gained span")).has("Eastwick")
  expect tab.texts(css(".neighborhoods .lost span")).has("Juniper")
  expect people(tab) == ["874 save time", "0 come out even", "1,253 lose time"]
  expect line(tab, "people").starts_with("Femi, of Kingsmead, loses most: 145.4 min, with ")
  expect line(tab, "longest-wait") == "110.0 min, at the Eastwick ramp on Day 1 evening."

  close_week(tab)
  choose_town(tab, "A quiet Sunday")
  open_week(tab)
  expect people(tab) == ["565 save time", "18 come out even", "590 lose time"]
}

test "a rush that reads as no change is still counted and colored as a win or a loss" {
  set_time_limit(4m)
  tab = open_paused(0)
  choose_town(tab, "A quiet Sunday")
  open_week(tab)
  expect week_totals(tab)[..3] == ["4.6 min", "4.6 min", "no change"]
  expect status(tab) == "Meters save time in 5 of 10 rushes."

  rows = List.filled_by(10, round => week_row(tab, round))
  expect rows.filter(row => row[3] == "no change").map(row => row[0])
    == ["Day 2 evening", "Day 4 evening", "Day 6 morning"]
  (wins, losses) = (rushes_colored(tab, "gained"), rushes_colored(tab, "lost"))
  expect wins.has("Day 2 evening") and wins.has("Day 6 morning") and losses.has("Day 4 evening")
}

test "the week uses the wait limit, and so does a rush that's picked from it" {
  set_time_limit(6m)
  tab = open_paused(0)
  choose_town(tab, "One office park")
  open_week(tab)
  expect week_row(tab, 6)[..3] == ["Day 4 evening", "43.5", "43.5"]
  close_week(tab)

  set_slider(tab, "Wait limit", 4)
  open_week(tab)
  expect week_row(tab, 6)[..3] == ["Day 4 evening", "43.5", "43.3"]
  tab.click("Day 4 evening")
  wait(200ms)
  skip_to_result(tab)
  expect averages(tab) == ["43.5", "43.3"]
  expect tab.has_text(css(".verdict"), "the average driver waited 38.0 min on a ramp")
}

test "a wait limit can lengthen the longest wait" {
  set_time_limit(6m)
  (minutes, longest) = each((0, "46.0 min"), (5, "52.3 min"))
  tab = open_paused(0)
  choose_town(tab, "Getaway Friday")
  set_slider(tab, "Wait limit", minutes)
  open_week(tab)
  expect tab.texts(css(".longest-wait b")) == [longest]
}

test "the week says why the driver who's followed has no trips" {
  set_time_limit(4m)
  tab = open_paused(60)
  follow_a_driver(tab)

  // With one ramp, everyone lives and works by it.
  var one_ramp = Town.ringtown.plan()
  for ramp in Town.ringtown.plan().ramps[1..] { one_ramp.remove_ramp(ramp.cell) }
  (plan, reason) = each(
    (village(1, demand: 50), "They aren't driving in this city."),
    (one_ramp, "They live and work by the same ramp, so they don't take the freeway."),
  )
  store(tab, :city, plan)
  open_week(tab)
  expect line(tab, "followed") == "Ada, of Kingsmead, has no trips. {reason}"
}

test "with no meter on, nobody is named, and a neighborhood with no drivers has no figure" {
  set_time_limit(4m)
  var plan = village(1)
  for ramp in Town.ringtown.plan().ramps { plan.switch_meter(ramp.cell, false) }
  tab = open_city(plan)
  open_week(tab)
  expect line(tab, "people") == "Nobody loses time." and tab.count(css(".people button")) == 0
  expect Set.of(tab.texts(css(".neighborhoods b"))) == Set.of([Text("no change"), "no trips"])
  expect line(tab, "followed") == "Follow a driver, and their week shows here."
}

test "rows come in one by one, and the totals only with the last" {
  set_time_limit(4m)
  tab = open_city(village(1))
  tab.click("The whole week")
  var counts = Set<Int>()
  for _ in 0..100 {
    rows = tab.count(css(".rushes .row-link"))
    counts.add(rows)
    expect week_totals(tab).is_empty() == (rows < 10)
    expect (status(tab) == "Running the week…") == (rows < 10)
    wait(5ms)
  }

  expect counts.size == 11
}

test "a week that's closed partway, or opened in a later rush, comes out the same" {
  set_time_limit(4m)
  (tab, other) = (open_city(village(1)), open_city(village(1)))
  open_week(other)
  tab.click("The whole week")
  wait(70ms)
  expect 0 < tab.count(css(".rushes .row-link")) < 10
  tab.press("escape")
  go_to_next_rush(tab)
  open_week(tab)
  expect tab.texts(css(".week td, .week dd")) == other.texts(css(".week td, .week dd"))
  expect week_totals(tab).size == 4
}

test "a rush that's picked plays from its start, ends as its row says, and leads to the next" {
  set_time_limit(4m)
  (round, start, next) = each(
    (0, "4:30 pm, Day 1, evening", "Day 2, morning"),
    (9, "6:30 am, Day 6, morning", "Day 6, evening"),
  )
  tab = open_city(village(1), minute: 40)
  open_week(tab)
  figures = week_row(tab, round)
  tab.click(figures[0])
  wait(200ms)
  expect tab.count(css(".week")) == 0 and clock_on(tab) == start and tab.is_visible("Pause")
  skip_to_result(tab)
  expect averages(tab) == figures[1..3]
  tab.click("Next rush")
  wait(500ms)
  expect tab.is_visible(next) and saved_city(tab) == village(1)
}

test "the week starts again if another tab changes the city, and no key gets past it" {
  set_time_limit(4m)
  (tab, other) = (open_city(village(1), minute: 30), open_paused(0))
  open_week(tab)
  tab.focus("Day 6 morning")
  other.click("Cities")
  other.click("Ringtown")
  wait(5ms)
  expect week_totals(tab).is_empty() and status(tab) == "Running the week…"
  for key in ["s", "p", "f"] { tab.press(key) }
  wait(5s)
  expect week_totals(tab) == ringtown_totals
  close_week(tab)
  expect shows(tab, Town.ringtown.plan(), 30) and tab.count(css(".closeup")) == 0
}

test "if nobody takes the freeway, the week says so at once, and has no figures" {
  tab = open_paused(0)
  choose_town(tab, "Empty meadow")
  tab.click("The whole week")
  for _ in 0..2 {
    expect status(tab) == "Nobody takes the freeway." and tab.count(css(".week td, .week dd")) == 0
    wait(2s)
  }
}

fn press_by_keys(tab: BrowserTab, target: Str) {
  tab_to(tab, target)
  tab.press("enter")
  wait(2s)
}

test "the keyboard works all of the week, and no shortcut changes the city or the moment" {
  set_time_limit(4m)
  tab = open_city(village(1), minute: 30)
  set_slider(tab, "Meter target", 3)
  city = saved_city(tab)
  for control in ["The whole week", "Keep as before", "Go back to before", "Forget"] {
    press_by_keys(tab, control)
    for key in ["control+z", "s", "p"] { tab.press(key) }
  }

  press_by_keys(tab, "Done")
  expect saved_city(tab) == city and shows(tab, city, 30) and tab.is_focused("The whole week")
  for control in ["The whole week", "Day 3 evening"] { press_by_keys(tab, control) }
  expect clock_on(tab).ends_with("Day 3, evening")
}

test "the week fits a phone, and the way out is in sight however far it's scrolled" {
  set_time_limit(6m)
  tab = open_paused(0)
  tab.resize(each(390, 360), 844)
  choose_town(tab, "Getaway Friday")
  open_week(tab)
  tab.click("Keep as before")
  expect not tab.overflows_horizontally(css(".week")) and tab.bounding_box(css(".totals")).y < 0.0
  dialog = tab.bounding_box(css(".week"))
  for box in tab.bounding_boxes(css(".week :is(td, dd, li, button)")) {
    expect dialog.x <= box.x and box.x + box.width <= dialog.x + dialog.width
  }

  expect 0.0 < tab.bounding_box("Done").y < 50.0
}
