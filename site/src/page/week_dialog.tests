import json
import test_tabs { BrowserTab, css, wait }
import ../samples { village }
import ../towns { Town }
import ../viewer {
  choose_town, close_week, go_to_next_rush, open_paused, open_week, pause_at, ringtown_totals,
  saved_city, shows, skip_to_result, week_totals,
}

with test_tabs

fn status(tab: BrowserTab) -> Text { tab.texts(css(".week header p")).join("") }

fn row(tab: BrowserTab, round: Size) -> List<Text> {
  tab.texts(css(".rushes tbody td"))[round * 4..][..4]
}

fn clock_on(tab: BrowserTab) -> Text { tab.texts(css(".clock > *")).join(", ") }

fn open_village(minute: Int) -> BrowserTab {
  tab = open_paused(minute)
  tab.store(:local, "city", json.encode(village(1)))
  wait(2s)
  tab
}

test "Ringtown's week has each rush and the totals, and leaves the page as it was" {
  set_time_limit(4m)
  tab = open_paused(60)
  tab.click("Follow a driver")
  wait(200ms)
  page = tab.screen()
  open_week(tab)
  expect row(tab, 0) == ["Day 1 evening", "22.7", "10.2", "saves 12.5 min"]
  expect row(tab, 1)[..3] == ["Day 2 morning", "37.1", "10.9"]
  expect row(tab, 9)[..3] == ["Day 6 morning", "24.6", "12.7"]
  expect week_totals(tab) == ringtown_totals
  expect status(tab) == "Meters save time in 10 of 10 rushes."

  close_week(tab)
  expect tab.screen() == page and clock_on(tab) == "5:30 pm, Day 1, evening"
  expect tab.texts(css(".closeup h3")) == ["Ada, of Kingsmead"] and tab.is_disabled("Undo")
}

test "rows come in one by one, and the totals only with the last" {
  set_time_limit(4m)
  tab = open_village(0)
  tab.click("The whole week")
  var counts = Set<Int>()
  for _ in 0..100 {
    rows = tab.count(css(".rushes .row-link"))
    counts.add(rows)
    expect week_totals(tab).is_empty() == (rows < 10)
    expect (status(tab) == "Running the week…") == (rows < 10)
    wait(5ms)
  }

  expect counts.size == 11
}

test "a week that's closed partway, or opened in a later rush, comes out the same" {
  set_time_limit(4m)
  (tab, other) = (open_village(0), open_village(0))
  open_week(other)
  tab.click("The whole week")
  wait(70ms)
  expect 0 < tab.count(css(".rushes .row-link")) < 10
  tab.press("escape")
  go_to_next_rush(tab)
  open_week(tab)
  expect tab.texts(css(".week td, .week dd")) == other.texts(css(".week td, .week dd"))
  expect week_totals(tab).size == 4
}

test "a rush that's picked plays from its start, ends as its row says, and leads to the next" {
  set_time_limit(4m)
  (round, start, next) = each(
    (0, "4:30 pm, Day 1, evening", "Day 2, morning"),
    (9, "6:30 am, Day 6, morning", "Day 6, evening"),
  )
  tab = open_village(40)
  open_week(tab)
  figures = row(tab, round)
  tab.click(figures[0])
  wait(200ms)
  expect tab.count(css(".week")) == 0 and clock_on(tab) == start and tab.is_visible("Pause")
  skip_to_result(tab)
  expect tab.texts(css(".average")) == figures[1..3]
  tab.click("Next rush")
  wait(500ms)
  expect tab.is_visible(next) and saved_city(tab) == village(1)
}

test "the rush waits while the week is open, even at its result, and then goes on" {
  set_time_limit(4m)
  tab = open_village(each(10, 150))
  tab.click("4×")
  tab.click("The whole week")
  opened_at = clock_on(tab)
  wait(20s)
  expect clock_on(tab) == opened_at
  if each(true, false) { tab.click("Done") } else { tab.press("escape") }
  wait(14s)
  expect clock_on(tab) != opened_at
}

test "the week starts again if another tab changes the city, and no key gets past it" {
  set_time_limit(4m)
  (tab, other) = (open_village(30), open_paused(0))
  open_week(tab)
  tab.focus("Day 6 morning")
  other.click("Cities")
  other.click("Ringtown")
  wait(5ms)
  expect week_totals(tab).is_empty() and status(tab) == "Running the week…"
  for key in ["s", "p", "f"] { tab.press(key) }
  wait(5s)
  expect week_totals(tab) == ringtown_totals
  close_week(tab)
  expect shows(tab, Town.ringtown.plan(), 30) and tab.count(css(".closeup")) == 0
}

test "if nobody takes the freeway, the week says so at once, and has no figures" {
  tab = open_paused(0)
  choose_town(tab, "Empty meadow")
  tab.click("The whole week")
  for _ in 0..2 {
    expect status(tab) == "Nobody takes the freeway." and tab.count(css(".week td, .week dd")) == 0
    wait(2s)
  }
}
