import test_tabs { BrowserTab, css, wait }
import ../plan { Plan }
import ../report { Report }
import ../samples { played_to_end, printed_average }
import ../towns { Town }
import ../viewer/readings { shows }
import ../viewer/steps { choose_town, go_to_next_rush, open_paused, pause_at }

with test_tabs

test "the study fills in each setting's result, and picking one plays it" {
  set_time_limit(2m)
  tab = open_paused(30)
  tab.click("When do meters help?")
  expect tab.count(css(".trial .muted", text: "Running…")) > 0
  wait(30s)
  expect tab.count(css(".effect")) == 14

  var plan = Town.ringtown.plan()
  plan.demand = 90
  city = Report.of(played_to_end(plan)).city
  expect tab.texts(css(".effect"))[3] == minutes.effect(city.minutes_saved())
  for twin in Twin.all {
    expect tab.texts(css(".line.{twin.name}"))[3] == printed_average(city, twin)
  }

  tab.click(css(".setting", text: "90%"))
  wait(2s)
  expect tab.count(css(".trial")) == 0 and shows(tab, plan, 30)
}

test "each bar is as long as its trip, with its wait in amber, and a target can be picked too" {
  set_time_limit(12m)
  tab = open_paused(30)
  tab.click("When do meters help?")
  wait(30s)

  // Ringtown's own target is the fourth. The slowest trip of its sweep is 80% wide.
  var plan = Town.ringtown.plan()
  city = Report.of(played_to_end(plan)).city
  longest =
    tab.texts(css(".line")).filter_map(text => text.to_float())[14..].max() else panic("no rows")
  for twin in Twin.all {
    bar = ".sweeps section:last-child .trial:nth-of-type(4) .line.{twin.name} > .bar"
    spent = city.spent(twin)
    expect (width_of(tab, bar) - 8.0 * F64(spent.total) / F64(city.drivers) / longest).abs() < 0.3
    expect width_of(tab, "{bar} > .waiting") == F64(100 * spent.waiting / spent.total)
  }

  tab.click(css(".setting", text: "5 cars"))
  wait(2s)
  plan.target = 5
  expect tab.value("Meter target") == "5" and shows(tab, plan, 30)
}

// An element's width, as a percentage.
fn width_of(tab: BrowserTab, selector: Str) -> F64 {
  style = tab.attribute(css(selector), "style") else panic("it has no style")
  style.replace("width:", "").cut('%').0.trim().to_float() else panic("it has no width")
}

// Whether a row of the study has the figures that playing a whole round of a plan ends with.
fn row_shows(tab: BrowserTab, row: Size, plan: Plan, round: Size) -> Bool {
  city = Report.of(played_to_end(plan, round)).city
  tab.texts(css(".effect"))[row] == minutes.effect(city.minutes_saved())
    and Twin.all.all(
      twin => tab.texts(css(".line.{twin.name}"))[row] == printed_average(city, twin)
    )
}

test "the study is of the rush that's on the screen" {
  set_time_limit(4m)
  round = each(1, 2)
  tab = open_paused(0)
  for _ in 0..round { go_to_next_rush(tab) }
  tab.click("When do meters help?")
  wait(30s)
  expect tab.has_text(css(".study p"), if round == 1 { "whole morning" } else { "whole evening" })

  // These two rows are Ringtown's own traffic and its own target.
  for row in [4, 10] {
    expect row_shows(tab, row, Town.ringtown.plan(), round)
    expect not row_shows(tab, row, Town.ringtown.plan(), 0)
  }
}

test "each row changes its own setting, and keeps the rest of the city and the rush" {
  set_time_limit(4m)
  tab = open_paused(0)
  choose_town(tab, "Getaway Friday")
  go_to_next_rush(tab)
  tab.click("When do meters help?")
  wait(60s)
  for (setting, without, with_meters) in [
    ("100%", "37.1", "10.9"),
    ("110%", "65.5", "13.5"),
    ("7 cars", "86.3", "22.7"),
    ("14 cars", "86.3", "44.8"),
  ] {
    row = tab.texts(css(".setting")).find(setting) else panic("no such row")
    expect tab.texts(css(".line"))[2 * row..][..2] == [without, with_meters]
  }
}

test "the study is of the city that's on the screen, even if someone presses the keys for undo" {
  set_time_limit(4m)
  tab = open_paused(0)
  choose_town(tab, "One office park")
  tab.click("When do meters help?")
  wait(10s)
  tab.press("control+z")
  wait(60s)
  expect row_shows(tab, 4, Town.office_park.plan(), 0)
  expect row_shows(tab, 10, Town.office_park.plan(), 0)
  tab.click("Done")
  pause_at(tab, 30)
  expect shows(tab, Town.office_park.plan(), 30)
}

test "a row that's picked after a long read plays the rush that it measured" {
  set_time_limit(4m)
  tab = open_paused(150)
  tab.click("1×")
  tab.click("When do meters help?")
  wait(60s)
  promised = tab.texts(css(".line.metered"))[3]
  tab.click(css(".setting", text: "90%"))
  wait(5s)
  expect tab.is_visible("Day 1, evening") and tab.texts(css(".metered .average")) == [promised]
}

test "the study starts again if another tab changes the city" {
  set_time_limit(4m)
  (tab, other) = (open_paused(0), open_paused(0))
  tab.click("When do meters help?")
  wait(10s)
  choose_town(other, "One office park")
  wait(30s)
  expect row_shows(tab, 4, Town.office_park.plan(), 0)
}
