// The page as a whole. Each part's tests are beside that part, and viewer/ has their helpers.
import test_tabs { css, open_tab, role, wait }
import ./comparison { Twin }
import ./minutes { effect }
import ./report { Report }
import ./samples { played, printed_average }
import ./towns { Town }

with test_tabs

test "without WebGPU, the page says so" {
  tab = open_tab("/")
  wait(100ms)
  expect tab.texts(role(:alert)) == ["This page needs WebGPU to draw the city."]
  expect tab.texts(css("h2")) == ["No meters", "With meters"]
}

test "the page opens in mid rush, and each city shows its own figures" {
  tab = open_tab("/")
  report = Report.of(played(Town.ringtown.plan(), 500))
  expect tab.texts(css(".verdict")) == [report.verdict()]
  for twin in Twin.all {
    census = report.census(twin)
    expect tab.texts(css(".{twin.name} .census li")) == [
      "{census.at_work} at work",
      "{census.on_ramps} on ramps",
      "{census.on_freeway} on the freeway",
      "{census.at_home} at home",
    ]

    expect tab.texts(css(".{twin.name} .average")) == [printed_average(report.city, twin)]
  }

  eastwick = report.neighborhoods[3]
  usual = printed_average(eastwick, :unmetered)
  expect tab.texts(css(".unmetered .neighborhood"))[3] == "Eastwick {usual} min"
  expect tab.texts(css(".metered .neighborhood"))[3]
    == "Eastwick {effect(eastwick.minutes_saved())}"
}

test "the page fits a phone" {
  set_time_limit(4m)
  tab = open_tab("/")
  tab.resize(390, 800)
  expect not tab.overflows_horizontally(css("html"))
  redo = tab.bounding_box("Redo")
  expect redo.x + redo.width <= 390.0
  expect tab.bounding_box(css(".metered canvas")).width == 390.0
}

test "no sequence of clicks and keys breaks the page" {
  set_time_limit(12m)
  tab = open_tab("/")
  tab.set_frame_rate(4)
  tab.run_random_steps(60)
}
