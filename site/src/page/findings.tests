import test_tabs { css, wait }
import ../report { Report }
import ../samples { played }
import ../towns { Town }
import ../viewer { open_paused, shows }

with test_tabs

test "the study fills in each setting's result, and picking one plays it" {
  set_time_limit(2m)
  tab = open_paused(30)
  tab.click("When do meters help?")
  expect tab.count(css(".finding .muted", text: "Running…")) > 0
  wait(30s)
  expect tab.count(css(".effect")) == 14

  var plan = Town.ringtown.plan()
  plan.demand = 90
  city = Report.of(played(plan, 5000)).city
  expect tab.texts(css(".effect"))[3] == effect(city.minutes_saved())
  for twin in Twin.all {
    expect tab.texts(css(".line.{twin.name}"))[3]
      == city.minutes_each(city.spent(twin).total).to_fixed(1)
  }

  tab.click(css(".setting", text: "90%"))
  wait(2s)
  expect tab.count(css(".finding")) == 0 and shows(tab, plan, 30)
}
