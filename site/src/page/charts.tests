import test_tabs { BrowserTab, css }
import ../samples { played }
import ../towns { Town }
import ../viewer { choose_town, open_paused, skip_to_result }

with test_tabs

// Where a city's dot for each minute is, in percent from the flow chart's left and top.
fn dots_on(tab: BrowserTab, twin: Twin) -> List<(F64, F64)> {
  paths = [".dots", ".latest"].map(kind => tab.attribute(css("{kind}.{twin.name}"), "d") else "")
  paths.join("")
    .replace("M", "")
    .replace("h0", " ")
    .words()
    .list()
    .chunks(2)
    .map(pair => (pair[0].to_float() else panic("no x"), pair[1].to_float() else panic("no y")))
}

test "the dot for Getaway Friday's worst jam is inside the flow chart, and right of all the others" {
  set_time_limit(2m)
  tab = open_paused(0)
  choose_town(tab, "Getaway Friday")
  skip_to_result(tab)
  expect tab.texts(css(".average")) == ["64.8", "23.2"]

  samples = played(Town.getaway.plan(), 5000).history.samples(:unmetered).map(it => it.on_freeway)
  places = dots_on(tab, :unmetered)
  worst = places[samples.find(797) else panic("no such jam")].0
  expect samples.max() == 797 and worst < 100.0
  for minute, cars in samples { expect (places[minute].0 < worst) == (cars < 797) }
  expect dots_on(tab, :metered).all(((across, _)) => across < worst)
}
