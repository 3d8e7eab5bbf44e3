// Edits, Undo and what the browser keeps. My city has its own tests, in my_city.tests.
import test_tabs { BrowserTab, css, wait }
import ../layout { point }
import ../viewer/readings { shows, slider_readings }
import ../viewer/ringtown { northgate, tannery }
import ../viewer/saves { saved_city }
import ../viewer/steps {
  choose_town, drag, open_paused, pause_at, remove_ramp, set_slider, tap_ramp,
}

with test_tabs

test "the city is still there after a reload" {
  tab = open_paused(20)
  choose_town(tab, "One office park")
  tab.reload()
  pause_at(tab, 40)
  expect shows(tab, Town.office_park.plan(), 40)
}

type Edit = paint | ramp | meter | target | undo | redo

fn make_edit(tab: BrowserTab, kind: Edit) {
  match kind {
    :paint | :ramp => {
      tab.click(if kind == :paint { "Jobs" } else { "Ramp" })
      drag(tab, :metered, point(0.62, 140), point(0.58, 100))
    }
    :meter => {
      on_ramp = Town.getaway.plan().ramps[1].route().point_at(20)
      drag(tab, :metered, on_ramp, on_ramp)
      tab.click("Meter")
    }
    :target => {
      tab.type("Meter target", "4")
      tab.press("tab")
    }
    :undo => tab.click("Undo")
    :redo => tab.click("Redo")
  }

  wait(2s)
}

test "every kind of edit outlasts a reload" {
  set_time_limit(12m)
  tab = open_paused(30)
  choose_town(tab, "Getaway Friday")
  choose_town(tab, "A quiet Sunday")
  make_edit(tab, :undo)
  before = tab.texts(css(".neighborhood"))
  make_edit(tab, each(Edit.all))
  edited = tab.texts(css(".neighborhood"))
  tab.reload()
  pause_at(tab, 30)
  expect edited != before and tab.texts(css(".neighborhood")) == edited
}

test "two tabs work on one city, and neither can undo the other's work" {
  set_time_limit(2m)
  (first, second) = (open_paused(0), open_paused(0))
  choose_town(first, "A quiet Sunday")
  make_edit(second, :target)
  for tab in [first, second] {
    expect slider_readings(tab) == ["65% of usual", "4 cars ahead", "Off"]
  }

  expect first.is_disabled("Undo") and not second.is_disabled("Undo")
}

test "a saved city that breaks the rules gives way to Ringtown" {
  tab = open_paused(0)
  tab.store(
    :local,
    "city",
    each("rubbish", `{"uses":["homes"],"ramps":[],"demand":70,"target":10}`),
  )
  tab.reload()
  pause_at(tab, 20)
  expect shows(tab, Town.ringtown.plan(), 20)
}

test "a city can still be edited when it can't be saved" {
  tab = open_paused(20)
  tab.set_storage_full(true)
  choose_town(tab, "A quiet Sunday")
  expect shows(tab, Town.sunday.plan(), 20)
}

// Northgate's meter is off, and in one run all the sliders have moved, so that an edit which reset
// anything would show.
fn open_altered_city() -> (BrowserTab, Plan) {
  tab = open_paused(0)
  if each(false, true) {
    set_slider(tab, "Traffic", 125)
    set_slider(tab, "Meter target", 7)
    set_slider(tab, "Wait limit", 6)
  }

  tap_ramp(tab, northgate)
  tab.click("Meter")
  tab.click("Close")
  city = saved_city(tab)
  expect city.ramps.filter(ramp => not ramp.has_meter).map(ramp => ramp.cell) == [northgate]
  (tab, city)
}

fn differs_only_in_ramps(a: Plan, b: Plan) -> Bool {
  (a.uses, a.demand, a.target, a.wait_limit) == (b.uses, b.demand, b.target, b.wait_limit)
}

test "a new ramp has its meter on, and leaves the rest of the city as it was" {
  set_time_limit(4m)
  (tab, before) = open_altered_city()
  make_edit(tab, :ramp)
  after = saved_city(tab)
  expect after.ramps.size == 11 and after.ramps[10].has_meter
  expect after.ramps[..10] == before.ramps and differs_only_in_ramps(after, before)
}

test "removing a ramp leaves the rest of the city as it was" {
  set_time_limit(4m)
  (tab, before) = open_altered_city()
  remove_ramp(tab, tannery)
  after = saved_city(tab)
  expect after.ramps.size == 9 and differs_only_in_ramps(after, before)
  expect after.ramps == before.ramps.filter(ramp => ramp.cell != tannery)
}
