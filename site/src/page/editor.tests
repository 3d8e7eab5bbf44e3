// Edits, Undo and what the browser keeps. My city has its own tests, in my_city.tests.
import json
import test_tabs { BrowserTab, css, wait }
import ../layout { point }
import ../viewer/readings { about_before, shows, slider_readings, time_on }
import ../viewer/ringtown { northgate, tannery }
import ../viewer/saves { saved_city }
import ../viewer/steps {
  choose_town, close_week, drag, go_to_next_rush, open_paused, pause_at, remove_ramp, set_slider,
  tap_ramp,
}

with test_tabs

test "an edit, an undo and another city all stay at the same moment of a later rush" {
  set_time_limit(2m)
  tab = open_paused(0)
  go_to_next_rush(tab)
  pause_at(tab, 45)
  var busier = Town.ringtown.plan()
  busier.demand = 120
  tab.type("Traffic", "120")
  tab.press("tab")
  wait(2s)
  expect shows(tab, busier, 45, round: 1)

  tab.click("Undo")
  wait(2s)
  expect shows(tab, Town.ringtown.plan(), 45, round: 1)

  choose_town(tab, "One office park")
  expect shows(tab, Town.office_park.plan(), 45, round: 1)
  expect tab.is_visible("Day 2, morning") and time_on(tab) == "7:15 am"
}

test "the keys undo and redo a step at a time, and a new edit leaves nothing to redo" {
  set_time_limit(2m)
  tab = open_paused(0)
  for target in [4, 7] { set_slider(tab, "Meter target", target) }
  for key in ["control+z", "control+z", "control+shift+z"] { tab.press(key) }
  expect tab.value("Meter target") == "4" and not tab.is_disabled("Redo")
  set_slider(tab, "Traffic", 80)
  expect tab.is_disabled("Redo")
}

test "Undo goes back just 100 steps" {
  set_time_limit(4m)
  tab = open_paused(0)
  for change in 0..105 {
    tab.type("Meter target", "{5 + change % 2}")
    tab.press("tab")
  }

  for _ in 0..100 {
    expect not tab.is_disabled("Undo")
    tab.click("Undo")
  }

  expect tab.is_disabled("Undo") and tab.value("Meter target") == "5"
}

test "the city is still there after a reload" {
  tab = open_paused(20)
  choose_town(tab, "One office park")
  tab.reload()
  pause_at(tab, 40)
  expect shows(tab, Town.office_park.plan(), 40)
}

type Edit = paint | ramp | meter | target | undo | redo

fn make_edit(tab: BrowserTab, kind: Edit) {
  match kind {
    :paint | :ramp => {
      tab.click(if kind == :paint { "Jobs" } else { "Ramp" })
      drag(tab, :metered, point(0.62, 140), point(0.58, 100))
    }
    :meter => {
      on_ramp = Town.getaway.plan().ramps[1].route().point_at(20)
      drag(tab, :metered, on_ramp, on_ramp)
      tab.click("Meter")
    }
    :target => {
      tab.type("Meter target", "4")
      tab.press("tab")
    }
    :undo => tab.click("Undo")
    :redo => tab.click("Redo")
  }

  wait(2s)
}

test "every kind of edit outlasts a reload" {
  set_time_limit(12m)
  tab = open_paused(30)
  choose_town(tab, "Getaway Friday")
  choose_town(tab, "A quiet Sunday")
  make_edit(tab, :undo)
  before = tab.texts(css(".neighborhood"))
  make_edit(tab, each(Edit.all))
  edited = tab.texts(css(".neighborhood"))
  tab.reload()
  pause_at(tab, 30)
  expect edited != before and tab.texts(css(".neighborhood")) == edited
}

test "two tabs work on one city, and neither can undo the other's work" {
  set_time_limit(2m)
  (first, second) = (open_paused(0), open_paused(0))
  choose_town(first, "A quiet Sunday")
  make_edit(second, :target)
  for tab in [first, second] {
    expect slider_readings(tab) == ["65% of usual", "4 cars ahead", "Off"]
  }

  expect first.is_disabled("Undo") and not second.is_disabled("Undo")
}

test "a saved city that breaks the rules gives way to Ringtown" {
  tab = open_paused(0)
  tab.store(
    :local,
    "city",
    each("rubbish", `{"uses":["homes"],"ramps":[],"demand":70,"target":10}`),
  )
  tab.reload()
  pause_at(tab, 20)
  expect shows(tab, Town.ringtown.plan(), 20)
}

// A saved city with no `wait_limit`, as older versions of the page wrote it. Its jobs are in every
// so many blocks.
fn old_text(job_spacing: Int, has_meter: Bool, demand: Int, target: Int) -> Text {
  uses =
    List.filled_by(layout.blocks.size, k => if k % job_spacing == 0 { `"jobs"` } else { `"homes"` })
  ramps = [
    `{"cell":8,"foot":{"x":-15.767917,"y":-145.14604},"has_meter":true}`,
    `{"cell":152,"foot":{"x":7.654521,"y":54.464745},"has_meter":` + "{has_meter}}",
  ]

  `{"uses":[`
    + uses.join(",")
    + `],"ramps":[`
    + ramps.join(",")
    + `],"demand":`
    + "{demand}"
    + `,"target":`
    + "{target}}"
}

// Whether the page is playing a city that has all that an old text says.
fn is_open(tab: BrowserTab, text: Str) -> Bool {
  city = saved_city(tab)
  json.encode(city).replace(`,"wait_limit":null`, "") == text and shows(tab, city, 40)
}

test "a city, a My city and a before that were saved with no wait limit open whole, with it Off" {
  set_time_limit(4m)
  (city, mine, before) =
    (old_text(2, true, 55, 4), old_text(3, false, 60, 12), old_text(4, false, 50, 21))
  tab = open_paused(0)
  for (key, text) in [("city", city), ("my-city", mine), ("before", before)] {
    tab.store(:local, key, text)
  }

  tab.reload()
  pause_at(tab, 40)
  expect slider_readings(tab) == ["55% of usual", "4 cars ahead", "Off"] and is_open(tab, city)

  choose_town(tab, "My city")
  expect slider_readings(tab) == ["60% of usual", "12 cars ahead", "Off"] and is_open(tab, mine)

  tab.click("The whole week")
  expect about_before(tab) == ["Before has 2 ramps, 50% traffic and a target of 21."]
  tab.click("Go back to before")
  close_week(tab)
  wait(2s)
  expect slider_readings(tab) == ["50% of usual", "21 cars ahead", "Off"] and is_open(tab, before)
}

test "a city can still be edited when it can't be saved" {
  tab = open_paused(20)
  tab.set_storage_full(true)
  choose_town(tab, "A quiet Sunday")
  expect shows(tab, Town.sunday.plan(), 20)
}

// Northgate's meter is off, and in one run all the sliders have moved, so that an edit which reset
// anything would show.
fn open_altered_city() -> (BrowserTab, Plan) {
  tab = open_paused(0)
  if each(false, true) {
    set_slider(tab, "Traffic", 125)
    set_slider(tab, "Meter target", 7)
    set_slider(tab, "Wait limit", 6)
  }

  tap_ramp(tab, northgate)
  tab.click("Meter")
  tab.click("Close")
  city = saved_city(tab)
  expect city.ramps.filter(ramp => not ramp.has_meter).map(ramp => ramp.cell) == [northgate]
  (tab, city)
}

fn differs_only_in_ramps(a: Plan, b: Plan) -> Bool {
  (a.uses, a.demand, a.target, a.wait_limit) == (b.uses, b.demand, b.target, b.wait_limit)
}

test "a new ramp has its meter on, and leaves the rest of the city as it was" {
  set_time_limit(4m)
  (tab, before) = open_altered_city()
  make_edit(tab, :ramp)
  after = saved_city(tab)
  expect after.ramps.size == 11 and after.ramps[10].has_meter
  expect after.ramps[..10] == before.ramps and differs_only_in_ramps(after, before)
}

test "removing a ramp leaves the rest of the city as it was" {
  set_time_limit(4m)
  (tab, before) = open_altered_city()
  remove_ramp(tab, tannery)
  after = saved_city(tab)
  expect after.ramps.size == 9 and differs_only_in_ramps(after, before)
  expect after.ramps == before.ramps.filter(ramp => ramp.cell != tannery)
}
