// The flow chart, and then the timeline.
import test_tabs { BrowserTab, becomes_true, css, open_tab, wait }
import ../samples { played, played_to_end }
import ../towns { Town }
import ../viewer/readings { averages, time_on }
import ../viewer/steps {
  choose_town, go_to_next_rush, open_on_phone, open_paused, pause_at, set_slider, skip_to_result,
  slide,
}

with test_tabs

// Where a city's dot for each minute is, in percent from the flow chart's left and top.
fn dots_on(tab: BrowserTab, twin: Twin) -> List<(F64, F64)> {
  paths = [".dots", ".latest"].map(kind => tab.attribute(css("{kind}.{twin.name}"), "d") else "")
  paths.join("")
    .replace("M", "")
    .replace("h0", " ")
    .words()
    .list()
    .chunks(2)
    .map(pair => (pair[0].to_float() else panic("no x"), pair[1].to_float() else panic("no y")))
}

test "the dot for Getaway Friday's worst jam is inside the flow chart, and right of all the others" {
  set_time_limit(2m)
  tab = open_paused(0)
  choose_town(tab, "Getaway Friday")
  skip_to_result(tab)
  expect averages(tab) == ["64.8", "23.2"]

  samples = played_to_end(Town.getaway.plan()).history.samples(:unmetered).map(it => it.on_freeway)
  places = dots_on(tab, :unmetered)
  worst = places[samples.find(797) else panic("no such jam")].0
  expect samples.max() == 797 and worst < 100.0
  for minute, cars in samples { expect (places[minute].0 < worst) == (cars < 797) }
  expect dots_on(tab, :metered).all(((across, _)) => across < worst)
}

test "in any city, every dot is at its true place, on one scale for both" {
  set_time_limit(4m)
  (town, demand, round) = (each(Town.ringtown, Town.office_park), each(60, 100, 140), each(0, 1))
  tab = open_paused(0)
  if round == 1 { go_to_next_rush(tab) }
  choose_town(tab, town.title)
  set_slider(tab, "Traffic", demand)
  skip_to_result(tab)
  expect becomes_true(20s, () => tab.is_visible("Next rush"))
  var plan = town.plan()
  plan.demand = demand
  history = played_to_end(plan, round).history

  // The chart doesn't say how wide it is, but every dot has to allow the same width.
  top = tab.texts(css(".flow-chart .top"))[0].to_float() else panic("no scale")
  var least_per_car = 0.0, most_per_car = 1.0
  for twin in Twin.all {
    places = dots_on(tab, twin)
    expect places.size == history.samples(twin).size
    for minute, sample in history.samples(twin) {
      (across, down) = places[minute]
      expect 0.0 <= across < 100.0 and 0.0 < down <= 100.0
      expect (100.0 - down - 100.0 * sample.flow / top).abs() < 0.051
      least_per_car = max(least_per_car, (across - 0.051) / max(F64(sample.on_freeway), 1e-9))
      most_per_car = min(most_per_car, (across + 0.051) / max(F64(sample.on_freeway), 1e-9))
    }
  }

  expect 0.0 < least_per_car <= most_per_car
}

// No ready-made city carries over 17 cars a minute, though the road can.
test "the scale has room for any minute of either city" (history: History) {
  // A flow is a count of cells over the ring's length, so it's always a number.
  if Twin.all.any(twin => history.samples(twin).any(sample => sample.flow.is_nan())) { return }
  scale = Scale.of(history)
  for sample in history.samples(each(Twin.all)) {
    // A minute can't have more cars than spots, or take any of them past top speed.
    if sample.on_freeway <= 5 * 288 { expect F64(sample.on_freeway) < scale.cars }
    if sample.flow <= 5.0 * 40.0 { expect sample.flow < scale.flow }
  }
}

test "the timeline goes back and forward, and its charts follow" {
  tab = open_tab("/")
  tab.set_frame_rate(10)
  for minute in [20, 75] {
    pause_at(tab, minute)
    playback = played(Town.ringtown.plan(), minute * 10)
    expect tab.texts(css(".verdict")) == [Report.of(playback).verdict()]
    for twin in Twin.all {
      across = F64(playback.comparison.traffic(twin).fleet.census().on_freeway) / 7.5
      dot = tab.attribute(css(".latest.{twin.name}"), "d") else ""
      expect dot.starts_with("M{across.to_fixed(1)} ")
    }
  }

  expect time_on(tab) == "5:45 pm"
}

test "each city's curve on the timeline is as high as its own count of cars on their way" {
  tab = open_paused(75)
  most = tab.texts(css(".timeline .top"))[0].replace(",", "").to_float() else panic("no scale")
  comparison = played(Town.ringtown.plan(), 750).comparison
  for twin in Twin.all {
    fleet = comparison.traffic(twin).fleet
    height = 100.0 * (most - F64(fleet.departed - fleet.arrived)) / most
    points = tab.attribute(css(".timeline polygon.{twin.name}"), "points") else ""
    expect points.ends_with(" 50.0,{height.to_fixed(1)} 50.0,100")
  }
}

fn timeline_marks(tab: BrowserTab) -> List<Text> { tab.texts(css(".timeline .axis span")) }

test "the timeline grows to hold a long rush, and stays that long until the next" {
  set_time_limit(4m)
  tab = open_paused(0)
  choose_town(tab, "One office park")
  pause_at(tab, 60)
  expect timeline_marks(tab) == ["4:30 pm", "5:45 pm", "7:00 pm"]
  skip_to_result(tab)
  expect timeline_marks(tab) == ["4:30 pm", "6:15 pm", "8:00 pm"]
  pause_at(tab, 30)
  expect time_on(tab) == "5:00 pm" and timeline_marks(tab) == ["4:30 pm", "6:15 pm", "8:00 pm"]
  go_to_next_rush(tab)
  expect timeline_marks(tab) == ["6:30 am", "7:45 am", "9:00 am"]
}

fn press_on_timeline(tab: BrowserTab, key: Str) {
  tab.press_in("Time", key)
  wait(4s)
}

// Does something over and over, until the clock stops changing.
fn go_as_far_as(tab: BrowserTab, step: fn()) {
  for _ in 0..10 {
    before = time_on(tab)
    step()
    if time_on(tab) == before { return }
  }

  panic("the clock never stops")
}

test "while paused, End reaches the end of Getaway Friday, and the way back is open" {
  set_time_limit(4m)
  tab = open_paused(50)
  choose_town(tab, "Getaway Friday")
  go_as_far_as(tab, () => press_on_timeline(tab, "end"))
  expect time_on(tab) == "7:58 pm" and averages(tab) == ["64.8", "23.2"] and tab.is_visible("Play")

  pause_at(tab, 180)
  expect time_on(tab) == "7:30 pm" and averages(tab) == ["61.0", "23.2"]
  expect tab.texts(css(".unmetered .freeway")) == ["526 on the freeway"]
}

test "dragging alone reaches the end of One office park" {
  set_time_limit(4m)
  tab = open_paused(50)
  choose_town(tab, "One office park")
  track = tab.bounding_box("Time")
  go_as_far_as(tab, () => {
    tab.point_at("Time", track.width / 2.0, track.height / 2.0)
    tab.pointer_down()
    tab.point_at("Time", track.width + 5.0, track.height / 2.0)
    tab.pointer_up()
    wait(4s)
  })

  expect time_on(tab) == "7:47 pm" and averages(tab) == ["39.8", "45.0"]
}

test "one press of End reaches the end of Ringtown" {
  tab = open_paused(50)
  press_on_timeline(tab, "end")
  expect time_on(tab) == "6:36 pm" and averages(tab) == ["22.7", "10.2"]
}

test "the arrow keys stop at every minute of a long rush, right up to its end" {
  set_time_limit(4m)
  town = each(Town.getaway, Town.office_park)
  tab = open_paused(0)
  choose_town(tab, town.title)
  pause_at(tab, 140)
  end = played_to_end(town.plan()).comparison.tick()
  for minute in 141..=end / ticks_per_minute + 1 {
    tab.press_in("Time", "right")
    wait(200ms)
    expect time_on(tab) == clock(:evening, min(minute * ticks_per_minute, end))
  }

  expect tab.is_visible("Next rush") and tab.value("Time") == "{end / ticks_per_minute}"
}

test "after a canceled touch, the timeline's line still follows the clock" {
  set_time_limit(4m)
  tab = open_on_phone(390, 750)
  slide(tab, "Time", 0.33, 0.1)
  tab.cancel_touch()
  tab.press("s")
  wait(5s)
  expect tab.is_visible("6:36 pm") and tab.value("Time") == "126"
}
