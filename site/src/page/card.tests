import test_tabs { BrowserTab, css, wait }
import ../closeup { ramp_title }
import ../comparison { Twin }
import ../draw/cars
import ../layout { point }
import ../samples { played }
import ../towns { Town }
import ../viewer/pixels { color_at, draw, open_with_gpu }
import ../viewer/readings { averages, clock_on, shows, slider_readings }
import ../viewer/ringtown { tannery }
import ../viewer/steps {
  choose_town, drag, follow_a_driver, go_to_next_rush, open_paused, pause_at, remove_ramp,
  set_slider, skip_to_result, switch_off_every_meter, tap_ramp,
}

with test_tabs

test "a tapped ramp shows its meter's readings, and can be switched off or removed" {
  set_time_limit(4m)
  tab = open_paused(60)
  var plan = Town.ringtown.plan()
  traffic = played(plan, 600).comparison.metered
  on_ramp = plan.ramps[1].route().point_at(20)
  drag(tab, :metered, on_ramp, on_ramp)
  rate = F64(traffic.meters[1]?.rate else 0) / 100.0
  expect tab.texts(css(".closeup h3")) == ["Millbrook ramp"]
  expect tab.texts(css(".fact")) == [
    "{traffic.reading(1).cars_ahead} cars just ahead, for a target of 10",
    "{traffic.fleet.queues[1].length()} on the ramp, which holds 43",
    "Admits {rate.to_fixed(1)} cars a minute",
  ]

  tab.click("Meter")
  wait(2s)
  plan.switch_meter(36, false)
  expect tab.is_visible("Letting everyone on") and shows(tab, plan, 60)

  tab.click("Remove ramp")
  wait(2s)
  plan.remove_ramp(36)
  expect tab.count(css(".closeup")) == 0 and shows(tab, plan, 60)
}

fn card_of(tab: BrowserTab) -> List<Text> { tab.texts(css(".closeup :is(h3, p)")) }

test "a card tells of the wait that has opened its meter, until the limit is longer" {
  set_time_limit(6m)
  tab = open_paused(0)
  choose_town(tab, "A quiet Sunday")
  set_slider(tab, "Wait limit", 2)
  for _ in 0..7 { go_to_next_rush(tab) }
  pause_at(tab, 63)
  tap_ramp(tab, 210)
  opened: List<Text> = [
    "Westmere ramp",
    "Opening up: the first car has waited 2.0 min",
    "3 cars just ahead, for a target of 10",
    "8 on the ramp, which holds 42",
    "Admits 6.0 cars a minute",
  ]

  expect card_of(tab) == opened

  set_slider(tab, "Wait limit", 3)
  expect clock_on(tab) == "7:33 am, Day 5, morning"
  expect card_of(tab)[1] == "Opening up: the road has room"
  expect card_of(tab)[4] == "Admits 3.0 cars a minute"

  tab.click("Undo")
  wait(5s)
  expect slider_readings(tab)[2] == "2 min" and card_of(tab) == opened
}

test "a long wait opens a meter faster than a queue in the street does" {
  set_time_limit(4m)
  tab = open_paused(0)
  set_slider(tab, "Wait limit", 9)
  for minute in [30, 50] { pause_at(tab, minute) }
  tap_ramp(tab, 152)
  expect card_of(tab) == [
    "Southbank ramp",
    "Opening up: the first car has waited 9.0 min",
    "12 cars just ahead, for a target of 10",
    "52 on the ramp, which holds 43",
    "Admits 6.0 cars a minute",
  ]

  set_slider(tab, "Wait limit", 10)
  expect card_of(tab)[1] == "Opening up: the queue is in the street"
  expect card_of(tab)[4] == "Admits 2.5 cars a minute"
}

test "a meter holds back from a road that's over its target, whatever the wait limit" {
  set_time_limit(4m)
  tab = open_paused(0)
  set_slider(tab, "Wait limit", 4)
  pause_at(tab, 43)
  tap_ramp(tab, 152)
  expect tab.is_visible("5:13 pm")
    and card_of(tab) == [
      "Southbank ramp",
      "Holding back: the road is too full",
      "15 cars just ahead, for a target of 10",
      "21 on the ramp, which holds 43",
      "Admits 1.0 cars a minute",
    ]

  skip_to_result(tab)
  expect averages(tab) == ["22.7", "10.7"]
}

test "a meter that's switched off stays off, whatever the wait limit" {
  set_time_limit(12m)
  tab = open_with_gpu()
  pause_at(tab, 0)
  switch_off_every_meter(tab)
  set_slider(tab, "Wait limit", 1)
  skip_to_result(tab)
  expect averages(tab) == ["22.7", "22.7"]
  for ramp in Town.ringtown.plan().ramps {
    tap_ramp(tab, ramp.cell)
    expect tab.texts(css(".closeup :is(h3, .lead)"))
      == [ramp_title(ramp.cell), "Letting everyone on"]
  }
}

test "a driver who's followed is circled in each city, just where their car is" {
  set_time_limit(12m)
  tab = open_with_gpu()
  pause_at(tab, 60)
  tab.click("Follow a driver")
  pause_at(tab, 64)
  draw(tab)

  subject = closeup.next_driver(played(Town.ringtown.plan(), 600), _ => true) else panic("nobody")
  playback = played(Town.ringtown.plan(), 640)
  some(:driver(driver)) = subject.closeup(playback) else panic("no driver")
  expect tab.texts(css(".fact"))
    == ["No meters: {driver.unmetered}", "With meters: {driver.metered}"]
  for twin in Twin.all {
    car = cars.sight(playback.comparison.traffic(twin), playback.routes, driver.car, 640)
      else panic("not driving")
    for bearing in 0..4 {
      expect color_at(tab, twin, car.at + point(F32(bearing) / 4, 4)).b > 200
    }
  }

  tab.click("Close")
  expect tab.count(css(".closeup")) == 0
}

fn shows_trip(tab: BrowserTab, title: Text, unmetered: Str, metered: Str) -> Bool {
  tab.texts(css(".closeup h3, .fact"))
    == [title, "No meters: {unmetered}", "With meters: {metered}"]
}

fn outcome_on(tab: BrowserTab) -> Text { tab.texts(css(".closeup .lead")).join("") }

test "a driver whose trip is the same in both cities takes just as long" {
  set_time_limit(2m)
  tab = open_paused(0)
  choose_town(tab, "A quiet Sunday")
  follow_a_driver(tab)
  skip_to_result(tab)
  expect shows_trip(tab, "Hana, of Westmere", "Home in 1.9 min", "Home in 1.9 min")
  expect outcome_on(tab) == "With meters, Hana takes just as long."
}

test "a driver's card says what the meters save them, and follows a new target" {
  set_time_limit(2m)
  tab = open_paused(60)
  follow_a_driver(tab)
  skip_to_result(tab)
  expect outcome_on(tab) == "With meters, Ada saves 34.1 min."

  set_slider(tab, "Meter target", 30)
  expect shows_trip(tab, "Ada, of Kingsmead", "Home in 51.2 min", "Home in 40.3 min")
  expect outcome_on(tab) == "With meters, Ada saves 10.9 min."
}

test "a driver is followed into the next rush, and isn't taken for a neighbor with the same job" {
  set_time_limit(2m)
  tab = open_paused(60)
  title = follow_a_driver(tab)
  expect title.ends_with(", of Kingsmead")
  expect shows_trip(tab, title, "Leaves at 5:30 pm", "Leaves at 5:30 pm")
  skip_to_result(tab)
  expect shows_trip(tab, title, "Home in 51.2 min", "Home in 17.1 min")

  tab.click("Next rush")
  wait(500ms)
  expect shows_trip(tab, title, "Leaves at 6:36 am", "Leaves at 6:36 am")
  skip_to_result(tab)
  expect shows_trip(tab, title, "At work in 2.7 min", "At work in 2.7 min")
}

test "a driver is followed through a redo, and through a day when they don't drive" {
  set_time_limit(4m)
  tab = open_paused(60)
  remove_ramp(tab, tannery)
  tab.click("Undo")
  wait(2s)
  title = follow_a_driver(tab)
  tab.click("Redo")
  skip_to_result(tab)
  expect shows_trip(tab, title, "Home in 37.7 min", "Home in 13.5 min")

  set_slider(tab, "Traffic", 50)
  expect tab.texts(css(".closeup h3, .closeup p")) == [title, "They aren't driving in this city."]
  tab.click("Undo")
  wait(5s)
  expect shows_trip(tab, title, "Home in 37.7 min", "Home in 13.5 min")
}

test "with the whole city in view, no card hides a neighborhood's figure" {
  set_time_limit(4m)
  tab = open_paused(60)
  (width, height) = each((1280, 800), (1000, 640), (600, 900))
  tab.resize(width, height)
  if each(true, false) { tap_ramp(tab, tannery) } else { follow_a_driver(tab) }

  // The cities keep their size as the card's words change.
  picture = tab.bounding_box(css(".metered canvas"))
  for minute in [64, 150] {
    pause_at(tab, minute)
    (card, figures) = (tab.bounding_box(css(".closeup")), tab.bounding_boxes(css(".neighborhood")))
    expect figures.size == 24 and not figures.any(figure => figure.overlaps(card))
    expect card.x + card.width <= F64(width)
      and card.y + card.height <= F64(height)
      and tab.bounding_box(css(".metered canvas")) == picture
  }
}

test "the card has room to tell of a long wait, at any width" {
  set_time_limit(4m)
  tab = open_paused(0)
  choose_town(tab, "One office park")
  set_slider(tab, "Wait limit", 1)
  tap_ramp(tab, 72)
  pause_at(tab, 90)
  expect card_of(tab)[1].starts_with("Opening up: the first car has waited")
  for width in [320, 390, 600, 650, 700, 900, 1280] {
    tab.resize(width, 900)
    card = tab.bounding_box(css(".closeup"))
    for words in tab.bounding_boxes(css(".closeup p")) {
      expect words.height < 20.0 and words.x + words.width <= card.x + card.width
    }
  }
}
