// The wait limit, as someone at the page meets it.
import json
import test_tabs { BrowserTab, css, wait }
import ../closeup { ramp_title }
import ../layout
import ../plan { Plan }
import ../towns { Town }
import ../viewer/pixels { open_with_gpu }
import ../viewer/readings {
  about_before, averages, clock_on, shows, slider_readings, week_row, week_totals,
}
import ../viewer/ringtown { northgate }
import ../viewer/saves { saved_city }
import ../viewer/steps {
  choose_town, close_week, go_to_next_rush, keep_as_before, open_paused, open_week, pause_at,
  set_slider, skip_to_result, tap_ramp,
}

with test_tabs

test "with the limit Off, the week and the verdict on an edit are what they were" {
  set_time_limit(6m)
  tab = open_paused(0)
  expect slider_readings(tab)[2] == "Off"
  open_week(tab)
  expect week_totals(tab)[..2] == ["25.0 min", "10.5 min"]
  tab.click("Keep as before")
  close_week(tab)

  tap_ramp(tab, northgate)
  tab.click("Meter")
  open_week(tab)
  expect week_totals(tab)[..2] == ["25.0 min", "10.8 min"]
  expect tab.has_text(css(".judgment"), "With meters, 2 rushes are quicker and 8 slower.")
}

fn card_of(tab: BrowserTab) -> List<Text> { tab.texts(css(".closeup :is(h3, p)")) }

test "a card tells of the wait that has opened its meter, until the limit is longer" {
  set_time_limit(6m)
  tab = open_paused(0)
  choose_town(tab, "A quiet Sunday")
  set_slider(tab, "Wait limit", 2)
  for _ in 0..7 { go_to_next_rush(tab) }
  pause_at(tab, 63)
  tap_ramp(tab, 210)
  opened: List<Text> = [
    "Westmere ramp",
    "Opening up: the first car has waited 2.0 min",
    "3 cars just ahead, for a target of 10",
    "8 on the ramp, which holds 42",
    "Admits 6.0 cars a minute",
  ]

  expect card_of(tab) == opened

  set_slider(tab, "Wait limit", 3)
  expect clock_on(tab) == "7:33 am, Day 5, morning"
  expect card_of(tab)[1] == "Opening up: the road has room"
  expect card_of(tab)[4] == "Admits 3.0 cars a minute"

  tab.click("Undo")
  wait(5s)
  expect slider_readings(tab)[2] == "2 min" and card_of(tab) == opened
}

test "a long wait opens a meter faster than a queue in the street does" {
  set_time_limit(4m)
  tab = open_paused(0)
  set_slider(tab, "Wait limit", 9)
  for minute in [30, 50] { pause_at(tab, minute) }
  tap_ramp(tab, 152)
  expect card_of(tab) == [
    "Southbank ramp",
    "Opening up: the first car has waited 9.0 min",
    "12 cars just ahead, for a target of 10",
    "52 on the ramp, which holds 43",
    "Admits 6.0 cars a minute",
  ]

  set_slider(tab, "Wait limit", 10)
  expect card_of(tab)[1] == "Opening up: the queue is in the street"
  expect card_of(tab)[4] == "Admits 2.5 cars a minute"
}

test "a meter holds back from a road that's over its target, whatever the limit" {
  set_time_limit(4m)
  tab = open_paused(0)
  set_slider(tab, "Wait limit", 4)
  pause_at(tab, 43)
  tap_ramp(tab, 152)
  expect tab.is_visible("5:13 pm")
    and card_of(tab) == [
      "Southbank ramp",
      "Holding back: the road is too full",
      "15 cars just ahead, for a target of 10",
      "21 on the ramp, which holds 43",
      "Admits 1.0 cars a minute",
    ]

  skip_to_result(tab)
  expect averages(tab) == ["22.7", "10.7"]
}

test "a limit can lengthen the longest wait" {
  set_time_limit(6m)
  (minutes, longest) = each((0, "46.0 min"), (5, "52.3 min"))
  tab = open_paused(0)
  choose_town(tab, "Getaway Friday")
  set_slider(tab, "Wait limit", minutes)
  open_week(tab)
  expect tab.texts(css(".longest-wait b")) == [longest]
}

test "the card has room to tell of a long wait, at any width" {
  set_time_limit(4m)
  tab = open_paused(0)
  choose_town(tab, "One office park")
  set_slider(tab, "Wait limit", 1)
  tap_ramp(tab, 72)
  pause_at(tab, 90)
  expect card_of(tab)[1].starts_with("Opening up: the first car has waited")
  for width in [320, 390, 600, 650, 700, 900, 1280] {
    tab.resize(width, 900)
    card = tab.bounding_box(css(".closeup"))
    for words in tab.bounding_boxes(css(".closeup p")) {
      expect words.height < 20.0 and words.x + words.width <= card.x + card.width
    }
  }
}

test "the week uses the limit, and so does a rush that's picked from it" {
  set_time_limit(6m)
  tab = open_paused(0)
  choose_town(tab, "One office park")
  open_week(tab)
  expect week_row(tab, 6)[..3] == ["Day 4 evening", "43.5", "43.5"]
  close_week(tab)

  set_slider(tab, "Wait limit", 4)
  open_week(tab)
  expect week_row(tab, 6)[..3] == ["Day 4 evening", "43.5", "43.3"]
  tab.click("Day 4 evening")
  wait(200ms)
  skip_to_result(tab)
  expect averages(tab) == ["43.5", "43.3"]
  expect tab.has_text(css(".verdict"), "the average driver waited 38.0 min on a ramp")
}

test "a meter that's switched off stays off, whatever the limit" {
  set_time_limit(12m)
  tab = open_with_gpu()
  pause_at(tab, 0)
  ramps = Town.ringtown.plan().ramps
  for ramp in ramps {
    tap_ramp(tab, ramp.cell)
    tab.click("Meter")
  }

  set_slider(tab, "Wait limit", 1)
  skip_to_result(tab)
  expect averages(tab) == ["22.7", "22.7"]
  for ramp in ramps {
    tap_ramp(tab, ramp.cell)
    expect tab.texts(css(".closeup :is(h3, .lead)"))
      == [ramp_title(ramp.cell), "Letting everyone on"]
  }
}

test "a limit that nobody reaches is no change, and the before keeps it" {
  set_time_limit(6m)
  tab = open_paused(0)
  choose_town(tab, "A quiet Sunday")
  open_week(tab)
  expect tab.texts(css(".longest-wait b")) == ["4.0 min"]
  close_week(tab)

  set_slider(tab, "Wait limit", 5)
  keep_as_before(tab)
  set_slider(tab, "Wait limit", 0)
  if each(false, true) { tab.reload() }
  open_week(tab)
  expect slider_readings(tab)[2] == "Off"
  expect about_before(tab)
    == ["Before has 10 ramps, 65% traffic, a target of 10 and a wait limit of 5 min."]
  expect tab.texts(css(".counted"))[0].starts_with("1,173 people count,")
  expect tab.texts(css(".judgment b")) == ["No change"]

  tab.click("Go back to before")
  close_week(tab)
  expect slider_readings(tab)[2] == "5 min"
}

// A city as the page saved it before there was a limit. Its jobs are in every so many blocks.
fn old_text(job_spacing: Int, has_meter: Bool, demand: Int, target: Int) -> Text {
  uses =
    List.filled_by(layout.blocks.size, k => if k % job_spacing == 0 { `"jobs"` } else { `"homes"` })
  ramps = [
    `{"cell":8,"foot":{"x":-15.767917,"y":-145.14604},"has_meter":true}`,
    `{"cell":152,"foot":{"x":7.654521,"y":54.464745},"has_meter":` + "{has_meter}}",
  ]

  `{"uses":[`
    + uses.join(",")
    + `],"ramps":[`
    + ramps.join(",")
    + `],"demand":`
    + "{demand}"
    + `,"target":`
    + "{target}}"
}

test "a city, a My city and a before that were saved without a limit open whole, with it Off" {
  set_time_limit(4m)
  (city, mine, before) =
    (old_text(2, true, 55, 4), old_text(3, false, 60, 12), old_text(4, false, 50, 21))
  tab = open_paused(0)
  for (key, text) in [("city", city), ("my-city", mine), ("before", before)] {
    tab.store(:local, key, text)
  }

  tab.reload()
  pause_at(tab, 40)
  expect slider_readings(tab) == ["55% of usual", "4 cars ahead", "Off"] and is_open(tab, city)

  choose_town(tab, "My city")
  expect slider_readings(tab) == ["60% of usual", "12 cars ahead", "Off"] and is_open(tab, mine)

  tab.click("The whole week")
  expect about_before(tab) == ["Before has 2 ramps, 50% traffic and a target of 21."]
  tab.click("Go back to before")
  close_week(tab)
  wait(2s)
  expect slider_readings(tab) == ["50% of usual", "21 cars ahead", "Off"] and is_open(tab, before)
}

// Whether the page is playing a city that has all that an old text says.
fn is_open(tab: BrowserTab, text: Str) -> Bool {
  plan = saved_city(tab)
  json.encode(plan).replace(`,"wait_limit":null`, "") == text and shows(tab, plan, 40)
}

test "the guide explains the limit, and says that some will wait longer" {
  tab = open_paused(0)
  tab.click("How it works")
  for words in ["“Wait limit”", "six cars a minute", "Some cars will still wait longer."] {
    expect tab.has_text(css(".guide"), words)
  }
}
