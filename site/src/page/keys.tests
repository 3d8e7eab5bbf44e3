// These use no pointer, except where they say so.
import shading { Vec2, vec2 }
import test_tabs { BrowserTab, css, open_tab, role, wait }
import ../comparison { Twin }
import ../dice { Dice }
import ../layout { point }
import ../plan { DrawnRamp }
import ../towns { Town }
import ../viewer/pixels { canvas, color_at, draw, open_with_gpu }
import ../viewer/ringtown { northgate }
import ../viewer/saves { saved_city }
import ../viewer/steps { choose_town, drag, point_at, tab_to }

with test_tabs

test "the keys pick tools, pause and undo, and the guide lists them" {
  tab = open_tab("/")
  tab.press("3")
  expect tab.texts(css(".hint")) == ["Paint where people live."]
  tab.press("p")
  expect tab.is_visible("Play")
  choose_town(tab, "A quiet Sunday")
  expect tab.value("Traffic") == "65"
  tab.press("control+z")
  expect tab.value("Traffic") == "100"
  tab.click("How it works")
  expect tab.is_visible("Pause or play")
}

fn open_by_keys(browser: Str = "tab") -> BrowserTab {
  tab = open_tab("/", browser)
  tab.set_frame_rate(10)
  tab.press("p")
  tab
}

fn numbers_in(text: Text?) -> List<F32> {
  words = (text else "").replace("(", " ").replace(")", " ")
  words.words().filter_map(word => word.to_float()).map(number => F32(number))
}

fn cursor_of(tab: BrowserTab) -> Vec2 {
  numbers = numbers_in(tab.attribute(css(".metered .cursor"), "transform"))
  vec2(numbers[0], numbers[1])
}

// Brings the cursor as near to a point as it will go, while the whole city is in view.
fn steer(tab: BrowserTab, to: Vec2) {
  way = to - cursor_of(tab)
  for (distance, forward, back) in [(way.x, "right", "left"), (way.y, "down", "up")] {
    for _ in 0..(distance.abs() / 4).round().to_int_clamped(0, 100) {
      tab.press(if distance > 0 { forward } else { back })
    }
  }
}

fn enter_at(tab: BrowserTab, at: Vec2) {
  steer(tab, at)
  tab.press("enter")
}

fn line_of(tab: BrowserTab) -> Text { tab.texts(css(".under-cursor[role=status]")).join("") }

test "the keyboard picks a ramp, switches its meter off and removes it" {
  set_time_limit(4m)
  tab = open_by_keys()
  tab_to(tab, "Time")
  for _ in 0..10 {
    tab.press("right")
    wait(200ms)
  }

  expect tab.is_visible("5:30 pm")
  tab_to(tab, canvas(:unmetered))
  var plan = Town.ringtown.plan()
  steer(tab, plan.ramps[0].route().point_at(20))
  expect line_of(tab).starts_with("Northgate ramp")
  tab.press("enter")
  wait(200ms)
  expect tab.is_visible("17 cars just ahead, for a target of 10")

  tab_to(tab, "Meter")
  tab.press("space")
  wait(2s)
  plan.switch_meter(northgate, false)
  expect tab.is_visible("Letting everyone on") and saved_city(tab) == plan

  tab_to(tab, "Remove ramp")
  tab.press("enter")
  plan.remove_ramp(northgate)
  expect saved_city(tab) == plan
}

test "the keyboard builds a city in the meadow, and Escape drops a ramp that's begun" {
  set_time_limit(4m)
  tab = open_by_keys()
  tab_to(tab, "Cities")
  for key in ["enter", "end", "enter"] { tab.press(key) }
  tab_to(tab, canvas(:metered))
  tab.press("3")
  enter_at(tab, point(0.75, 130))
  tab.press("2")
  for at in [point(0.73, 140), point(0.77, 100)] { enter_at(tab, at) }
  tab.press("4")
  enter_at(tab, point(0.25, 60))
  wait(2s)
  one_ramp = saved_city(tab)
  expect one_ramp.ramps.size == 1 and tab.has_text(css(".verdict"), "Nobody takes the freeway yet")

  tab.press("2")
  for at in [point(0.23, 50), point(0.27, 100)] { enter_at(tab, at) }
  wait(2s)
  two_ramps = saved_city(tab)
  expect two_ramps.ramps.size == 2 and tab.has_text(css(".verdict"), "So far")

  enter_at(tab, point(0.4, 70))
  steer(tab, point(0.42, 100))
  tab.press("escape")
  expect saved_city(tab) == two_ramps

  // This would end the stroke if it were still there.
  tab.press("enter")
  tab_to(tab, role(:button, "Undo"))
  tab.press("enter")
  expect saved_city(tab) == one_ramp
}

// All that a tap can change.
fn effects_on(tab: BrowserTab) -> Text {
  city = saved_city(tab)
  uses = city.uses.map(use => use.name).join(" ")
  ramps = city.ramps.map(ramp => "{ramp.cell} {ramp.route().storage()} {ramp.has_meter}").join(" ")
  "{uses} {ramps} {tab.texts(css(".closeup")).join("")}"
}

test "with every tool, Enter does what the pointer does at the same place" {
  set_time_limit(8m)
  (by_keys, by_pointer, tool) = (open_by_keys(), open_by_keys("other"), each(Tool.all))
  untouched = effects_on(by_keys)
  tab_to(by_keys, canvas(:unmetered))
  for tab in [by_keys, by_pointer] { tab.press("{Int(tool) + 1}") }

  // These are in the lake, on a ramp, in a park and among homes.
  for at in [vec2(-4, -8), vec2(-36, -44), vec2(-76, -24), vec2(-60, -36)] {
    enter_at(by_keys, at)
    if tool == :ramp { by_keys.press("enter") }
    drag(by_pointer, :unmetered, at, at)
    expect effects_on(by_keys) == effects_on(by_pointer)
  }

  if tool == :ramp {
    for at in [vec2(-60, 36), vec2(-88, 48)] { enter_at(by_keys, at) }
    drag(by_pointer, :unmetered, vec2(-60, 36), vec2(-88, 48))
  }

  expect effects_on(by_keys) != untouched and effects_on(by_keys) == effects_on(by_pointer)
}

// The top left corner of the square that's sure to be in view, and its width.
fn view_of(tab: BrowserTab) -> (Vec2, F32) {
  box = numbers_in(tab.attribute(css(".metered .captions"), "viewBox"))
  (vec2(box[0], box[1]), box[2])
}

fn is_cursor_in_sight(tab: BrowserTab) -> Bool {
  (corner, width) = view_of(tab)
  offset = (cursor_of(tab) - corner) / width
  0.04 < offset.x < 0.96 and 0.04 < offset.y < 0.96
}

test "plus and minus zoom, and no run of arrows or zooms loses sight of the cursor or edits" {
  set_time_limit(4m)
  tab = open_by_keys()
  tab_to(tab, canvas(:metered))
  tab.press("3")
  for (key, width) in [("+", 166), ("=", 83), ("-", 166), ("-", 332), ("-", 332)] {
    tab.press(key)
    expect view_of(tab).1 == F32(width)
  }

  dice = Dice(u32(each(0..4)))
  for k in 0..20 {
    key = ["+", "+", "-", "0", "left", "right", "up", "down"][dice.of(k).below(8)]
    for _ in 0..(if key.size == 1 { 1 } else { 45 }) {
      tab.press(key)
      expect is_cursor_in_sight(tab)
    }
  }

  expect tab.is_disabled("Undo")
}

test "the picture's keys keep their usual jobs on a slider, a button, a menu and a dialog" {
  set_time_limit(2m)
  tab = open_by_keys()
  tab_to(tab, canvas(:metered))
  tab.press("4")
  steer(tab, vec2(-60, -36))

  tab_to(tab, "Meter target")
  for key in ["right", "up", "up", "left", "+"] { tab.press(key) }
  expect tab.value("Meter target") == "12" and tab.count(css(".cursor")) == 0 and line_of(tab) == ""

  tab_to(tab, role(:button, "Play"))
  tab.press("enter")
  expect tab.is_visible("Pause")

  tab_to(tab, role(:button, "How it works"))
  tab.press("enter")
  for job in ["Move the cursor up", "Use the tool", "Drop the ramp", "Zoom in", "Zoom out"] {
    expect tab.has_text(css(".guide"), job)
  }

  for key in ["down", "+", "escape"] { tab.press(key) }
  expect tab.count(css(".guide")) == 0 and saved_city(tab).uses == Town.ringtown.plan().uses

  tab_to(tab, "Cities")
  for key in ["enter", "down", "enter"] { tab.press(key) }
  expect saved_city(tab) == Town.sunday.plan()

  tab_to(tab, canvas(:metered))
  expect cursor_of(tab) == vec2(-60, -36) and view_of(tab).1 == 332
}

test "a ramp that's begun is dropped by Escape, another tool, leaving the picture or a press" {
  set_time_limit(4m)
  tab = open_by_keys()
  tab_to(tab, canvas(:unmetered))
  tab.press("2")
  enter_at(tab, vec2(-24, 140))
  steer(tab, vec2(-48, 88))
  expect line_of(tab).contains("Enter ends")
  match each(0..4) {
    0 => tab.press("escape")
    1 => for key in ["1", "2"] { tab.press(key) }
    2 => tab.press("tab")
    else => {
      point_at(tab, :unmetered, vec2(0, -130))
      tab.pointer_down()
      tab.press("up")
    }
  }

  expect not line_of(tab).contains("Enter ends")
  tab.press("enter")
  expect saved_city(tab) == Town.ringtown.plan()
}

test "a pointer that passes by, or an Enter that's held, doesn't change the ramp that's being drawn" {
  set_time_limit(4m)
  tab = open_by_keys()
  tab_to(tab, canvas(:metered))
  tab.press("2")
  steer(tab, vec2(-24, 140))
  tab.key_down("enter")
  for _ in 0..3 { tab.key_repeat("enter") }
  tab.key_up("enter")
  steer(tab, vec2(-48, 88))
  point_at(tab, :metered, vec2(90, -40))
  tab.press("enter")
  expect saved_city(tab).ramps[10..].map(ramp => ramp.cell) == [167]
}

test "a click shows no cursor, so Enter only brings it back, and the wheel keeps it in sight" {
  set_time_limit(4m)
  tab = open_by_keys()
  tab_to(tab, canvas(:metered))
  steer(tab, vec2(-60, -36))
  drag(tab, each(Twin.all), vec2(4, 8), vec2(4, 8))
  expect tab.count(css(".cursor")) == 0 and line_of(tab) == ""

  for key in ["4", "enter"] { tab.press(key) }
  expect line_of(tab) == "Homes in Kingsmead" and tab.is_disabled("Undo")

  for _ in 0..8 { tab.scroll_by(canvas(:metered), 0.0, -300.0) }
  expect view_of(tab).1 == 44 and is_cursor_in_sight(tab)
}

test "a ramp shows in both cities while the keyboard is drawing it, and not once it's dropped" {
  set_time_limit(12m)
  tab = open_with_gpu()
  tab_to(tab, canvas(:unmetered))
  for key in ["p", "2"] { tab.press(key) }
  (foot, top) = (vec2(-28, 20), vec2(-88, 48))
  middle = DrawnRamp.between(foot, top).route().point_at(50)
  enter_at(tab, foot)
  steer(tab, top)
  draw(tab)
  for twin in Twin.all { expect color_at(tab, twin, middle).g > 200 }
  tab.press("escape")
  draw(tab)
  for twin in Twin.all { expect color_at(tab, twin, middle).g < 150 }
}

test "in a small window, the page scrolls to keep the cursor clear of the card and the controls" {
  set_time_limit(8m)
  tab = open_by_keys()
  tab.resize(390, 700)
  twin = each(Twin.all)
  tab_to(tab, canvas(twin))
  tab.press("f")
  for y in [140, -140] {
    steer(tab, vec2(0, F32(y)))
    wait(200ms)
    cursor = tab.bounding_box(css(".{twin.name} .cursor"))
    line = tab.bounding_box(css(".under-cursor"))
    expect line.y + line.height < cursor.y
    expect cursor.y + cursor.height < tab.bounding_box(css(".closeup")).y
  }
}
