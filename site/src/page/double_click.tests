import test_tabs { BrowserTab, css, wait }
import ../layout { point }
import ../samples { village }
import ../towns { Town }
import ../viewer/pixels { canvas }
import ../viewer/readings { averages }
import ../viewer/ringtown { tannery }
import ../viewer/saves { saved_city }
import ../viewer/steps {
  choose_town, drag, open_city, open_on_phone, open_paused, open_week, remove_ramp, set_slider,
  skip_to_result, tap_ramp,
}

with test_tabs

fn middle_of(tab: BrowserTab, target: Str) -> (F64, F64) {
  box = tab.bounding_box(target)
  (box.x + box.width / 2.0, box.y + box.height / 2.0)
}

// Clicks or taps a point of the window, where something of `within` has to be.
fn press_at(tab: BrowserTab, at: (F64, F64), within: Str = css("main"), by_touch: Bool = false) {
  box = tab.bounding_box(within)
  if by_touch {
    tab.finger_down(within, at.0 - box.x, at.1 - box.y)
    tab.finger_up()
  } else {
    tab.point_at(within, at.0 - box.x, at.1 - box.y)
    tab.pointer_down()
    tab.pointer_up()
  }
}

fn is_untouched(tab: BrowserTab) -> Bool {
  saved_city(tab) == Town.ringtown.plan() and tab.is_disabled("Undo")
}

test "a rush that's double-clicked with the Ramp tool in hand ends as its row says" {
  set_time_limit(4m)
  tab = open_paused(50)
  tab.click("Ramp")
  open_week(tab)
  tab.double_click("Day 2 morning")
  wait(200ms)
  skip_to_result(tab)
  expect averages(tab) == ["37.1", "10.9"] and is_untouched(tab)
}

test "a double click in the study paints nothing, and a click a second later does" {
  set_time_limit(4m)
  tab = open_paused(50)
  tab.click("Park")
  tab.click("When do meters help?")
  wait(1s)
  tab.double_click(css(".setting", text: "100%"))
  wait(1s)
  expect tab.count(css("dialog")) == 0 and is_untouched(tab)
  drag(tab, :metered, point(0.66, 71.5), point(0.66, 71.5))
  expect saved_city(tab).uses != Town.ringtown.plan().uses
}

test "on a phone, a double tap in the week paints nothing, and a tap a second later does" {
  set_time_limit(4m)
  tab = open_on_phone(390, 750)
  tab.click("Park")
  open_week(tab)
  at = middle_of(tab, "Day 3 morning")
  tab.tap("Day 3 morning")
  press_at(tab, at, by_touch: true)
  wait(1s)
  expect tab.is_visible("Day 3, morning") and is_untouched(tab)
  press_at(tab, at, by_touch: true)
  expect saved_city(tab).uses != Town.ringtown.plan().uses
}

test "a double click under Cities costs no drawing" {
  set_time_limit(4m)
  tab = open_paused(50)
  remove_ramp(tab, tannery)
  tab.click("Ramp")
  tab.click("Cities")
  tab.double_click("Ringtown")
  wait(1s)
  expect saved_city(tab) == Town.ringtown.plan()

  choose_town(tab, "A quiet Sunday")
  tab.reload()
  choose_town(tab, "My city")
  skip_to_result(tab)
  expect saved_city(tab).ramps.size == 9 and averages(tab) == ["18.3", "9.3"]
}

// Every way that a click makes something go, and so uncovers what was behind it.
type Closer =
  | week_row
  | week_follow
  | week_done
  | study_row
  | study_done
  | guide_done
  | backdrop_over_picture
  | backdrop_over_slider
  | backdrop_over_undo
  | backdrop_over_timeline
  | menu_item
  | beside_menu
  | menu_button
  | card_close
  | card_remove
  | whole_city

// Opens the thing with a tool in hand, and returns where to click and what's there.
fn Closer.open(self, tab: BrowserTab) -> ((F64, F64), Text) {
  target: Text = match self {
    :week_row => "Day 2 morning"
    :week_follow => css(".worst-off button")
    :week_done | :study_done | :guide_done => "Done"
    :study_row => css(".setting", text: "90%")
    :backdrop_over_picture | :beside_menu => css(".unmetered h2")
    :backdrop_over_slider => "Wait limit"
    :backdrop_over_undo => "Undo"
    :backdrop_over_timeline => "Time"
    :menu_item => "Getaway Friday"
    :menu_button => "Cities"
    :card_close => "Close"
    :card_remove => "Remove ramp"
    :whole_city => "Whole city"
  }

  if self is :card_close | :card_remove { tap_ramp(tab, tannery) }
  tab.click(if self == :week_follow { "Look" } else { "Ramp" })
  match self {
    :week_row | :week_follow | :week_done => open_week(tab)
    :study_row | :study_done => tab.click("When do meters help?")
    :menu_item | :beside_menu | :menu_button => tab.click("Cities")
    :card_close | :card_remove => {}
    :whole_city => tab.scroll_by(canvas(:metered), 0.0, -100.0)
    else => tab.click("How it works")
  }

  wait(1s)
  (middle_of(tab, target), if tab.count(css("dialog")) > 0 { css("dialog") } else { css("main") })
}

// All that a stray press could change, but for the moment, which a rush that's picked moves on.
fn state_of(tab: BrowserTab) -> List<Text> {
  moment = if tab.is_visible("Play") { tab.texts(css(".clock")) } else { [] }
  ["city", "my-city"].map(key => tab.stored(:local, key) else "")
    + tab.texts(css("output, [aria-pressed=true], .closeup h3, dialog h2, [role=menu]"))
    + tab.texts(css("button:focus"))
    + moment
}

test "wherever a click closes something, the rest of a double or triple click does nothing" {
  set_time_limit(6m)
  (closer, by_touch) = (each(Closer.all), each(false, true))
  tab = open_city(village(1), minute: 10)
  set_slider(tab, "Meter target", 3)
  (at, within) = closer.open(tab)
  press_at(tab, at, within, by_touch: by_touch)
  wait(200ms)
  after_one = state_of(tab)

  // A hand doesn't come back to quite the same spot.
  for drift in [0.0, if by_touch { 10.0 } else { 2.0 }] {
    press_at(tab, (at.0 + drift, at.1), by_touch: by_touch)
    wait(250ms)
    expect state_of(tab) == after_one
  }

  // There is something behind, and it works again once a second has passed.
  wait(300ms)
  press_at(tab, at, by_touch: by_touch)
  wait(200ms)
  expect state_of(tab) != after_one
}
