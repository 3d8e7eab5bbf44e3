// What a person does at the page. A step waits for the page to catch up, if there's need.
import shading { Vec2 }
import test_tabs { BrowserTab, css, open_blank_tab, open_tab, wait }
import ../comparison { Twin }
import ../plan { Plan }
import ../ring { Cell }
import ../towns { Town }
import ./pixels { canvas, pixel_of }
import ./saves { store }

// Pauses at a minute of the rush, or at its end if that comes first.
pub fn pause_at(tab: BrowserTab, minute: Int) {
  if tab.is_visible("Pause") { tab.click("Pause") }
  tab.type("Time", "{minute}")
  wait(4s)
}

// A tab with no GPU, for tests that only read the page.
pub fn open_paused(minute: Int) -> BrowserTab {
  tab = open_tab("/")
  tab.set_frame_rate(10)
  pause_at(tab, minute)
  tab
}

// The same, with another city in Ringtown's place.
pub fn open_city(plan: Plan, minute: Int = 0) -> BrowserTab {
  tab = open_paused(minute)
  store(tab, :city, plan)
  wait(2s)
  tab
}

// A tab with no GPU and a touch screen, paused where the page opens.
pub fn open_on_phone(width: Int, height: Int) -> BrowserTab {
  tab = open_blank_tab()
  tab.add_touch_screen()
  tab.resize(width, height)
  tab.set_frame_rate(10)
  tab.visit("/")
  tab.press("p")
  tab
}

pub fn choose_town(tab: BrowserTab, title: Str) {
  tab.click("Cities")
  tab.click(title)
  wait(5s)
}

pub fn skip_to_result(tab: BrowserTab) {
  tab.click("Skip to the result")
  wait(5s)
}

// Skips to the result, and from there to the start of the next rush.
pub fn go_to_next_rush(tab: BrowserTab) {
  skip_to_result(tab)
  tab.click("Next rush")
  wait(500ms)
}

pub fn point_at(tab: BrowserTab, twin: Twin, at: Vec2) {
  (x, y) = pixel_of(tab, twin, at)
  tab.point_at(canvas(twin), x, y)
}

// Presses at one point of the city and moves to another, without letting go.
pub fn begin_drag(tab: BrowserTab, twin: Twin, from: Vec2, to: Vec2) {
  point_at(tab, twin, from)
  tab.pointer_down()
  point_at(tab, twin, to)
}

pub fn drag(tab: BrowserTab, twin: Twin, from: Vec2, to: Vec2) {
  begin_drag(tab, twin, from, to)
  tab.pointer_up()
  wait(2s)
}

// Opens the card of one of the ramps that the ready-made cities have.
pub fn tap_ramp(tab: BrowserTab, cell: Cell) {
  ramp = Town.ringtown.plan().ramps.first_where(ramp => ramp.cell == cell) else panic("no ramp")
  drag(tab, :metered, ramp.route().point_at(20), ramp.route().point_at(20))
}

pub fn remove_ramp(tab: BrowserTab, cell: Cell) {
  tap_ramp(tab, cell)
  tab.click("Remove ramp")
  wait(2s)
}

// The tab needs a GPU, since the notice that there's none covers one of the ramps.
pub fn switch_off_every_meter(tab: BrowserTab) {
  for ramp in Town.ringtown.plan().ramps {
    tap_ramp(tab, ramp.cell)
    tab.click("Meter")
  }
}

// Returns the title of their card.
pub fn follow_a_driver(tab: BrowserTab) -> ignorable Text {
  tab.click("Follow a driver")
  wait(200ms)
  tab.texts(css(".closeup h3"))[0]
}

pub fn set_slider(tab: BrowserTab, label: Str, amount: Int) {
  tab.type(label, "{amount}")
  tab.press("tab")
  wait(5s)
}

// Puts a finger on one part of a slider's track, and slides it to another without lifting it.
pub fn slide(tab: BrowserTab, label: Str, from: F64, to: F64) {
  track = tab.bounding_box(label)
  tab.finger_down(label, track.width * from, track.height / 2.0)
  tab.finger_move(label, track.width * to, track.height / 2.0)
}

// Opens the week, and waits for all of it to run.
pub fn open_week(tab: BrowserTab) {
  tab.click("The whole week")
  wait(2s)
}

pub fn close_week(tab: BrowserTab) {
  tab.click("Done")
  wait(200ms)
}

pub fn keep_as_before(tab: BrowserTab) {
  open_week(tab)
  tab.click("Keep as before")
  close_week(tab)
}

// Presses Tab until a control has the focus.
pub fn tab_to(tab: BrowserTab, target: Str, most_presses: Int = 40) {
  for _ in 0..most_presses {
    if tab.is_focused(target) { return }
    tab.press("tab")
  }

  expect tab.is_focused(target)
}
