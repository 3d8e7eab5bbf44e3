// Helpers for tests that open the page and look at its pictures.
import json
import shading { Vec2 }
import test_tabs { BrowserTab, TestColor, css, open_blank_tab, open_tab, wait }
import ./comparison { Twin }
import ./plan { Plan }
import ./report { Report }
import ./ring { Cell }
import ./samples
import ./towns { Town }

// The GPU is drawn in software, so it only draws when a test asks to look.
pub fn open_with_gpu() -> BrowserTab {
  tab = open_blank_tab()
  tab.add_gpu()
  tab.resize(1000, 640)
  tab.set_frame_rate(10)
  tab.set_gpu_drawing(false)
  tab.visit("/")
  wait(200ms)
  tab
}

// Draws a single frame.
pub fn draw(tab: BrowserTab) {
  tab.set_gpu_drawing(true)
  wait(100ms)
  tab.set_gpu_drawing(false)
}

pub fn canvas(twin: Twin) -> Text { css(".{twin.name} canvas") }

// Where a point of the city is in a picture, when the whole city is in view.
pub fn pixel_of(tab: BrowserTab, twin: Twin, at: Vec2) -> (F64, F64) {
  box = tab.bounding_box(canvas(twin))
  scale = min(box.width, box.height) / 332.0
  (box.width / 2.0 + F64(at.x) * scale, box.height / 2.0 + F64(at.y) * scale)
}

pub fn color_at(tab: BrowserTab, twin: Twin, at: Vec2) -> TestColor {
  (x, y) = pixel_of(tab, twin, at)
  tab.color_at(canvas(twin), x, y)
}

// The brightest pixel of a patch that's about five units across.
pub fn brightest_near(tab: BrowserTab, twin: Twin, at: Vec2) -> TestColor {
  (x, y) = pixel_of(tab, twin, at)
  colors =
    List.filled_by(49, k => tab.color_at(canvas(twin), x + F64(k % 7 - 3), y + F64(k / 7 - 3)))
  colors.max_by(color => color.r + color.g + color.b) else panic("the patch is empty")
}

// Pauses at a minute of the rush, or at its end if that comes first.
pub fn pause_at(tab: BrowserTab, minute: Int) {
  if tab.is_visible("Pause") { tab.click("Pause") }
  tab.type("Time", "{minute}")
  wait(4s)
}

// A tab with no GPU, for tests that only read the page.
pub fn open_paused(minute: Int) -> BrowserTab {
  tab = open_tab("/")
  tab.set_frame_rate(10)
  pause_at(tab, minute)
  tab
}

// The same with a touch screen, paused where the page opens.
pub fn open_on_phone(width: Int, height: Int) -> BrowserTab {
  tab = open_blank_tab()
  tab.add_touch_screen()
  tab.resize(width, height)
  tab.set_frame_rate(10)
  tab.visit("/")
  tab.press("p")
  tab
}

pub fn choose_town(tab: BrowserTab, title: Str) {
  tab.click("Cities")
  tab.click(title)
  wait(5s)
}

// Whether the page's figures are those of a plan, at a minute of its first evening or a later
// round.
pub fn shows(tab: BrowserTab, plan: Plan, minute: Int, round: Size = 0) -> Bool {
  report = Report.of(samples.played(plan, minute * 10, round))
  tab.texts(css(".verdict")) == [report.verdict()]
    and tab.texts(css(".freeway b")) == Twin.all.map(twin => "{report.census(twin).on_freeway}")
}

pub fn skip_to_result(tab: BrowserTab) {
  tab.click("Skip to the result")
  wait(5s)
}

// Skips to the result, and from there to the start of the next rush.
pub fn go_to_next_rush(tab: BrowserTab) {
  skip_to_result(tab)
  tab.click("Next rush")
  wait(500ms)
}

pub fn point_at(tab: BrowserTab, twin: Twin, at: Vec2) {
  (x, y) = pixel_of(tab, twin, at)
  tab.point_at(canvas(twin), x, y)
}

// Presses at one point of the city and moves to another, without letting go.
pub fn begin_drag(tab: BrowserTab, twin: Twin, from: Vec2, to: Vec2) {
  point_at(tab, twin, from)
  tab.pointer_down()
  point_at(tab, twin, to)
}

pub fn drag(tab: BrowserTab, twin: Twin, from: Vec2, to: Vec2) {
  begin_drag(tab, twin, from, to)
  tab.pointer_up()
  wait(2s)
}

// Two of Ringtown's ramps.
pub const northgate: Cell = 8
pub const tannery: Cell = 97

// Opens the card of one of the ramps that the ready-made cities have.
pub fn tap_ramp(tab: BrowserTab, cell: Cell) {
  ramp = Town.ringtown.plan().ramps.first_where(ramp => ramp.cell == cell) else panic("no ramp")
  drag(tab, :metered, ramp.route().point_at(20), ramp.route().point_at(20))
}

pub fn remove_ramp(tab: BrowserTab, cell: Cell) {
  tap_ramp(tab, cell)
  tab.click("Remove ramp")
  wait(2s)
}

pub fn set_slider(tab: BrowserTab, label: Str, amount: Int) {
  tab.type(label, "{amount}")
  tab.press("tab")
  wait(5s)
}

// The city that a reload would open.
pub fn saved_city(tab: BrowserTab) -> Plan {
  text = tab.stored(:local, "city") else return Town.ringtown.plan()
  json.try_decode<Plan>(text) else panic("the saved city can't be read")
}

pub fn saved_my_city(tab: BrowserTab) -> Plan? {
  json.try_decode<Plan>(try tab.stored(:local, "my-city"))
}

// Opens the week, and waits for all of it to run.
pub fn open_week(tab: BrowserTab) {
  tab.click("The whole week")
  wait(2s)
}

pub fn close_week(tab: BrowserTab) {
  tab.click("Done")
  wait(200ms)
}

// The week's minutes a trip without meters and with, its saving and its wait.
pub fn week_totals(tab: BrowserTab) -> List<Text> { tab.texts(css(".totals dd")) }

pub const ringtown_totals: List<Text> = ["25.0 min", "10.5 min", "saves 14.5 min", "3.7 min"]
