// Reads the page's words and figures.
import test_tabs { BrowserTab, css }
import ../comparison { Twin }
import ../plan { Plan }
import ../report { Report }
import ../samples { played }

// Whether the page's figures are those of a plan, at a minute of its first evening or a later
// round.
pub fn shows(tab: BrowserTab, plan: Plan, minute: Int, round: Size = 0) -> Bool {
  report = Report.of(played(plan, minute * 10, round))
  tab.texts(css(".verdict")) == [report.verdict()]
    and tab.texts(css(".freeway b")) == Twin.all.map(twin => "{report.census(twin).on_freeway}")
}

// The time, such as "5:30 pm".
pub fn time_on(tab: BrowserTab) -> Text { tab.texts(css(".clock b")).join("") }

// The time and the rush, such as "5:30 pm, Day 1, evening".
pub fn clock_on(tab: BrowserTab) -> Text { tab.texts(css(".clock > *")).join(", ") }

// The minutes a trip in the middle of each picture, without meters and then with.
pub fn averages(tab: BrowserTab) -> List<Text> { tab.texts(css(".average")) }

// The words beside Traffic, Meter target and Wait limit.
pub fn slider_readings(tab: BrowserTab) -> List<Text> { tab.texts(css("output")) }

// The week's minutes a trip without meters and with, its saving and its wait.
pub fn week_totals(tab: BrowserTab) -> List<Text> { tab.texts(css(".totals dd")) }

// A rush's title, its minutes a trip without meters and with, and its saving.
pub fn week_row(tab: BrowserTab, round: Size) -> List<Text> {
  tab.texts(css(".rushes tbody td"))[round * 4..][..4]
}

// The line that describes the before, if there is one.
pub fn about_before(tab: BrowserTab) -> List<Text> { tab.texts(css(".before-after h3 small")) }
