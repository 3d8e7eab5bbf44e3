// Reads the page's words and figures.
import test_tabs { BrowserTab, css }
import ../comparison { Twin }
import ../plan { Plan }
import ../report { Report }
import ../samples { played }

// Whether the page's figures are those of a plan, at a minute of its first evening or a later
// round.
pub fn shows(tab: BrowserTab, plan: Plan, minute: Int, round: Size = 0) -> Bool {
  report = Report.of(played(plan, minute * 10, round))
  tab.texts(css(".verdict")) == [report.verdict()]
    and tab.texts(css(".freeway b")) == Twin.all.map(twin => "{report.census(twin).on_freeway}")
}

// The week's minutes a trip without meters and with, its saving and its wait.
pub fn week_totals(tab: BrowserTab) -> List<Text> { tab.texts(css(".totals dd")) }
