import test_tabs { BrowserTab, css, wait }
import ../layout { point }
import ../viewer { choose_town, drag, open_paused, pause_at, shows }

with test_tabs

test "the city is still there after a reload" {
  tab = open_paused(20)
  choose_town(tab, "One office park")
  tab.reload()
  pause_at(tab, 40)
  expect shows(tab, Town.office_park.plan(), 40)
}
