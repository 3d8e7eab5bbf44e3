// What the page keeps in the browser's storage.
import json
import test_tabs { BrowserTab }
import ../plan { Plan }
import ../towns { Town }

// The city that a reload would open.
pub fn saved_city(tab: BrowserTab) -> Plan {
  text = tab.stored(:local, "city") else return Town.ringtown.plan()
  json.try_decode<Plan>(text) else panic("the saved city can't be read")
}

pub fn saved_my_city(tab: BrowserTab) -> Plan? {
  json.try_decode<Plan>(try tab.stored(:local, "my-city"))
}
