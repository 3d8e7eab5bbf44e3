// What the page keeps in the browser's storage.
import json
import test_tabs { BrowserTab }
import ../plan { Plan }
import ../towns { Town }

pub table Slot | key: Str {
  city         | "city"
  my_city      | "my-city"
  before       | "before"
}

// This is none if the slot has no city that can be read.
pub fn saved(tab: BrowserTab, slot: Slot) -> Plan? {
  json.try_decode<Plan>(try tab.stored(:local, slot.key))
}

// The city that a reload would open.
pub fn saved_city(tab: BrowserTab) -> Plan {
  if tab.stored(:local, Slot.city.key) is none { return Town.ringtown.plan() }
  saved(tab, :city) else panic("the saved city can't be read")
}

// The page takes this for another tab's change.
pub fn store(tab: BrowserTab, slot: Slot, plan: Plan) {
  tab.store(:local, slot.key, json.encode(plan))
}
