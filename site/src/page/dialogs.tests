// What all of the dialogs have in common.
import test_tabs { BrowserTab, css, wait }
import ../viewer { open_on_phone }

with test_tabs

fn is_in_sight(tab: BrowserTab, target: Str) -> Bool {
  (box, dialog) = (tab.bounding_box(target), tab.bounding_box(css("dialog")))
  max(dialog.y, 0.0) <= box.y and box.y + box.height <= dialog.y + dialog.height
}

test "on a phone, the guide and the study open at their titles" {
  set_time_limit(4m)
  tab = open_on_phone(390, 750)
  tab.tap(each("How it works", "When do meters help?"))
  wait(300ms)
  expect is_in_sight(tab, css("dialog h2"))
}
