// What all of the dialogs have in common.
import test_tabs { BrowserTab, becomes_true, css, wait }
import ../samples { village }
import ../viewer/saves { store }
import ../viewer/steps { open_on_phone, tab_to }

with test_tabs

fn is_in_sight(tab: BrowserTab, target: Str) -> Bool {
  (box, dialog) = (tab.bounding_box(target), tab.bounding_box(css("dialog")))
  max(dialog.y, 0.0) <= box.y and box.y + box.height <= dialog.y + dialog.height
}

test "on a phone, the guide and the study open at their titles" {
  set_time_limit(4m)
  tab = open_on_phone(390, 750)
  tab.tap(each("How it works", "When do meters help?"))
  wait(300ms)
  expect is_in_sight(tab, css("dialog h2"))
}

// The week's title stays in sight as it scrolls, so this also looks at what comes next.
fn is_at_start(tab: BrowserTab) -> Bool {
  title = tab.bounding_box(css("dialog h2"))
  next = tab.bounding_box(css("dialog > :nth-child(2)"))
  is_in_sight(tab, css("dialog h2")) and next.y >= title.y + title.height
}

test "at any size, every dialog opens at its title each time, and the keyboard can close it" {
  set_time_limit(8m)
  (width, height) = each((390, 750), (844, 390), (320, 568), (1280, 800))
  tab = open_on_phone(width, height)
  store(tab, :city, village(1))
  for opener in ["How it works", "When do meters help?", "The whole week"] {
    tab.tap(opener)
    expect is_at_start(tab)
    expect becomes_true(60s, () => not tab.has_text(css("dialog"), "Running"))
    expect is_at_start(tab)

    tab.scroll_by(css("dialog"), 0.0, 5000.0)
    wait(1s)
    if height < 800 { expect not is_at_start(tab) }
    tab.press("escape")
    expect tab.count(css("dialog")) == 0 and tab.is_focused(opener)

    tab.press("enter")
    expect is_at_start(tab)
    tab_to(tab, "Done", most_presses: 20)
    expect is_in_sight(tab, "Done")
    tab.press("enter")
    expect tab.count(css("dialog")) == 0
  }
}
