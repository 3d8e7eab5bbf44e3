// How the dialogs open and close, and what the rush does behind each.
import test_tabs { BrowserTab, becomes_true, css, wait }
import ../samples { village }
import ../viewer/readings { clock_on, time_on }
import ../viewer/saves { store }
import ../viewer/steps { open_city, open_on_phone, open_paused, tab_to }

with test_tabs

fn is_in_sight(tab: BrowserTab, target: Str) -> Bool {
  (box, dialog) = (tab.bounding_box(target), tab.bounding_box(css("dialog")))
  max(dialog.y, 0.0) <= box.y and box.y + box.height <= dialog.y + dialog.height
}

test "on a phone, the guide and the study open at their titles" {
  set_time_limit(4m)
  tab = open_on_phone(390, 750)
  tab.tap(each("How it works", "When do meters help?"))
  wait(300ms)
  expect is_in_sight(tab, css("dialog h2"))
}

// The week's title stays in sight as it scrolls, so this also looks at what comes next.
fn is_at_start(tab: BrowserTab) -> Bool {
  title = tab.bounding_box(css("dialog h2"))
  next = tab.bounding_box(css("dialog > :nth-child(2)"))
  is_in_sight(tab, css("dialog h2")) and next.y >= title.y + title.height
}

test "at any size, every dialog opens at its title each time, and the keyboard can close it" {
  set_time_limit(8m)
  (width, height) = each((390, 750), (844, 390), (320, 568), (1280, 800))
  tab = open_on_phone(width, height)
  store(tab, :city, village(1))
  for opener in ["How it works", "When do meters help?", "The whole week"] {
    tab.tap(opener)
    expect is_at_start(tab)
    expect becomes_true(60s, () => not tab.has_text(css("dialog"), "Running"))
    expect is_at_start(tab)

    tab.scroll_by(css("dialog"), 0.0, 5000.0)
    wait(1s)
    if height < 800 { expect not is_at_start(tab) }
    tab.press("escape")
    expect tab.count(css("dialog")) == 0 and tab.is_focused(opener)

    tab.press("enter")
    expect is_at_start(tab)
    tab_to(tab, "Done", most_presses: 20)
    expect is_in_sight(tab, "Done")
    tab.press("enter")
    expect tab.count(css("dialog")) == 0
  }
}

test "the rush waits for the study and the week, but goes on behind the guide" {
  set_time_limit(4m)
  tab = open_paused(60)
  tab.click("Play")
  for (opener, time) in [
    ("When do meters help?", "5:30 pm"),
    ("The whole week", "5:30 pm"),
    ("How it works", "5:38 pm"),
  ] {
    tab.click(opener)
    wait(10s)
    expect tab.texts(css("dialog h2")) == [opener] and time_on(tab) == time
    tab.click("Done")
  }
}

test "at any speed, the rush waits while the study is open, and then goes on" {
  set_time_limit(4m)
  tab = open_paused(10)
  tab.click(each("¼×", "1×", "4×"))
  tab.click("When do meters help?")
  opened_at = clock_on(tab)
  wait(8s)
  expect clock_on(tab) == opened_at
  if each(true, false) { tab.click("Done") } else { tab.press("escape") }
  wait(8s)
  expect clock_on(tab) != opened_at
}

test "the rush waits while the week is open, even at its result, and then goes on" {
  set_time_limit(4m)
  tab = open_city(village(1), minute: each(10, 150))
  tab.click("4×")
  tab.click("The whole week")
  opened_at = clock_on(tab)
  wait(20s)
  expect clock_on(tab) == opened_at
  if each(true, false) { tab.click("Done") } else { tab.press("escape") }
  wait(14s)
  expect clock_on(tab) != opened_at
}
