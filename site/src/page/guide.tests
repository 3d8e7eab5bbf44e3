import test_tabs { css }
import ../viewer/steps { open_paused }

with test_tabs

test "the guide explains the wait limit, and says that some will wait longer" {
  tab = open_paused(0)
  tab.click("How it works")
  for words in ["“Wait limit”", "six cars a minute", "Some cars will still wait longer."] {
    expect tab.has_text(css(".guide"), words)
  }
}

test "the guide tells of the week" {
  tab = open_paused(0)
  tab.click("How it works")
  expect tab.has_text(css(".guide p"), "“The whole week”")
}
