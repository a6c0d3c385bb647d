// Checks how hours are entered on the job card.
import test_tabs { BrowserTab, open_tab }
import ../sample
import ../screen { saved, steps_of }

with test_tabs

fn hold(tab: BrowserTab, key: Str, presses: Int) {
  tab.key_down(key)
  for _ in 1..presses { tab.key_repeat(key) }
  tab.key_up(key)
}

test "holding Up in a length is one change" {
  tab = open_tab("/")
  tab.focus("Repair length, in hours")
  hold(tab, "up", 11)
  expect tab.value("Repair length, in hours") == "8.75"
  tab.press("tab")
  expect steps_of(tab, "Golf")[0] == "Mon 08:00–16:45"
  expect steps_of(tab, "Golf")[2] == "Tue 09:45–11:45"
  tab.click("Undo")
  expect saved(tab) == sample.week
}
