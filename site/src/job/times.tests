// Checks how a day and a time are entered on the job card.
import test_tabs { BrowserTab, css, open_tab }
import ../sample
import ../screen { saved, steps_of }

with test_tabs

// Types each part, which is the day or the time, and then presses Enter.
fn enter_by_keys(tab: BrowserTab, label: Str, parts: [(Str, Str)]) {
  for (part, text) in parts { screen.type_keys(tab, "{label} {part}", text) }
  tab.press("enter")
}

test "typing an earlier time for the paint moves only the paint, as one change" {
  tab = open_tab("/")
  tab.click("Open the Civic’s job card")
  is_collected = each(false, true)
  if is_collected {
    screen.set_now(tab, "Tue 13:00")
    tab.click("Collected")
  }

  before = saved(tab)
  enter_by_keys(tab, "Paint", [("time", "14:00")])
  expect steps_of(tab, "Civic")[2..] == ["Mon 14:00–16:30", "Tue 08:00–12:00"]
  expect tab.count(css(".clash")) == 4 and tab.is_checked("Collected") == is_collected
  tab.click("Undo")
  expect saved(tab) == before
}

test "a new day and a new time are one move, in either order" {
  tab = open_tab("/")
  tab.click("Open the Corolla’s job card")
  day = ("day", "Thu")
  time = ("time", "08:00")
  enter_by_keys(tab, "Primer", each([day, time], [time, day]))
  expect steps_of(tab, "Corolla")[1..] == ["Thu 08:00–10:00", "Thu 10:00–12:30", "Fri 08:00–12:00"]
  expect tab.count(css(".clash")) == 4 and screen.toasts(tab).is_empty()
  tab.click("Undo")
  expect saved(tab) == sample.week
}

test "typing a day that's too early for a step says so, and moves nothing" {
  tab = open_tab("/")
  tab.click("Open the Corolla’s job card")
  enter_by_keys(tab, "Primer", [("day", "Tue")])
  expect screen.toasts(tab) == ["Primer can’t start until the step before it has ended."]
  expect saved(tab) == sample.week and tab.is_disabled("Undo")
}
