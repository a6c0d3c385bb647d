import test_tabs { BrowserTab, css, open_tab }
import ./screen { when }
import ./user { enter_time }

with test_tabs

// Leaves the Golf's paint at Tue 15:00, with a change to undo and one to redo.
fn open_and_click_reset() -> BrowserTab {
  tab = open_tab("/")
  enter_time(tab, "Paint", time: "15:00")
  enter_time(tab, "Paint", day: "Fri")
  tab.click("Undo")
  tab.click("Reset")
  tab
}

test "Reset asks first, and keeping the plan changes nothing" {
  tab = open_and_click_reset()
  expect tab.texts(css("dialog h2")) == ["Replace your plan with the sample week?"]
  expect tab.is_focused("Keep my plan")
  tab.press("ctrl+z")
  match each("escape", "enter", "click") {
    "click" => tab.click("Keep my plan")
    key => tab.press(key)
  }

  expect not tab.is_visible(css("dialog")) and when(tab, "Golf paint") == "Tue 15:00–17:00"
  tab.click("Redo")
  expect when(tab, "Golf paint") == "Fri 15:00–17:00"
  for _ in 0..2 { tab.click("Undo") }
  expect when(tab, "Golf paint") == "Tue 08:00–10:00" and tab.is_disabled("Undo")
}

test "a reload before the answer keeps the plan" {
  tab = open_and_click_reset()
  tab.reload()
  expect when(tab, "Golf paint") == "Tue 15:00–17:00"
}

test "replacing the plan is one change to undo" {
  tab = open_and_click_reset()
  tab.click("Replace")
  expect when(tab, "Golf paint") == "Tue 08:00–10:00"
  if each(true, false) { tab.click("Undo") } else { tab.press("ctrl+z") }
  expect when(tab, "Golf paint") == "Tue 15:00–17:00"
}

test "what another tab did while the question was open comes back with one Undo" {
  office = open_and_click_reset()
  open_tab("/").press_in("Civic paint", "left")
  office.click("Replace")
  office.click("Undo")
  expect when(office, "Civic paint") == "Mon 14:15–16:45"
}
