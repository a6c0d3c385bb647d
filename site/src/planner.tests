import test_tabs { open_tab }
import ./screen { steps_of, when }
import ./user { enter, enter_time, hold }

with test_tabs

test "a move pushes only that car's later steps, and one undo puts them all back" {
  tab = open_tab("/")
  others = ["Civic", "Golf", "Outback", "Corolla", "Transit"]
  (before, others_before) = (steps_of(tab, "F-150"), others.map(car => steps_of(tab, car)))
  tab.press_in("F-150 primer", "shift+right")
  after: List<Text> = [
    "Mon 13:00 – Tue 16:00",
    "Wed 09:00–11:00",
    "Wed 11:00–14:00",
    "Thu 14:00 – Fri 10:00",
  ]
  expect steps_of(tab, "F-150") == after
  expect others.map(car => steps_of(tab, car)) == others_before
  expect screen.news(tab)
    == "The F-150’s primer is now Wed 09:00–11:00. That pushes its paint and reassembly."

  tab.click("Undo")
  expect steps_of(tab, "F-150") == before and tab.is_disabled("Undo")
  tab.click("Redo")
  expect steps_of(tab, "F-150") == after and tab.is_disabled("Redo")
}

test "a key that's held down makes one change" {
  tab = open_tab("/")
  tab.press_in("Golf paint", "right")
  hold(tab, "right", 4)
  expect when(tab, "Golf paint") == "Tue 09:15–11:15"
  tab.press("ctrl+z")
  expect when(tab, "Golf paint") == "Tue 08:15–10:15"
  tab.press("ctrl+shift+z")
  expect when(tab, "Golf paint") == "Tue 09:15–11:15"
}

test "a held key doesn't go on to another step, which one undo would then take back too" {
  tab = open_tab("/")
  other = each("Civic paint", "Golf reassembly")
  tab.focus("Golf paint")
  tab.key_down("right")
  before = when(tab, other)
  tab.click(other)
  tab.key_repeat("right")
  expect when(tab, other) == before
}

test "a key that's still held after an undo moves nothing, since that couldn't be undone" {
  tab = open_tab("/")
  tab.focus("Golf paint")
  tab.key_down("right")
  tab.click("Undo")
  tab.focus("Golf paint")
  tab.key_repeat("right")
  expect when(tab, "Golf paint") == "Tue 08:00–10:00"
}

test "a step that can't go any earlier leaves nothing to undo" {
  tab = open_tab("/")
  tab.press_in("Civic repair", "left")
  tab.press_in("F-150 paint", "shift+left")
  expect tab.is_disabled("Undo")
  tab.press_in("Civic primer", "shift+left")
  expect when(tab, "Civic primer") == "Mon 11:00–13:00"
}

test "a new change after an undo can't be followed by a redo" {
  tab = open_tab("/")
  tab.press_in("Golf paint", "right")
  expect screen.news(tab)
    == "The Golf’s paint is now Tue 08:15–10:15. Its wait goes from 7 h to 6 h 45 min."
  tab.click("Undo")
  tab.press_in("Civic paint", "left")
  expect tab.is_disabled("Redo")
}

test "the plan is still there after a reload, and so is an undo" {
  tab = open_tab("/")
  tab.press_in("Golf paint", "shift+right")
  tab.press("shift+right")
  tab.click("Undo")
  tab.reload()
  expect when(tab, "Golf paint") == "Tue 09:00–11:00"
}

test "two tabs share the plan, and neither can undo the other's work" {
  (office, floor) = (open_tab("/"), open_tab("/"))
  office.press_in("Golf paint", "right")
  floor.press_in("Civic paint", "left")
  for tab in [office, floor] {
    expect when(tab, "Golf paint") == "Tue 08:15–10:15"
    expect when(tab, "Civic paint") == "Mon 14:15–16:45"
  }

  expect office.is_disabled("Undo") and floor.is_enabled("Undo")
}

test "a saved plan that breaks a rule isn't used, and the page says so" {
  set_time_limit(120s)
  tab = open_tab("/")
  tab.press_in("Golf paint", "right")
  saved = tab.stored(:local, "plan") else panic("nothing was saved")
  (good, bad) = each(
    (`"start":0`, `"start":200`),
    (`"start":0`, `"start":-721`),          // A repair would begin over four weeks ago.
    (`"now":32`, `"now":704`),              // It would be next Monday.
    (`"collected":[]`, `"collected":[1]`),  // The Civic would have gone before it was ready.
    (`"id":2`, `"id":1`),
    (`"to_move":8`, `"to_move":99`),
    (`"promise":152`, `"promise":536`),  // From Tuesday at 14:00 to Saturday.
    (`"start":172`, `"start":359`),      // The last reassembly would end after next week.
  )
  tab.store(:local, "plan", saved.replace(good, bad))
  tab.reload()
  expect screen.news(tab) == "The saved plan couldn’t be read, so this is the sample week."
  expect when(tab, "Golf paint") == "Tue 08:00–10:00"
}

test "a tab that missed a save catches up, and doesn't write over it" {
  tab = open_tab("/")
  tab.press_in("Golf paint", "right")
  saved = tab.stored(:local, "plan") else panic("nothing was saved")
  tab.store(:local, "plan", saved.replace("Civic", "Accord"), is_heard: false)
  tab.press("right")
  expect screen.news(tab) == "The plan was changed in another tab."
  expect tab.is_visible("Accord paint") and tab.is_disabled("Undo")
}

test "planning goes on when the browser can't save" {
  tab = open_tab("/")
  tab.set_storage_full(true)
  for _ in 0..3 { tab.press_in("Golf paint", "right") }
  tab.click("Undo")
  expect when(tab, "Golf paint") == "Tue 08:30–10:30"
}

test "a tab that has missed nothing wakes with its plan and its undo, even if it couldn't save" {
  tab = open_tab("/")
  tab.press_in("Golf paint", "right")
  tab.set_storage_full(each(false, true))
  enter_time(tab, "Paint", day: "Fri")
  tab.hide()
  tab.show()
  expect when(tab, "Golf paint") == "Fri 08:15–10:15" and tab.is_enabled("Undo")
}

test "every car can be removed, one to a double click, and a reset can be undone" {
  tab = open_tab("/")
  tab.double_click("Remove the Golf")
  for vehicle in ["Civic", "Outback", "F-150", "Corolla", "Transit"] {
    tab.click("Remove the {vehicle}")
  }

  expect screen.figures(tab) == ["0", "0 of 0", "0 h", "0 h"]
  expect tab.is_visible("There’s nobody to call.")
  tab.click("Reset")
  tab.click("Replace")
  expect when(tab, "Golf paint") == "Tue 08:00–10:00" and tab.is_disabled("Reset")
  tab.click("Undo")
  expect tab.is_visible("No cars are booked in. Add one, or reset to the sample week.")
}

test "removing a car leaves another of the same make" {
  tab = open_tab("/")
  enter(tab, "Vehicle", "Civic")
  tab.click("Remove the Civic (Mr Brandt)")
  expect when(tab, "Civic paint") == "Mon 14:30–17:00" and screen.figures(tab)[1] == "2 of 5"
}
