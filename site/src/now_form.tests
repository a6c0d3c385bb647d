import test_tabs { css, open_tab, wait }
import ./sample
import ./screen { call_rows, now, saved }
import ./user { enter_time, set_now }

with test_tabs

test "now is one change to undo, can go back, and moves no step" {
  tab = open_tab("/")
  expect now(tab) == "Mon 08:00"
  for time in ["Fri 17:00", "Tue 09:15"] {
    set_now(tab, time)
    expect now(tab) == time and screen.news(tab) == "It’s now {time}."
  }

  expect saved(tab).cars == sample.week.cars
  tab.click("Undo")
  expect now(tab) == "Fri 17:00"
  tab.click("Undo")
  expect now(tab) == "Mon 08:00" and tab.is_disabled("Undo")
}

test "now stays as it was set, through a day, a reload and other changes, until a reset" {
  tab = open_tab("/")
  set_now(tab, "Wed 13:00")
  wait(24h)
  tab.reload()
  enter_time(tab, "Paint", day: "Thu")
  tab.click("Remove the Golf")
  expect now(tab) == "Wed 13:00"
  tab.click("Reset")
  tab.click("Replace")
  expect now(tab) == "Mon 08:00"
}

test "the form offers this week's open hours and closing time, and can be given up" {
  tab = open_tab("/")
  tab.click("Now: Mon 08:00")
  expect tab.texts(css("[aria-label='Now day'] option")) == ["Mon", "Tue", "Wed", "Thu", "Fri"]
  times = tab.texts(css("[aria-label='Now time'] option"))
  expect (times.size, times[0], times[36]) == (37, "08:00", "17:00")
  tab.type("Now day", "Thu")
  if each(true, false) { tab.press("escape") } else { tab.click("Cancel") }
  expect now(tab) == "Mon 08:00" and tab.is_disabled("Undo")
}

test "a click outside closes the form without a word, and it forgets what was picked" {
  tab = open_tab("/")
  tab.click("Now: Mon 08:00")
  tab.type("Now day", "Thu")
  wait(1s)
  tab.point_at(css("dialog"), -50.0, -50.0)
  tab.pointer_down()
  tab.pointer_up()
  expect not tab.is_visible(css("dialog")) and screen.toasts(tab).is_empty()
  expect now(tab) == "Mon 08:00" and tab.is_disabled("Undo")
  wait(1s)
  tab.click("Now: Mon 08:00")
  expect tab.texts(css("dialog option:checked")) == ["Mon", "08:00"]
}

test "Enter in one of the lists doesn't set now, as it would a time on the job card" {
  tab = open_tab("/")
  tab.click("Now: Mon 08:00")
  tab.type("Now day", "Thu")
  tab.press_in("Now day", "enter")
  expect tab.is_visible(css("dialog")) and now(tab) == "Mon 08:00"
}

// As it was saved before the plan had a now.
const older_plan = `{"cars":[{"id":9,"vehicle":"Polo","customer":"Ms Ito","damage":"Roof",`
  + `"repair":{"start":0,"length":24},"primer":{"start":26,"length":8},`
  + `"paint":{"start":36,"length":8},"drying":{"to_move":8,"to_harden":48},`
  + `"reassembly":{"start":72,"length":16},"promise":248}]}`

test "an older plan opens with its cars as they were, on Monday morning" {
  tab = open_tab("/")
  tab.store(:local, "plan", older_plan)
  tab.reload()
  expect now(tab) == "Mon 08:00" and not tab.is_checked("Collected")
  expect screen.steps_of(tab, "Polo")
    == ["Mon 08:00–14:00", "Mon 14:30–16:30", "Tue 08:00–10:00", "Wed 08:00–12:00"]
  expect tab.texts(css(call_rows))
    == ["Ms Ito Polo · Roof Wed 14:00 Wed 12:00 On time It can be picked up from Wed 12:00."]
}
