// Checks the way into next week.
import test_tabs { BrowserTab, css, open_tab, wait }
import ./rules/helpers { at }
import ./sample
import ./screen { call_rows, drawn, now, when }
import ./user { point_to, press_at, save_elsewhere, set_now }

with test_tabs

fn start_next_week(tab: BrowserTab) {
  tab.click("Start next week")
  tab.click("Go to next week")
  wait(1s)
}

// Four cars have gone, the Corolla is late, and the Transit will be in the booth all weekend.
fn open_on_friday_evening() -> BrowserTab {
  tab = open_tab("/")
  for offer in ["Move the Golf’s paint to Tue 15:00", "Move the F-150’s reassembly to Thu 13:00"] {
    tab.click(offer)
    wait(1s)
  }

  press_at(tab, "Transit", "Thu 15:15")
  point_to(tab, "Fri 14:15")
  tab.pointer_up()
  for field in ["The full cure, in hours", "Drying in the booth, in hours"] {
    tab.type(field, "72")
    tab.press("enter")
  }

  set_now(tab, "Fri 17:00")
  for vehicle in ["Civic", "Golf", "Outback", "F-150"] {
    tab.click("Open the {vehicle}’s job card")
    tab.click("Collected")
  }

  tab
}

test "starting next week asks first, and is one change to undo" {
  set_time_limit(120s)
  tab = open_on_friday_evening()
  friday = tab.stored(:local, "plan")
  tab.click("Start next week")
  expect tab.has_text(css("dialog"), "4 cars leave and 2 carry over.")
  expect tab.is_focused("Stay in this week")
  tab.press("escape")
  expect tab.stored(:local, "plan") == friday and screen.figures(tab)[..2] == ["3", "4 of 6"]

  start_next_week(tab)
  expect now(tab) == "Mon 08:00" and screen.figures(tab)[..2] == ["3", "0 of 2"]
  tab.click("Undo")
  expect now(tab) == "Fri 17:00" and tab.count(css(".car")) == 6
  expect tab.count(css(".collected")) == 4 and tab.stored(:local, "plan") == friday
}

test "the cars that carry over keep their times, their clashes and their hold on the booth" {
  set_time_limit(120s)
  tab = open_on_friday_evening()
  start_next_week(tab)
  tab.reload()
  expect tab.texts(css(call_rows))[0]
    == "Dr Nair Corolla · Hood and fender last Thu 16:00 last Fri 12:00 Late Apologize. It’s ready now."
  expect tab.texts(css("#row-5 .track"))
    == ["Nothing to draw this week. Its times are on the job card."]

  tab.click("Open the Transit’s job card")
  expect screen.time_on_card(tab, "Paint") == "last Fri 14:00"
  expect tab.texts(css(".outcome"))[2..4] == ["ends last Fri 17:00", "out Mon 17:00"]
  expect drawn(tab, ".booking") == ["Mon 08:00 to Mon 17:00"]
  expect tab.texts(css(".remedy"))[..2] == [
    "Too late to replan. Correct the job card if it went differently.",
    "Move the Transit’s reassembly to Tue 08:00, to be ready Tue 10:00",
  ]

  tab.click("Add car")
  tab.type("Size of job", "Small")
  tab.type("Finish", "Solid")
  expect tab.value("Arrives") == "0"
  expect tab.is_visible("It can have the booth Tue 08:00–11:30, and be ready Wed 09:00.")
}

test "times go back four weeks, and a fifth is refused with the cars' names" {
  tab = open_tab("/")
  for _ in 0..4 { start_next_week(tab) }
  expect tab.count(css(".car")) == 6 and tab.count(css(".clash")) == 4
  expect tab.texts(css(".ready"))[0] == "Ready Tue 4 weeks ago 12:00"
  saved = tab.stored(:local, "plan")
  tab.click("Start next week")
  expect screen.toasts(tab) == [
    "Next week can’t start, since times go back four weeks at most, and the Civic, the Golf, the Outback, the F-150, the Corolla and the Transit would carry older ones over.",
  ]
  expect tab.count(css("dialog")) == 0 and tab.stored(:local, "plan") == saved
}

test "two tabs that both agree start only one week" {
  (office, floor) = (open_tab("/"), open_tab("/"))
  for tab in [office, floor] { tab.click("Start next week") }
  for tab in [office, floor] { tab.click("Go to next week") }
  for tab in [office, floor] { expect tab.texts(css(".ready"))[0] == "Ready last Tue 12:00" }
  expect screen.toasts(floor)
    == ["The plan was changed in another tab. Check it, and start next week again."]
}

test "a tick that another tab makes while the question is open doesn't send its car away unasked" {
  tab = open_tab("/")
  tab.click("Start next week")
  ticked = sample.week.at(at("Tue 12:00")).with_tick(1, true)
  save_elsewhere(tab, ticked, is_heard: each(true, false))
  tab.click("Go to next week")
  expect now(tab) == "Tue 12:00" and when(tab, "Civic paint") == "Mon 14:30–17:00"
}
