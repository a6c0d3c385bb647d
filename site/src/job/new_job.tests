import test_tabs { BrowserTab, css, open_tab, wait }
import ../rules/cars { Car }
import ../rules/helpers { at }
import ../sample
import ../screen { steps_of }
import ../user { begin_new_car, save_elsewhere, set_now }

with test_tabs

fn fill_in(vehicle: Str, now: Str? = none) -> BrowserTab {
  tab = open_tab("/")
  if now is some(time) { set_now(tab, time) }
  begin_new_car(tab, vehicle, "Ms Ito")
  tab
}

test "a new car gets the first gap in the booth that's long enough for its drying" {
  tab = fill_in(" Mini ")
  tab.type("Arrives", "Tue")
  tab.type("Size of job", "Small")
  tab.type("Finish", "Pearl")
  expect tab.is_visible("It can have the booth Tue 14:00–19:00, and be ready Thu 09:00.")
  tab.double_click("Book it in")
  expect steps_of(tab, "Mini")
    == ["Tue 08:00–11:00", "Tue 11:00–12:00", "Tue 14:00–16:00", "Wed 16:00 – Thu 09:00"]
  expect screen.news(tab) == "The Mini is booked in, and promised for Thu 17:00."
  expect screen.figures(tab)[..2] == ["4", "2 of 7"]
  tab.click("Undo")
  expect tab.count(css(".car")) == 6
}

test "a car with no name, or no room, can't be booked in" {
  expect fill_in("  ").is_disabled("Book it in")
  tab = fill_in("Mini")
  tab.type("Arrives", "next Fri")
  expect tab.is_visible(reports.no_room) and tab.is_disabled("Book it in")
}

test "a form that's given up adds nothing" {
  tab = fill_in("Mini")
  if each(true, false) { tab.press("escape") } else { tab.click("Cancel") }
  expect tab.count(css("dialog")) == 0 and tab.is_disabled("Undo")
}

test "a new car needs a customer, and has the names that were typed" {
  tab = fill_in(" Mini ")
  tab.type("Customer", "  ")
  expect tab.is_disabled("Book it in")
  tab.type("Customer", " Ms Ito ")
  tab.type("Damage (optional)", " Roof ")
  tab.click("Book it in")
  expect ["Vehicle", "Customer", "Damage"].map(field => tab.value(field))
    == ["Mini", "Ms Ito", "Roof"]
}

test "the browser asks before a reload loses a form that has been begun" {
  tab = fill_in("Mini")
  tab.reload()
  expect tab.browser_messages() == ["Leave site?"]
  tab.click("Add car")
  tab.reload()
  expect tab.browser_messages() == ["Leave site?"]
}

test "a form stays open if another tab's save got in first, and can then be booked in" {
  tab = fill_in("Mini")
  polo = Car { ..sample.week.cars[0], vehicle: "Polo" }
  save_elsewhere(tab, sample.week.with_car(polo), is_heard: false)
  tab.click("Book it in")
  expect tab.count(css("dialog")) == 1
  wait(1s)
  tab.click("Book it in")
  expect tab.count(css("dialog")) == 0
  expect tab.is_visible("Mini paint") and tab.is_visible("Polo paint")
}

test "a car can arrive today, which is chosen, or later, and today it starts now" {
  tab = fill_in("Mini", now: "Wed 13:00")
  expect tab.value("Arrives") == "2"
  expect tab.texts(css("dialog .columns > :first-child option"))
    == ["Wed", "Thu", "Fri", "next Mon", "next Tue", "next Wed", "next Thu", "next Fri"]
  tab.type("Size of job", "Small")
  tab.type("Finish", "Solid")
  expect tab.is_visible("It can have the booth Fri 10:30–14:00, and be ready next Mon 10:00.")
  tab.click("Book it in")
  expect steps_of(tab, "Mini")[0] == "Wed 13:00–16:00" and screen.now(tab) == "Wed 13:00"
}

test "a form that's open follows another tab's now" {
  tab = fill_in("Mini")
  tab.type("Arrives", "Tue")
  save_elsewhere(tab, sample.week.at(at("Thu 09:00")))
  expect tab.value("Arrives") == "3"
  tab.click("Book it in")
  expect steps_of(tab, "Mini")[0] == "Thu 09:00–17:00"
}
