// Does to the page what a user would. screen.tests reads what comes of it.
import json
import test_tabs { BrowserTab, css, open_tab, wait }
import ./rules/plans { Plan }
import ./screen { time_button, x_of }

// Saves a plan as another tab would. If that isn't heard, this tab has missed the save.
pub fn save_elsewhere(tab: BrowserTab, plan: Plan, is_heard: Bool = true) {
  tab.store(:local, "plan", json.encode(plan), is_heard: is_heard)
}

pub fn open_with(plan: Plan) -> BrowserTab {
  tab = open_tab("/")
  save_elsewhere(tab, plan)
  tab
}

// Types in a field of the job card, and leaves it.
pub fn enter(tab: BrowserTab, field: Str, text: Str) {
  tab.type(field, text)
  tab.press("tab")
}

// Enters a day such as "last Fri", a time or both, on the chosen car's job card.
pub fn enter_time(tab: BrowserTab, label: Str, day: Str = "", time: Str = "") {
  tab.press_in(time_button(label), "enter")
  if not day.is_empty() { tab.type("{label} day", day) }
  if not time.is_empty() { tab.type("{label} time", time) }
  tab.press("enter")
}

// Sets now to a time such as "Tue 09:00".
pub fn set_now(tab: BrowserTab, time: Str) {
  tab.click(css("#set-now"))
  tab.type("Now day", time[..3])
  tab.type("Now time", time[4..])
  tab.click("Set now")

  // Otherwise the next click could be taken for the second half of a double click.
  wait(1s)
}

// Opens "Add car" and fills in its names, but doesn't book the car in.
pub fn begin_new_car(tab: BrowserTab, vehicle: Str, customer: Str) {
  tab.click("Add car")
  tab.type("Vehicle", vehicle)
  tab.type("Customer", customer)
}

// Types as a person does. In a list, that passes through other options, where `type` picks just
// one.
pub fn type_keys(tab: BrowserTab, field: Str, text: Str) {
  tab.focus(field)
  for key in text.chars {
    tab.press(if key == ' ' { "space" } else { "{key}" })
  }
}

// Holds a key down until it has counted as this many presses, and lets go.
pub fn hold(tab: BrowserTab, key: Str, presses: Int) {
  tab.key_down(key)
  for _ in 1..presses { tab.key_repeat(key) }
  tab.key_up(key)
}

// Presses a car's row at a time, and holds the button down.
pub fn press_at(tab: BrowserTab, vehicle: Str, time: Str) {
  tab.point_at(css(".car[aria-label='{vehicle}']"), x_of(tab, time), 30.0)
  tab.pointer_down()
}

// Moves the pointer to a time such as "Tue 15:00", as the ruler has it.
pub fn point_to(tab: BrowserTab, time: Str) {
  tab.point_at(css(".board-rows"), x_of(tab, time), 180.0)
}
