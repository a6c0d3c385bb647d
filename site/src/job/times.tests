// Checks how a day and a time are entered on the job card.
import random
import test_tabs { BrowserTab, css, open_tab }
import ../rules/cars { Car, Step }
import ../rules/helpers { at, shop }
import ../sample
import ../screen { saved, steps_of }

with test_tabs

// Types each part, which is the day or the time, and then presses Enter.
fn enter_by_keys(tab: BrowserTab, label: Str, parts: [(Str, Str)]) {
  for (part, text) in parts { screen.type_keys(tab, "{label} {part}", text) }
  tab.press("enter")
}

test "typing an earlier time for the paint moves only the paint, as one change" {
  tab = open_tab("/")
  tab.click("Open the Civic’s job card")
  is_collected = each(false, true)
  if is_collected {
    screen.set_now(tab, "Tue 13:00")
    tab.click("Collected")
  }

  before = saved(tab)
  enter_by_keys(tab, "Paint", [("time", "14:00")])
  expect steps_of(tab, "Civic")[2..] == ["Mon 14:00–16:30", "Tue 08:00–12:00"]
  expect tab.count(css(".clash")) == 4 and tab.is_checked("Collected") == is_collected
  tab.click("Undo")
  expect saved(tab) == before
}

test "a new day and a new time are one move, in either order" {
  tab = open_tab("/")
  tab.click("Open the Corolla’s job card")
  day = ("day", "Thu")
  time = ("time", "08:00")
  enter_by_keys(tab, "Primer", each([day, time], [time, day]))
  expect steps_of(tab, "Corolla")[1..] == ["Thu 08:00–10:00", "Thu 10:00–12:30", "Fri 08:00–12:00"]
  expect tab.count(css(".clash")) == 4 and screen.toasts(tab).is_empty()
  tab.click("Undo")
  expect saved(tab) == sample.week
}

test "typing a day that's too early for a step says so, and moves nothing" {
  tab = open_tab("/")
  tab.click("Open the Corolla’s job card")
  enter_by_keys(tab, "Primer", [("day", "Tue")])
  expect screen.toasts(tab) == ["Primer can’t start until the step before it has ended."]
  expect saved(tab) == sample.week and tab.is_disabled("Undo")
}

const days = ["last Fri", "Mon", "Tue", "Wed", "Thu", "Fri", "next Tue", "next Fri"]
const times = ["08:00", "09:15", "12:30", "14:00", "16:45"]

test "whatever is picked on the way, an entry is one move to where it ends, and one Undo" {
  set_time_limit(120s)
  tab = open_tab("/")
  var dice = random.new(1)
  for car in sample.week.cars {
    tab.focus("Open the {car.vehicle}’s job card")

    // After the steps comes the promise.
    for line in 0..=Step.all.size {
      step = Step.all.get(line)
      label = step?.title else "Pickup"
      var day = "", time = ""
      while day.is_empty() or time.is_empty() or dice.below(3) > 0 {
        if dice.below(2) == 0 {
          day = days[dice.below(days.size)]
          tab.type("{label} day", day)
        } else {
          time = times[dice.below(times.size)]
          tab.type("{label} time", time)
        }
      }

      expect saved(tab) == sample.week
      tab.press("enter")
      changed = if step is some(moved) {
        car.with_start(moved, shop("{day} {time}")) else car
      } else {
        Car { ..car, promise: at("{day} {time}") }
      }

      expect saved(tab) == sample.week.with_car(changed)
      tab.press("ctrl+z")
      expect saved(tab) == sample.week and tab.is_disabled("Undo")
    }
  }
}
