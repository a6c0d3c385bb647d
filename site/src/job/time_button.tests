// Checks how a day and a time are entered on the job card.
import random
import test_tabs { BrowserTab, css, open_tab, wait }
import ../rules/cars { Car, Step }
import ../rules/helpers { at, shop }
import ../sample
import ../screen { saved, steps_of, time_button }
import ../user { hold, set_now, type_keys }

with test_tabs

// Types each part, which is the day or the time, and then presses Enter.
fn enter_by_keys(tab: BrowserTab, label: Str, parts: [(Str, Str)]) {
  tab.press_in(time_button(label), "enter")
  for (part, text) in parts { type_keys(tab, "{label} {part}", text) }
  tab.press("enter")
}

test "typing an earlier time for the paint moves only the paint, as one change" {
  tab = open_tab("/")
  tab.click("Open the Civic’s job card")
  is_collected = each(false, true)
  if is_collected {
    set_now(tab, "Tue 13:00")
    tab.click("Collected")
  }

  before = saved(tab)
  enter_by_keys(tab, "Paint", [("time", "14:00")])
  expect steps_of(tab, "Civic")[2..] == ["Mon 14:00–16:30", "Tue 08:00–12:00"]
  expect tab.count(css(".clash")) == 4 and tab.is_checked("Collected") == is_collected
  tab.click("Undo")
  expect saved(tab) == before
}

test "a new day and a new time are one move, in either order" {
  tab = open_tab("/")
  tab.click("Open the Corolla’s job card")
  day = ("day", "Thu")
  time = ("time", "08:00")
  enter_by_keys(tab, "Primer", each([day, time], [time, day]))
  expect steps_of(tab, "Corolla")[1..] == ["Thu 08:00–10:00", "Thu 10:00–12:30", "Fri 08:00–12:00"]
  expect tab.count(css(".clash")) == 4 and screen.toasts(tab).is_empty()
  tab.click("Undo")
  expect saved(tab) == sample.week
}

test "typing a day that's too early for a step says so, and moves nothing" {
  tab = open_tab("/")
  tab.click("Open the Corolla’s job card")
  enter_by_keys(tab, "Primer", [("day", "Tue")])
  expect screen.toasts(tab) == ["Primer can’t start until the step before it has ended."]
  expect saved(tab) == sample.week and tab.is_disabled("Undo")
}

const days = ["last Fri", "Mon", "Tue", "Wed", "Thu", "Fri", "next Tue", "next Fri"]
const times = ["08:00", "09:15", "12:30", "14:00", "16:45"]

test "whatever is picked on the way, an entry is one move to where it ends, and one Undo" {
  set_time_limit(300s)
  tab = open_tab("/")
  var dice = random.new(1)
  for car in sample.week.cars {
    tab.focus("Open the {car.vehicle}’s job card")

    // After the steps comes the promise.
    for line in 0..=Step.all.size {
      step = Step.all.get(line)
      label = step?.title else "Pickup"
      tab.press_in(time_button(label), "enter")
      var day = "", time = ""
      while day.is_empty() or time.is_empty() or dice.below(3) > 0 {
        if dice.below(2) == 0 {
          day = days[dice.below(days.size)]
          tab.type("{label} day", day)
        } else {
          time = times[dice.below(times.size)]
          tab.type("{label} time", time)
        }
      }

      expect saved(tab) == sample.week
      tab.press("enter")
      changed = if step is some(moved) {
        car.with_start(moved, shop("{day} {time}")) else car
      } else {
        Car { ..car, promise: at("{day} {time}") }
      }

      expect saved(tab) == sample.week.with_car(changed)
      tab.press("ctrl+z")
      expect saved(tab) == sample.week and tab.is_disabled("Undo")
    }
  }
}

test "a day and a time can be entered by mouse or by finger, on a phone too" {
  tab = open_tab("/")
  is_finger = each(false, true)
  if is_finger { tab.resize(360, 740) }
  if is_finger { tab.tap(time_button("Pickup")) } else { tab.click(time_button("Pickup")) }
  expect tab.texts(css("dialog h2")) == ["The Golf’s promise"]
  tab.type("Pickup time", "17:00")
  tab.type("Pickup day", "Thu")
  wait(1s)
  if is_finger { tab.tap("Set") } else { tab.click("Set") }
  expect screen.time_on_card(tab, "Pickup") == "Thu 17:00" and screen.toasts(tab).is_empty()
  expect tab.is_focused(time_button("Pickup"))
}

type WayOut = escape | cancel | reload | removed_in_other_tab

test "however the form is left, a time that was picked isn't dropped without a word" {
  set_time_limit(120s)
  tab = open_tab("/")
  (way, has_picked) = (each(WayOut.all), each(true, false))
  tab.press_in(time_button("Paint"), "enter")
  if has_picked { tab.type("Paint day", "Thu") }
  match way {
    :escape => tab.press("escape")
    :cancel => tab.click("Cancel")
    :reload => tab.reload()
    :removed_in_other_tab => open_tab("/").click("Remove the Golf")
  }

  said = if way == :reload {
    "Leave site?"
  } else {
    "The Golf’s paint wasn’t changed to Thu 08:00."
  }

  expect (screen.toasts(tab) + tab.browser_messages()).join("")
    == if has_picked { said } else { "" }
  expect not tab.is_visible(css("dialog")) and tab.is_disabled("Undo")
}

test "a click outside the form keeps what was picked" {
  tab = open_tab("/")
  tab.press_in(time_button("Paint"), "enter")
  tab.type("Paint time", "15:00")
  tab.point_at(css("dialog"), -50.0, -50.0)
  tab.pointer_down()
  tab.pointer_up()
  tab.click("Set")
  expect screen.when(tab, "Golf paint") == "Tue 15:00–17:00"
}

test "a key that's held in the form is one change, and a held Enter acts once" {
  tab = open_tab("/")
  tab.focus(time_button("Paint"))
  for (field, key) in [
    (":focus", "enter"),
    ("[aria-label='Paint time']", "down"),
    (":focus", "enter"),
  ] {
    tab.focus(css(field))
    hold(tab, key, 4)
  }

  expect screen.when(tab, "Golf paint") == "Tue 09:00–11:00" and not tab.is_visible(css("dialog"))
  tab.click("Undo")
  expect saved(tab) == sample.week
}

test "typing an earlier weekday for a promise means this week's, so next week can still start" {
  tab = open_tab("/")
  enter_by_keys(tab, "Pickup", [("day", "Tue")])
  expect screen.news(tab) == "The Golf is now promised for Tue 14:00. Let Mr Brandt know."
  tab.click("Start next week")
  expect tab.texts(css("dialog h2")) == ["Start next week?"]
}

test "typing an earlier weekday for a step keeps it on the board" {
  tab = open_tab("/")
  tab.click("Open the Transit’s job card")
  before = steps_of(tab, "Transit")
  enter_by_keys(tab, "Repair", [("day", "Tue")])
  expect screen.time_on_card(tab, "Repair") == "Tue 10:00"
  expect steps_of(tab, "Transit") == ["Tue 10:00 – Wed 12:00"] + before[1..]
}

test "typing a day's name in the list always picks that day, wherever the list was" {
  set_time_limit(300s)
  tab = open_tab("/")
  tab.press_in(time_button("Pickup"), "enter")
  names = tab.texts(css("[aria-label='Pickup day'] option"))
  expect names.size == 30 and names[20..25] == ["Mon", "Tue", "Wed", "Thu", "Fri"]

  // Every day is typed from just after itself, which is the longest way round.
  for index, name in names {
    tab.type("Pickup day", names[(index + 1) % names.size])
    tab.focus("Pickup time")
    type_keys(tab, "Pickup day", name)
    expect (name, tab.value("Pickup day")) == (name, "{index - 20}")
  }

  // A list goes by how names begin, so this covers every other start too.
  for name in names {
    expect names.filter(other => other.lower_ascii().starts_with(name.lower_ascii())) == [name]
  }
}
