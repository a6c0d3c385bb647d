import test_tabs { BrowserTab, css, open_tab, wait }
import ./rules/cars { Car, Drying }
import ./rules/clashes
import ./rules/fixes
import ./rules/helpers { moved }
import ./rules/plans { Plan }
import ./sample
import ./screen { saved }
import ./user { enter_time, save_elsewhere, set_now }

with test_tabs

test "the suggested fixes clear the sample week, one clash each" {
  tab = open_tab("/")
  offers = [
    "Move the Golf’s paint to Tue 15:00",
    "Move the F-150’s reassembly to Thu 13:00",
    "Promise the Corolla for Fri 12:00 instead",
    "Move the Transit’s paint to Thu 14:00",
  ]
  for done, offer in offers {
    expect tab.count(css(".clash")) == 4 - done and not tab.is_visible(css(".all-clear"))
    tab.click(offer)
  }

  expect tab.is_visible(css(".all-clear")) and tab.count(css(".outline")) == 0
  expect screen.figures(tab) == ["0", "6 of 6", "20 h", "52 h"]
}

test "a double click applies one fix" {
  tab = open_tab("/")
  tab.point_at("Move the F-150’s reassembly to Thu 13:00", 20.0, 8.0)
  tab.double_click("Move the F-150’s reassembly to Thu 13:00")
  expect tab.count(css(".clash")) == 3
}

test "a promise that can still be kept is fixed by closing up the car's steps" {
  tab = open_tab("/")
  enter_time(tab, "Paint", day: "next Mon")
  tab.click("Close up the Golf’s steps, to be ready Wed 12:00")
  expect screen.steps_of(tab, "Golf")
    == ["Mon 08:00–14:00", "Mon 14:00–16:00", "Tue 14:00–16:00", "Wed 08:00–12:00"]
}

test "a new promise isn't offered while the morning call holds that time back" {
  tab = open_tab("/")
  tab.click("F-150 paint")
  enter_time(tab, "Pickup", day: "Thu")
  expect tab.has_text(css("#calls"), "Warn of a delay, and clear clash 2 before you give a time.")
  expect tab.texts(css(".remedy"))[2]
    == "Clear the car’s other clashes before you promise a new time."
  tab.click(css(".clash:nth-child(2) button"))
  expect tab.texts(css(".remedy"))[1] == "Promise the F-150 for Fri 09:00 instead"
}

test "a fix that makes a late car later says so" {
  tab = open_tab("/")
  tab.click("Civic repair")
  enter_time(tab, "Repair", day: "Tue", time: "13:00")
  expect tab.texts(css(".ready"))[0] == "Ready Thu 12:00 not firm"
  expect tab.is_visible("Move the Civic’s paint to Fri 14:30, to be ready next Mon 12:00")
}

fn open_with_civic_on_tuesday() -> BrowserTab {
  tab = open_tab("/")
  tab.click("Civic repair")
  enter_time(tab, "Repair", day: "Tue", time: "10:00")
  tab
}

test "a fix that lengthens a booth clash says so, and then does just that" {
  tab = open_with_civic_on_tuesday()
  offer = "Move the Civic’s paint to Wed 14:30, to be ready Thu 12:00"
  expect tab.texts(css(".remedy"))[0] == "{offer} This lengthens clash 4 to 1 h 30 min."
  expect tab.texts(css(".remedy")).count(remedy => remedy.contains("lengthens")) == 1
  expect tab.texts(css("#{tab.attribute(offer, "aria-describedby") else "none"}"))
    == ["This lengthens clash 4 to 1 h 30 min."]
  expect tab.has_text(css(".clash:nth-child(4)"), "F-150 both need the booth Wed 10:00–10:30")
  tab.click(offer)
  expect tab.has_text(css(".clash"), "Civic both need the booth Wed 14:30–16:00")
}

test "a click that enters what was typed doesn't apply a fix whose warning it brings up" {
  tab = open_with_civic_on_tuesday()
  tab.click("F-150 paint")
  tab.type("Drying in the booth, in hours", "1.5")
  tab.press("enter")
  expect not tab.has_text(css(".remedy"), "This lengthens")
  before = screen.when(tab, "Civic paint")
  tab.type("Drying in the booth, in hours", "3")
  button = css(".clash:first-child button")
  if each(true, false) { tab.click(button) } else { tab.tap(button) }
  expect screen.when(tab, "Civic paint") == before
  expect tab.has_text(css(".remedy"), "This lengthens clash 4 to 1 h 30 min.")
}

const too_late = "Too late to replan. Correct the job card if it went differently."

test "a booth clash's fix moves the paint that hasn't started, until both have" {
  tab = open_tab("/")
  for (now, remedy) in [
    ("Tue 08:00", "Move the Golf’s paint to Tue 15:00"),
    ("Tue 09:00", "Move the Outback’s paint to Tue 15:00"),
    ("Tue 11:00", too_late),
  ] {
    set_now(tab, now)
    expect tab.texts(css(".remedy"))[0] == remedy
  }

  expect tab.texts(css(".ready"))[1..3] == ["Ready Wed 12:00 not firm", "Ready Wed 13:00 not firm"]
  tab.click("Undo")
  expect screen.now(tab) == "Tue 09:00"
  tab.reload()
  expect screen.now(tab) == "Tue 09:00"
  tab.click("Move the Outback’s paint to Tue 15:00")
  expect screen.when(tab, "Outback paint") == "Tue 15:00–17:00"
}

test "each other clash has a fix up to its last moment, and is still listed after that" {
  tab = open_tab("/")
  for (row, last, remedy, after) in [
    (1, "Thu 09:00", "Move the F-150’s reassembly to Thu 13:00", "Thu 09:15"),
    (3, "Thu 15:00", "No quick fix was found that doesn’t cause another clash.", "Thu 15:15"),
    (2, "Fri 12:00", "Promise the Corolla for Fri 12:00 instead", "Fri 12:15"),
  ] {
    set_now(tab, last)
    expect tab.texts(css(".remedy"))[row] == remedy
    set_now(tab, after)
    expect tab.texts(css(".remedy"))[row] == too_late
  }

  expect screen.figures(tab)[..2] == ["4", "1 of 6"]
}

test "a click that enters what was typed doesn't apply the fix that takes its place" {
  tab = open_tab("/")
  tab.type("The full cure, in hours", "22")
  tab.click("Move the Golf’s paint to Tue 15:00")
  expect tab.is_visible("hard Wed 08:00")
  expect ["Golf paint", "Outback paint"].map(step => screen.when(tab, step))
    == ["Tue 08:00–10:00", "Tue 10:30–12:30"]
  expect screen.toasts(tab) == ["What you typed changed that fix, so it wasn’t applied."]
}

test "a click on closing up doesn't make a new promise" {
  tab = open_tab("/")
  tab.click("Open the Civic’s job card")
  enter_time(tab, "Reassembly", day: "Wed")
  tab.type("Reassembly length, in hours", "7")
  tab.click("Close up the Civic’s steps, to be ready Tue 12:00")
  expect screen.when(tab, "Civic reassembly") == "Wed 08:00–15:00"
  expect screen.time_on_card(tab, "Pickup") == "Tue 14:00"
}

test "a click enters what was typed, and applies a fix that still says the same" {
  tab = open_tab("/")

  // 23 h adds a clash above this one, and so moves its button.
  hours = each("22", "23")
  tab.type("The full cure, in hours", hours)
  tab.click("Move the F-150’s reassembly to Thu 13:00")
  expect screen.when(tab, "F-150 reassembly") == "Thu 13:00 – Fri 09:00"
  tab.click("Open the Golf’s job card")
  expect tab.value("The full cure, in hours") == hours
}

// The plan after the fix that has these words, if the page offers one for this plan.
fn after_fix(tab: BrowserTab, plan: Plan, shown: Text) -> Plan {
  row = tab.texts(css(".remedy")).find(shown) else return plan
  fix = fixes.suggest(plan, clashes.find(plan.cars)[row]) else panic("that isn't a fix")
  plan.with_car(fix.car)
}

type Press = click | tap | without_focus

test "whatever was typed, a press on a fix enters it, and then does what the button said or nothing" {
  set_time_limit(300s)
  tab = open_tab("/")
  press = each(Press.all)
  start = sample.week.with_car(moved(sample.week.cars[0], :reassembly, "Wed 08:00"))
  save_elsewhere(tab, start)
  offers = tab.texts(css(".remedy"))

  // These change a fix's car, its kind, its time or its name, add a clash, and take one away.
  for (vehicle, field, typed) in [
    ("Golf", "The full cure, in hours", "22"),
    ("Civic", "Reassembly length, in hours", "7"),
    ("F-150", "The full cure, in hours", "25"),
    ("Corolla", "Vehicle", "Yaris"),
    ("Golf", "The full cure, in hours", "23"),
    ("Golf", "Drying in the booth, in hours", "0.5"),
  ] {
    tab.focus("Open the {vehicle}’s job card")
    tab.type(field, typed)
    tab.press("enter")
    entered = saved(tab)
    expected = offers.map(offer => after_fix(tab, entered, offer))
    for row, offer in offers {
      save_elsewhere(tab, start)
      tab.focus("Open the {vehicle}’s job card")
      tab.type(field, typed)
      match press {
        :click => tab.click(offer)
        :tap => tab.tap(offer)
        :without_focus => tab.fire_event(offer, "click")
      }

      expect saved(tab) == expected[row]
      wait(1s)
    }

    save_elsewhere(tab, start)
  }
}

test "a fix that another tab changes during a press isn't applied" {
  tab = open_tab("/")
  tab.hover("Move the Golf’s paint to Tue 15:00")
  tab.pointer_down()
  slower = sample.week.with_car(Car { ..sample.golf, drying: Drying { to_move: 8, to_harden: 88 } })
  save_elsewhere(tab, slower)
  tab.pointer_up()
  expect saved(tab) == slower and tab.is_visible("Move the Outback’s paint to Tue 15:00")
}

test "the typing that a click enters, and the fix that it applies, are two changes" {
  tab = open_tab("/")
  tab.type("The full cure, in hours", "22")
  tab.click("Move the F-150’s reassembly to Thu 13:00")
  tab.click("Undo")
  expect screen.when(tab, "F-150 reassembly") == "Thu 09:00–14:00"
  expect saved(tab).car(sample.golf.id)?.drying == Drying { to_move: 2 * 4, to_harden: 22 * 4 }
  tab.click("Undo")
  expect saved(tab) == sample.week
}
