// Tries Undo and Redo over every kind of change.
import random
import test_tabs { BrowserTab, css, open_tab, wait }
import ../rules/cars { Car, Step }
import ../rules/clashes
import ../rules/helpers { at }
import ../rules/plans { Plan }
import ../sample
import ../words
import ../screen { saved }
import ../user { begin_new_car, enter, enter_time, hold, save_elsewhere, set_now }

with test_tabs

type Change =
  | nudge
  | hold_key
  | day_later
  | move
  | resize
  | dry_slower
  | pick_finish
  | promise
  | rename
  | close_up
  | first_fix
  | last_fix
  | add
  | set_now
  | tick
  | next_week
  | remove
  | reset

// Makes a change to the car whose job card is open, unless there's no control for it just now.
fn make(tab: BrowserTab, change: Change, step: Step) {
  if not tab.is_visible("Vehicle") and change is not :add | :set_now | :next_week | :reset {
    return
  }

  if change is :nudge | :hold_key and not tab.is_visible(bar(step)) { return }
  match change {
    :nudge => tab.press_in(bar(step), "shift+right")
    :hold_key => {
      tab.focus(bar(step))
      hold(tab, "right", 3)
    }
    :day_later => tab.click("A day later")
    :move => enter_time(tab, "{step.title}", day: "Thu")
    :resize => enter(tab, "{step.title} length, in hours", "7")
    :dry_slower => enter(tab, "The full cure, in hours", "30")
    :pick_finish => tab.click("Solid")
    :promise => enter_time(tab, "Pickup", day: "next Tue")
    :rename => enter(tab, "Customer", "Ms Ito")
    :close_up => tab.click("Close up steps")
    :first_fix => if offers(tab).first() is some(offer) { tab.click(offer) }
    :last_fix => if offers(tab).last() is some(offer) { tab.click(offer) }
    :add => {
      begin_new_car(tab, "Mini {saved(tab).next_id()}", "Mr Abe")
      tab.click("Book it in")
    }
    :set_now => set_now(tab, ["Mon 08:00", "Tue 12:00", "Mon 14:15", "Wed 09:00"][Int(step)])
    :tick => if tab.is_enabled("Collected") { tab.click("Collected") }
    :next_week => {
      tab.click("Start next week")
      if tab.is_visible("Go to next week") { tab.click("Go to next week") }
    }
    :remove => tab.click("Remove the {tab.value("Vehicle")}")
    :reset => if tab.is_enabled("Reset") {
      tab.click("Reset")
      tab.click("Replace")
    }
  }

  // Otherwise the next click could be taken for the second half of a double click.
  wait(1s)
}

fn bar(step: Step) -> Text { css(".chosen .step[id$='-{step.name}']") }

// The buttons for the suggested fixes. Two of them may have the same words.
fn offers(tab: BrowserTab) -> List<Text> {
  List
    .filled_by(tab.count(css(".clash")), row => css(".clash:nth-child({row + 1}) button"))
    .filter(button => tab.is_visible(button))
}

fn is_showing(tab: BrowserTab, plan: Plan) -> Bool {
  ready = plan.cars.map(car => {
    mark = if clashes.is_in_doubt(car, plan.cars) { " not firm" } else { "" }
    "Ready {words.moment(car.ready())}{mark}{if plan.is_collected(car) { " Collected" } else { "" }}"
  })

  saved(tab) == plan and tab.texts(css(".car .ready")) == ready
}

// Goes all the way back through a list of plans, a click for each, and then all the way forward.
fn retrace(tab: BrowserTab, plans: [Plan]) {
  for later in reverse 1..plans.size {
    expect plans[later] != plans[later - 1]
    tab.click("Undo")
    expect is_showing(tab, plans[later - 1])
  }

  expect tab.is_disabled("Undo")
  for plan in plans[1..] {
    tab.click("Redo")
    expect is_showing(tab, plan)
  }

  expect tab.is_disabled("Redo")
}

test "each kind of change is one step to undo and redo" {
  set_time_limit(120s)
  tab = open_tab("/")
  var plans: List<Plan> = [sample.week]
  for change in Change.all {
    if change == :tick { tab.focus("Civic paint") }
    make(tab, change, :primer)
    plans.push(saved(tab))
  }

  retrace(tab, plans)
}

test "each kind of suggested fix is one step to undo and redo" {
  tab = open_tab("/")
  enter_time(tab, "Paint", day: "next Mon")
  var plans: List<Plan> = [sample.week, saved(tab)]
  for offer in [
    "Close up the Golf’s steps, to be ready Wed 12:00",
    "Move the F-150’s reassembly to Thu 13:00",
    "Promise the Corolla for Fri 12:00 instead",
  ] {
    tab.click(offer)
    plans.push(saved(tab))
  }

  retrace(tab, plans)
}

// A run takes seconds in a browser, so there are a few long ones, and not hundreds of generated
// ones.
test "a mixed run of changes, undos and redos agrees with a plain list of plans" {
  set_time_limit(120s)
  tab = open_tab("/")
  var dice = random.new(each(1, 2, 3))
  var plans: List<Plan> = [sample.week], current = 0
  for _ in 0..50 {
    match dice.below(10) {
      0..=2 => {
        tab.press_in("Add car", "ctrl+z")
        current = max(current - 1, 0)
      }
      3..=4 => {
        tab.press_in("Add car", "ctrl+y")
        current = min(current + 1, plans.size - 1)
      }
      else => {
        if plans[current].cars.get(dice.below(7)) is some(car) {
          tab.focus("Open the {car.vehicle}’s job card")
        }

        make(tab, Change.all[dice.below(Change.all.size)], Step.all[dice.below(Step.all.size)])
        if saved(tab) != plans[current] {
          current += 1
          plans.truncate(current)
          plans.push(saved(tab))
        }
      }
    }

    expect is_showing(tab, plans[current])
    expect tab.is_enabled("Undo") == (current > 0)
    expect tab.is_enabled("Redo") == (current < plans.size - 1)
  }
}

test "in each field, the keys undo and redo the plan once what was typed has been entered" {
  tab = open_tab("/")
  for field in screen.typed_fields {
    tab.type(field, "9")
    tab.press("enter")
    changed = saved(tab)
    tab.press("ctrl+z")
    expect changed != sample.week and is_showing(tab, sample.week)
    tab.press("ctrl+shift+z")
    expect is_showing(tab, changed) and tab.value(field) == "9"

    // Until then, they're left to the field.
    tab.press("1")
    tab.press("ctrl+z")
    expect is_showing(tab, changed) and tab.value(field) == "9"
    tab.click("Undo")
  }
}

test "a tab that wakes shows the save that it missed, and its next change isn't lost" {
  set_time_limit(120s)
  tab = open_tab("/")
  for change in Change.all {
    var missed = sample.week.with_car(Car { ..sample.golf, damage: change.name })
    if change == :tick { missed = missed.at(at("Tue 12:00")) }
    tab.hide()
    save_elsewhere(tab, missed, is_heard: false)
    tab.show()
    expect tab.has_text(css("#calls"), "Golf · {change.name}")
    if change == :tick { tab.focus("Civic paint") }
    make(tab, change, :primer)
    retrace(tab, [missed, saved(tab)])
  }
}

test "drags are undone in their turn among other changes, and one that's given up isn't a step" {
  set_time_limit(120s)
  tab = open_tab("/")
  var plans: List<Plan> = [sample.week]
  for step in Step.all {
    for is_given_up in [false, true, false] {
      // The pointer goes away first, so that no tooltip is left covering the step.
      tab.hover(css("h1"))
      tab.point_at(bar(step), 5.0, 5.0)
      tab.pointer_down()
      tab.point_at(bar(step), 25.0, 5.0)
      if is_given_up { tab.press("escape") }
      tab.pointer_up()
      if not is_given_up { plans.push(saved(tab)) }
    }

    make(tab, :hold_key, step)
    plans.push(saved(tab))
  }

  retrace(tab, plans)
}
