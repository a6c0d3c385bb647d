// Checks how hours are entered on the job card, and which are refused.
import random
import test_tabs { becomes_true, css, open_tab }
import ../rules/cars { Car, Drying }
import ../rules/helpers { at }
import ../rules/plans { Plan }
import ../sample
import ../screen { saved, steps_of }
import ../user { enter, enter_time, hold, save_elsewhere }

with test_tabs

test "holding Up in a length is one change" {
  tab = open_tab("/")
  tab.focus("Repair length, in hours")
  hold(tab, "up", 11)
  expect tab.value("Repair length, in hours") == "8.75"
  tab.press("tab")
  expect steps_of(tab, "Golf")[0] == "Mon 08:00–16:45"
  expect steps_of(tab, "Golf")[2] == "Tue 09:45–11:45"
  tab.click("Undo")
  expect saved(tab) == sample.week
}

const hours_fields = screen.typed_fields.filter(field => field.ends_with(", in hours"))

// The car that comes of entering this many quarter hours in a field, in one go.
fn entered(car: Car, field: Str, quarters: Int) -> Car? {
  match field.strip_suffix(", in hours") else field {
    "Repair length" => car.with_length(:repair, quarters)
    "Primer length" => car.with_length(:primer, quarters)
    "Paint length" => car.with_length(:paint, quarters)
    "Reassembly length" => car.with_length(:reassembly, quarters)
    "Drying in the booth" => Car { ..car, drying: Drying { ..car.drying, to_move: quarters } }
    else => Car { ..car, drying: Drying { ..car.drying, to_harden: quarters } }
  }
}

test "whatever hours are passed through, the plan has just the last, and one Undo takes them back" {
  set_time_limit(300s)
  tab = open_tab("/")
  var dice = random.new(each(1, 2))

  // The Civic has no time to spare, so going up pushes its steps or clears its tick.
  civic = sample.week.cars[0]
  start = sample.week.at(at("Tue 12:00")).with_tick(civic.id, true)
  save_elsewhere(tab, start)
  tab.focus("Open the Civic’s job card")
  for field in hours_fields {
    tab.focus(field)
    presses = 1 + dice.below(6)
    hold(tab, "up", presses)
    match dice.below(3) {
      0 => hold(tab, "down", presses)
      1 => for _ in 0..=dice.below(6) { tab.press("down") }
      else => tab.type(field, "2.5")
    }

    tab.press(["enter", "tab"][dice.below(2)])
    quarters = ((tab.value(field).to_float() else panic("no hours")) * 4.0).to_int_clamped(0, 999)
    ended = start.with_car(entered(civic, field, quarters) else panic("no room"))
    expect saved(tab) == ended and tab.is_enabled("Undo") == (ended != start)
    tab.press("ctrl+z")
    expect saved(tab) == start and tab.is_disabled("Undo")
  }
}

test "each press of Up shows at once, and Enter or another field begins a new change" {
  tab = open_tab("/")
  var plans: List<Plan> = []
  for (field, then) in [("Repair", "enter"), ("Repair", ""), ("Paint", ""), ("Repair", "")] {
    plans.push(saved(tab))
    for _ in 0..2 { tab.press_in("{field} length, in hours", "up") }
    if not then.is_empty() { tab.press(then) }
  }

  expect steps_of(tab, "Golf")[..3]
    == ["Mon 08:00–15:30", "Mon 15:30 – Tue 08:30", "Tue 08:30–11:00"]
  for plan in reverse plans {
    tab.press("ctrl+z")
    expect saved(tab) == plan
  }
}

test "a key that's still held after another tab's change doesn't take that change back" {
  tab = open_tab("/")
  tab.focus("Repair length, in hours")
  tab.key_down("up")
  other = saved(tab).without(1)
  save_elsewhere(tab, other, is_heard: each(true, false))
  for _ in 0..2 { tab.key_repeat("up") }
  expect saved(tab).cars.size == 5 and saved(tab) != other
  tab.click("Undo")
  expect saved(tab) == other
}

test "Up and Down go to the next quarter hour from what's in the field, and stop at the limits" {
  set_time_limit(120s)
  tab = open_tab("/")
  for (typed, key, hours) in [
    ("2.6", "up", "2.75"),
    ("2.6", "down", "2.5"),
    ("2.25", "up", "2.5"),
    ("3", "down", "2.75"),
    ("", "up", "0.25"),
    ("99", "down", "45"),
    ("45", "up", "45"),
    ("0.25", "down", "0.25"),
  ] {
    tab.type("Reassembly length, in hours", typed)
    tab.press(key)
    expect tab.value("Reassembly length, in hours") == hours
    tab.press("tab")
    expect tab.value("Reassembly length, in hours") == hours and screen.toasts(tab).is_empty()
  }
}

test "the first hours can be typed again after Up, and Ctrl+Z then works on the plan" {
  tab = open_tab("/")
  tab.type("Repair length, in hours", "7")
  tab.press("up")
  expect steps_of(tab, "Golf")[0] == "Mon 08:00–15:15"
  key = each("tab", "enter", "ctrl+z")
  if key != "ctrl+z" { tab.type("Repair length, in hours", "6") }
  tab.press(key)
  expect saved(tab) == sample.week and tab.is_disabled("Undo")
}

test "the mouse has arrows in the field, which work as the keys do" {
  tab = open_tab("/")
  tab.hover("Repair length, in hours")
  for arrow in ["first", "first", "first", "last"] {
    tab.click(css(".hours:hover button:{arrow}-child"))
  }

  expect steps_of(tab, "Golf")[..2] == ["Mon 08:00–14:30", "Mon 14:30–16:30"]
  tab.click("Undo")
  expect saved(tab) == sample.week
}

test "Up and then Down leave nothing to undo, and keep the change before them" {
  tab = open_tab("/")
  enter_time(tab, "Paint", time: "15:00")
  tab.focus("Repair length, in hours")
  for key in ["up", "down", "tab"] { tab.press(key) }
  expect steps_of(tab, "Golf")[0] == "Mon 08:00–14:00"
  expect steps_of(tab, "Golf")[2] == "Tue 15:00–17:00"
  tab.click("Undo")
  expect saved(tab) == sample.week
}

test "Up in a length, and then a held arrow on the board, are two changes" {
  tab = open_tab("/")
  for _ in 0..2 { tab.press_in("Repair length, in hours", "up") }
  tab.focus("Golf paint")
  hold(tab, "right", 3)
  expect steps_of(tab, "Golf")[2] == "Tue 08:45–10:45"
  tab.click("Undo")
  expect steps_of(tab, "Golf")[0] == "Mon 08:00–14:30"
  expect steps_of(tab, "Golf")[2] == "Tue 08:00–10:00"
  tab.click("Undo")
  expect saved(tab) == sample.week
}

test "Up in a drying time, and then a click on a finish, are two changes" {
  tab = open_tab("/")
  for _ in 0..3 { tab.press_in("The full cure, in hours", "up") }
  tab.click("Pearl")
  tab.click("Undo")
  expect tab.value("The full cure, in hours") == "12.75"
  expect tab.value("Drying in the booth, in hours") == "2"
  tab.click("Undo")
  expect saved(tab) == sample.week
}

// The rest are about hours that are refused.

const how_to_type = " Type the hours as a plain number, such as 2 or 2.5."

test "a drying time that makes no sense is turned down" {
  tab = open_tab("/")
  (typed, advice) = each(("1", ""), ("-3", how_to_type), ("73", ""), ("1e30", how_to_type))
  enter(tab, "The full cure, in hours", typed)
  expect tab.is_visible("The full cure has to be from 2 h to 72 h.{advice}")
  expect tab.value("The full cure, in hours") == "12" and tab.is_disabled("Undo")
}

test "a step can't take no time, or more than a week" {
  tab = open_tab("/")
  enter(tab, "Primer length, in hours", each("0", "45.25"))
  expect tab.is_visible("Primer length has to be from 15 min to 45 h.") and tab.is_disabled("Undo")
}

test "a car can't stay in the booth for longer than its whole cure" {
  tab = open_tab("/")
  enter(tab, "Drying in the booth, in hours", "12.25")
  expect tab.is_visible("Drying in the booth has to be from 0 h to 12 h.")
}

test "a length that's blanked goes back, and says what hours are allowed" {
  tab = open_tab("/")
  tab.click("Civic repair")
  enter(tab, "Repair length, in hours", "")
  expect tab.value("Repair length, in hours") == "3" and tab.is_disabled("Undo")
  expect tab.is_visible("Repair length has to be from 15 min to 45 h.")
}

test "each hours field turns down whatever isn't in its range, and says what is" {
  set_time_limit(120s)
  tab = open_tab("/")
  for (field, allowed) in [
    ("Repair length", "15 min to 45 h"),
    ("Primer length", "15 min to 45 h"),
    ("Paint length", "15 min to 45 h"),
    ("Drying in the booth", "0 h to 12 h"),
    ("The full cure", "2 h to 72 h"),
    ("Reassembly length", "15 min to 45 h"),
  ] {
    before = tab.value("{field}, in hours")
    for (typed, key) in [("", "tab"), ("", "enter"), ("-", "tab"), ("2e", "enter"), ("99", "tab")] {
      tab.type("{field}, in hours", typed)
      tab.press(key)
      advice = if typed is "-" | "2e" { how_to_type } else { "" }
      expect tab.is_visible("{field} has to be from {allowed}.{advice}")
      expect tab.value("{field}, in hours") == before and tab.is_disabled("Undo")

      // The sentence goes, so that it can't be taken for the next entry's.
      expect becomes_true(30s, () => not tab.is_visible(css(".toast")))
    }
  }
}

test "a comma is a decimal point, and hours with a colon go back" {
  tab = open_tab("/")
  before = steps_of(tab, "Golf")
  tab.type("Repair length, in hours", "1,5")
  tab.press("enter")
  expect steps_of(tab, "Golf") == ["Mon 08:00–09:30"] + before[1..]
  shortened = saved(tab)
  tab.type("Repair length, in hours", "0:30")
  tab.press("enter")
  expect tab.value("Repair length, in hours") == "1.5" and saved(tab) == shortened
  expect screen.toasts(tab) == ["Repair length has to be from 15 min to 45 h.{how_to_type}"]
}

test "in every field, a mark among the digits is a decimal point, or the hours are refused" {
  set_time_limit(300s)
  tab = open_tab("/")
  field = each(hours_fields)
  for mark in [".", ",", ":", " ", "h", "e", "/", "-", "+", "'", "_", "½", ".,"] {
    // Without its mark this is 11, which every field would take.
    tab.type(field, "{if mark is "." | "," { "1" } else { "" }}1{mark}1")
    tab.press("enter")
    if mark is "." | "," {
      expect saved(tab).car(sample.golf.id) == entered(sample.golf, field, 11 * 4 + 1)
      tab.press("ctrl+z")
    } else {
      expect tab.has_text(css(".toast"), "has to be from")
    }

    expect (mark, saved(tab)) == (mark, sample.week)
    expect becomes_true(30s, () => not tab.is_visible(css(".toast")))
  }
}

test "Up doesn't make hours of what isn't a number, or of one that's over the limit" {
  tab = open_tab("/")
  tab.type("Repair length, in hours", each("0:30", "99"))
  tab.press("up")
  expect tab.value("Repair length, in hours") == "6" and tab.is_disabled("Undo")
  expect screen.toasts(tab).size == 1
}

test "Up that would go past next week is refused, and the presses after it are one change" {
  tab = open_tab("/")
  for _ in 0..5 { tab.press_in("Open the Transit’s job card", "right") }
  tab.press_in("Reassembly length, in hours", "up")
  expect screen.toasts(tab) == ["That would push work past the end of next week."]
  expect tab.value("Reassembly length, in hours") == "2"
  for key in ["down", "down", "up", "tab"] { tab.press(key) }
  expect steps_of(tab, "Transit")[3] == "next Fri 15:00–16:45"
  tab.click("Undo")
  expect steps_of(tab, "Transit")[3] == "next Fri 15:00–17:00"
}
