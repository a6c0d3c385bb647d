// Checks moving a car's work by a day, from its name on the board and from its job card.
import test_tabs { BrowserTab, css, open_tab }
import ./screen { news, steps_of, toasts, when }
import ./user { hold, set_now }

with test_tabs

const golf_a_day_later: List<Text> = [
  "Tue 08:00–14:00",
  "Tue 14:30–16:30",
  "Wed 08:00–10:00",
  "Thu 08:00–12:00",
]

fn name(vehicle: Str) -> Text { "Open the {vehicle}’s job card" }

fn clashes(tab: BrowserTab) -> List<Text> { tab.texts(css(".clash p")) }

fn has_clash(tab: BrowserTab, words: Str) -> Bool { clashes(tab).any(text => text.contains(words)) }

// Reset is only offered once the plan differs from the sample week.
fn is_sample(tab: BrowserTab) -> Bool { tab.is_disabled("Reset") }

test "the right arrow on the Golf's name moves it a day later, and the left brings it back" {
  tab = open_tab("/")
  shift = each("", "shift+")
  expect has_clash(tab, "The Golf and the Outback both need the booth")
  tab.press_in(name("Golf"), "{shift}right")
  expect steps_of(tab, "Golf") == golf_a_day_later and tab.is_focused(name("Golf"))
  expect news(tab) == "The Golf’s work is now a day later."
  expect tab.texts(css(".chosen .ready")) == ["Ready Thu 12:00 not firm"]
  expect has_clash(tab, "The Golf is promised to Mr Brandt for Wed 14:00,")
  expect clashes(tab).size == 5 and not has_clash(tab, "Outback")
  expect has_clash(tab, "The Golf and the F-150 both need the booth Wed 10:00–12:00,")

  tab.press("{shift}left")
  expect is_sample(tab) and news(tab) == "The Golf’s work is now a day earlier."
}

test "the Transit's paint goes over the weekend, and still runs past closing" {
  tab = open_tab("/")
  tab.press_in(name("Transit"), "right")
  expect steps_of(tab, "Transit")[2..] == ["Fri 15:00 – next Mon 09:00", "next Mon 15:00–17:00"]
  expect has_clash(tab, "the Transit’s paint from Fri 15:00 would run 1 h past closing")
  expect has_clash(tab, "The Transit is promised to Harbor Bakery for Fri 17:00, but won’t be")
}

test "the F-150's reassembly isn't pushed off soft paint, and each press is a change to undo" {
  tab = open_tab("/")
  tab.press_in(name("F-150"), "right")
  expect when(tab, "F-150 reassembly") == "Fri 09:00–14:00"
  expect has_clash(
    tab,
    "F-150’s reassembly starts Fri 09:00, but its paint is soft until Fri 13:00",
  )

  tab.press("right")
  expect steps_of(tab, "F-150")[2..] == ["Fri 10:00–13:00", "next Mon 09:00–14:00"]
  expect tab.texts(css(".chosen .wait")) == ["waits 4 h"] and not has_clash(tab, "is soft")
  tab.click("Undo")
  expect when(tab, "F-150 reassembly") == "Fri 09:00–14:00"
  tab.click("Undo")
  expect is_sample(tab) and tab.is_disabled("Undo")
}

test "a press that would go past next week says so, and leaves nothing to undo" {
  tab = open_tab("/")
  for _ in 0..5 { tab.press_in(name("Transit"), "right") }
  expect when(tab, "Transit reassembly") == "next Fri 15:00–17:00" and toasts(tab).is_empty()
  saved = tab.stored(:local, "plan")
  tab.press("right")
  expect toasts(tab) == ["That would push work past the end of next week."]
  expect tab.stored(:local, "plan") == saved and tab.is_focused(name("Transit"))
  tab.click("Undo")
  expect when(tab, "Transit reassembly") == "next Thu 15:00–17:00"
}

test "a held key moves the car once" {
  tab = open_tab("/")
  tab.focus(name("Golf"))
  hold(tab, "right", 4)
  expect steps_of(tab, "Golf") == golf_a_day_later
  tab.click("Undo")
  expect is_sample(tab) and tab.is_disabled("Undo")
}

test "an arrow with Alt, Ctrl or ⌘ is left to the browser" {
  tab = open_tab("/")
  for key in ["alt+right", "ctrl+right", "meta+right"] { tab.press_in(name("Golf"), key) }
  expect is_sample(tab) and tab.is_disabled("Undo")
}

test "steps that have started stay, and the rest go there and back" {
  tab = open_tab("/")
  set_now(tab, "Wed 09:00")
  before = steps_of(tab, "F-150")
  tab.press_in(name("F-150"), "right")
  expect steps_of(tab, "F-150")
    == ["Mon 13:00 – Tue 16:00", "Wed 08:00–10:00", "Thu 10:00–13:00", "Fri 09:00–14:00"]
  expect news(tab) == "The F-150’s work is now a day later."
  tab.press("left")
  expect steps_of(tab, "F-150") == before
}

test "a move that the past is in the way of changes nothing, and says why once" {
  set_time_limit(120s)
  tab = open_tab("/")
  (now, vehicle, key, why) = each(
    ("Mon 08:00", "Golf", "left", "That would put the Golf’s repair before now."),
    ("Wed 09:00", "F-150", "left", "That would put the F-150’s paint before now."),
    (
      "Tue 13:15",
      "Corolla",
      "left",
      "That would start the Corolla’s primer before the step ahead of it has ended.",
    ),
    (
      "Tue 08:15",
      "Civic",
      "right",
      "All of the Civic’s steps have started. Correct their times on the job card.",
    ),
  )
  set_now(tab, now)
  saved = tab.stored(:local, "plan")
  tab.focus(name(vehicle))
  hold(tab, key, 2)
  expect toasts(tab) == [why] and tab.stored(:local, "plan") == saved
}

test "a move is saved, and doesn't write over another tab's save that it missed" {
  tab = open_tab("/")
  tab.press_in(name("Golf"), "right")
  tab.reload()
  saved = tab.stored(:local, "plan") else panic("nothing was saved")
  tab.store(:local, "plan", saved.replace("Civic", "Accord"), is_heard: false)
  tab.press_in(name("Golf"), "right")
  expect news(tab) == "The plan was changed in another tab." and tab.is_visible("Accord paint")
  expect steps_of(tab, "Golf") == golf_a_day_later
}

test "the hint under the board has the keys, even once work has gone into next week" {
  tab = open_tab("/")
  hint = "Arrow keys move a step by 15 min. Tab to a car’s name, and they move its work by a day."
  expect tab.is_visible(hint)
  tab.press_in(name("Transit"), "right")
  expect tab.is_visible(hint) and tab.is_visible("Scroll the board for next week →")
}

test "the Corolla's job card moves it a day earlier, and that outlasts a reload" {
  tab = open_tab("/")
  tab.click(name("Corolla"))
  tab.click("A day earlier")
  expect news(tab) == "The Corolla’s work is now a day earlier."
  for _ in 0..2 {
    expect steps_of(tab, "Corolla")
      == ["Mon 13:00 – Tue 14:00", "Tue 14:00–16:00", "Wed 08:00–10:30", "Thu 08:00–12:00"]
    expect has_clash(tab, "The Corolla and the F-150 both need the booth Wed 10:00–12:30,")
    expect not has_clash(tab, "The Corolla is promised")
    tab.reload()
  }
}

test "the buttons do just what the keys do, even for a car that has started" {
  set_time_limit(120s)
  (by_key, by_button) = (open_tab("/"), open_tab("/", browser: "other"))
  (key, button) = each(("left", "A day earlier"), ("right", "A day later"))
  for tab in [by_key, by_button] { set_now(tab, "Tue 09:00") }
  for vehicle in ["Civic", "Golf", "Transit"] {
    by_key.press_in(name(vehicle), key)
    by_button.focus(name(vehicle))
    by_button.click(button)
    expect by_button.stored(:local, "plan") == by_key.stored(:local, "plan")
    expect news(by_button) == news(by_key) and toasts(by_button) == toasts(by_key)
  }
}

test "Enter that's held on a button moves the car once" {
  tab = open_tab("/")
  tab.focus("A day later")
  hold(tab, "enter", 4)
  expect steps_of(tab, "Golf") == golf_a_day_later and tab.is_focused("A day later")
}

test "a length that's still being typed is kept by a click on a button" {
  tab = open_tab("/")
  tab.type("Reassembly length, in hours", "5")
  tab.click("A day later")
  expect when(tab, "Golf reassembly") == "Thu 08:00–13:00"
}

test "both buttons fit the narrowest phone, side by side" {
  tab = open_tab("/")
  tab.resize(320, 800)
  (earlier, later) = (tab.bounding_box("A day earlier"), tab.bounding_box("A day later"))
  expect earlier.y == later.y and 0.0 < earlier.x and earlier.x + earlier.width < later.x
  expect later.x + later.width < 320.0 and not tab.overflows_horizontally(css("html"))
}

test "a button stays under the finger as clashes come and go above it" {
  tab = open_tab("/")
  tab.resize(each(390, 1024), 800)
  tab.click(name("Golf"))
  top = tab.bounding_box("A day later").y
  for (button, count) in [("A day later", 5), ("A day earlier", 4)] {
    tab.click(button)
    expect clashes(tab).size == count and (tab.bounding_box(button).y - top).abs() < 1.0
  }

  tab.double_click("A day later")
  expect when(tab, "Golf repair") == "Wed 08:00–14:00"
}

test "a click on a car that another tab has removed unheard only catches up" {
  tab = open_tab("/")
  tab.store(:local, "plan", `{"cars":[]}`, is_heard: false)
  tab.click("A day later")
  expect news(tab) == "The plan was changed in another tab." and toasts(tab).is_empty()
}
