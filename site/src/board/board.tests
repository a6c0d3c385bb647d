import test_tabs { BrowserTab, css, open_tab }
import ../rules/cars { Car, Drying }
import ../rules/helpers { at, golf, hours_from }
import ../rules/plans { Plan }
import ../sample
import ../screen { drawn }
import ../user { enter, enter_time, open_with, save_elsewhere }

with test_tabs

test "each step is drawn at its time, and hands-on work skips the night" {
  tab = open_tab("/")
  expect drawn(tab, "[aria-label='F-150'] .stretch") == [
    "Mon 13:00 to Mon 17:00",
    "Tue 08:00 to Tue 16:00",
    "Wed 08:00 to Wed 10:00",
    "Wed 10:00 to Wed 13:00",
    "Thu 09:00 to Thu 14:00",
  ]
  expect drawn(tab, "[aria-label='F-150'] .cure") == ["Wed 13:00 to Thu 13:00"]
  expect drawn(tab, "[aria-label='F-150'] .fill-wet") == ["Wed 13:00 to Wed 16:00"]
  expect drawn(tab, "[aria-label='F-150'] .promise") == ["Fri 12:00 to Fri 12:00"]
  expect drawn(tab, ".closed-hours")[0] == "Mon 17:00 to Tue 08:00"
}

test "the booth's row has each car from its first coat until it can be moved" {
  tab = open_tab("/")
  expect tab.texts(css(".booking")) == ["Civic", "Golf", "Outback", "F-150", "Corolla", "Transit"]
  expect drawn(tab, ".booking") == [
    "Mon 14:30 to night",
    "Tue 08:00 to Tue 12:00",
    "Tue 10:30 to Tue 14:00",
    "Wed 10:00 to Wed 16:00",
    "Thu 08:00 to Thu 12:30",
    "Thu 15:00 to Fri 10:30",
  ]
}

test "each row says how long its car waits, and when it's ready" {
  tab = open_tab("/")
  expect tab.texts(css(".wait"))
    == ["no wait", "waits 7 h", "waits 4 h 30 min", "waits 9 h", "waits 6 h 30 min", "waits 6 h"]
  expect tab.texts(css(".ready"))
    == [
      "Tue 12:00", "Wed 12:00 not firm", "Wed 13:00 not firm", "Thu 14:00 not firm", "Fri 12:00",
      "Fri 17:00 not firm",
    ].map(time => "Ready {time}")
}

test "the board follows a step into next week, and paper has all of it" {
  tab = open_tab("/")
  for _ in 0..4 { tab.press_in("Transit reassembly", "shift+right") }
  expect drawn(tab, "[aria-label='Transit reassembly']") == ["next Mon 10:00 to next Mon 12:00"]
  expect tab.bounding_box("Transit reassembly").overlaps(tab.bounding_box(css(".board")))
  expect tab.overflows_horizontally(css(".board"))
  tab.set_printing(true)
  expect not tab.overflows_horizontally(css(".board"))
}

test "each promise is labeled with its own time" {
  expect open_tab("/").texts(css(".promise span"))
    == ["14:00", "14:00", "16:00", "12:00", "16:00", "17:00"].map(time => "Pickup {time}")
}

// How many pixels of an element's width are inside another.
fn shown_width(tab: BrowserTab, part: Str, within: Str) -> F64 {
  (inner, outer) = (tab.bounding_box(part), tab.bounding_box(within))
  min(inner.x + inner.width, outer.x + outer.width) - max(inner.x, outer.x)
}

test "a long vehicle name leaves room for the customer" {
  tab = open_tab("/")
  tab.resize(1440, 900)
  (head, customer) = (".chosen > .row-head", css(".chosen .muted"))
  tab.click("F-150 paint")
  whole = tab.bounding_box(customer).width
  enter(tab, "Vehicle", "Mercedes-Benz Sprinter 316 CDI")
  expect shown_width(tab, customer, css(head)) > whole - 1.0
  expect shown_width(tab, css("{head} b"), css(head)) > 80.0
  expect tab.texts(css(head))
    == ["Mercedes-Benz Sprinter 316 CDI Mr Reyes Ready Thu 14:00 not firm"]
}

test "whichever name is long, part of each shows with the whole number, on any screen and on paper" {
  set_time_limit(120s)
  tab = open_tab("/")
  for vehicle in ["Golf", "Mercedes-Benz Sprinter 316 CDI"] {
    for customer in ["Mr Brandt", "Harbor Bakery and Catering Supplies"] {
      fleet = sample.week.cars.map(car => Car { ..car, vehicle, customer })
      save_elsewhere(tab, Plan { cars: fleet })
      for (width, is_printing) in [(1440, false), (390, false), (1050, true)] {
        tab.resize(width, 900)
        tab.set_printing(is_printing)
        for part in [css(".chosen b", text: vehicle), css(".chosen .muted", showing: customer)] {
          expect shown_width(tab, part, css(".chosen > .row-head")) > 22.0
        }

        // The number comes last, so it would be the first thing to be cut off.
        for name in [css(".chosen > .row-head > :first-child"), css(".booking:nth-child(2)")] {
          expect tab.texts(name)[0].contains(", 2") and not tab.overflows_horizontally(name)
        }
      }
    }
  }
}

test "a short stay in the booth shows a shared vehicle's name, with its customer below" {
  tab = open_tab("/")
  enter(tab, "Vehicle", "Civic")
  (vehicle, customer) =
    (css(".booking:first-child > :first-child"), css(".booking:first-child > :last-child"))
  expect not tab.overflows_horizontally(vehicle)
  expect tab.texts(customer) == ["(Ms Okafor)"] and tab.bounding_box(customer).width > 35.0
}

// A Golf that was done last week, with its paint on Thursday from 08:00 to 10:00.
fn last_weeks_golf() -> Car {
  Car {
    ..golf(),
    repair: hours_from("last Mon 08:00", 4),
    primer: hours_from("last Mon 13:00", 2),
    paint: hours_from("last Thu 08:00", 2),
    reassembly: hours_from("last Fri 08:00", 4),
    promise: at("last Fri 14:00"),
  }
}

const nothing = "Nothing to draw this week. Its times are on the job card."

test "the job card can put steps before Monday, and the board draws what reaches into the week" {
  tab = open_tab("/")
  enter_time(tab, "Repair", day: "2 weeks ago, Fri", time: "09:00")
  enter_time(tab, "Primer", day: "last Fri", time: "16:00")
  expect tab.texts(css(".outcome"))[..2] == ["ends Fri 2 weeks ago 15:00", "ends Mon 09:00"]
  expect tab.count(css("#step-2-repair")) == 0
  expect screen.when(tab, "Golf primer") == "last Fri 16:00 – Mon 09:00"
  expect drawn(tab, "[aria-label='Golf'] .stretch")
    == ["Mon 08:00 to Mon 09:00", "Tue 08:00 to Tue 10:00", "Wed 08:00 to Wed 12:00"]
  expect drawn(tab, "[aria-label='Golf'] .outline")
    == ["Mon 08:00 to Mon 09:00", "Tue 10:30 to Tue 12:00"]
}

test "last week's paint goes on curing, and holding the booth" {
  slow = Car {
    ..last_weeks_golf(),
    paint: hours_from("last Fri 08:00", 2),
    drying: Drying { to_move: 71 * 4, to_harden: 72 * 4 },
    reassembly: hours_from("last Fri 13:00", 4),
  }

  tab = open_with(Plan { cars: [slow, Car { ..last_weeks_golf(), id: 2, vehicle: "Mini" }] })
  expect drawn(tab, ".booking") == ["Mon 08:00 to Mon 09:00"]
  expect drawn(tab, ".car .fill-wet") == ["Mon 08:00 to Mon 09:00"]
  expect drawn(tab, ".cure") == ["Mon 08:00 to Mon 10:00"]
  expect tab.count(css(".step")) == 0 and tab.texts(css("#row-1 .track p")).is_empty()
}

test "a row with nothing left to draw says so, and its clashes are still listed" {
  tab = open_with(Plan {
    cars: [last_weeks_golf(), Car { ..last_weeks_golf(), id: 2, vehicle: "Mini" }],
  })

  expect tab.texts(css(".car .track")) == [nothing, nothing]
  expect tab.count(css(".booking, .outline, .board-row .clash-number")) == 0
  expect tab.has_text(css(".clash"), "both need the booth last Thu 08:00–12:00")

  // A promise is something to draw, and its label isn't lost under the row's head.
  enter_time(tab, "Pickup", day: "Mon", time: "08:00")
  expect tab.texts(css(".car .track")) == [nothing, "Pickup 08:00"]
  expect tab.bounding_box(css(".promise span")).x > tab.bounding_box(css("#row-2 .track")).x
}
