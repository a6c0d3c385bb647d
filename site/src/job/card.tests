import test_tabs { BrowserTab, css, open_tab, role, wait }
import ../sample
import ../screen { steps_of, when }
import ../user { enter, enter_time, set_now }

with test_tabs

test "the card shows the car that was last picked" {
  tab = open_tab("/")
  tab.click(each("Open the F-150’s job card", "F-150 primer"))
  expect [
    "Customer",
    "Paint length, in hours",
    "Drying in the booth, in hours",
    "The full cure, in hours",
  ].map(field => tab.value(field)) == ["Mr Reyes", "3", "3", "24"]
  expect tab.texts(css(".outcome")) == [
    "ends Tue 16:00", "ends Wed 10:00", "ends Wed 13:00", "out Wed 16:00", "hard Thu 13:00",
    "ends Thu 14:00", "ready Thu 14:00 not firm",
  ]
  expect tab.texts(css("#job-card [aria-pressed=true]")) == ["Pearl"]
}

test "a step can be moved and resized from the card" {
  tab = open_tab("/")
  enter_time(tab, "Primer", day: "Tue")
  expect when(tab, "Golf primer") == "Tue 14:30–16:30"
  enter_time(tab, "Primer", time: "15:00")
  enter(tab, "Paint length, in hours", "2.6")
  expect steps_of(tab, "Golf")
    == ["Mon 08:00–14:00", "Tue 15:00–17:00", "Wed 08:00–10:45", "Thu 08:00–12:00"]
}

test "a move that can't be made says why, and its field goes back" {
  tab = open_tab("/")
  enter_time(tab, "Paint", day: "next Fri")
  expect tab.is_visible("That would push work past the end of next week.")
  expect screen.time_on_card(tab, "Paint") == "Tue 08:00"
  tab.click("F-150 paint")
  enter_time(tab, "Paint", day: "Mon")
  expect tab.is_visible("Paint can’t start until the step before it has ended.")
  expect screen.time_on_card(tab, "Paint") == "Wed 10:00" and tab.is_disabled("Undo")
}

test "quicker drying frees the booth" {
  tab = open_tab("/")
  enter(tab, "Drying in the booth, in hours", "0.75")
  expect tab.has_text(css(".clash"), "both need the booth Tue 10:30–10:45")
  enter(tab, "Drying in the booth, in hours", "0.5")
  expect not tab.has_text(css(".clash"), "both need the booth")
}

test "a slower cure moves nothing, and shows that the paint would be soft" {
  tab = open_tab("/")
  before = steps_of(tab, "Golf")
  if each(true, false) { tab.click("Pearl") } else { enter(tab, "The full cure, in hours", "24") }
  expect steps_of(tab, "Golf") == before
  expect tab.has_text(
    css(".clash"),
    "The Golf’s reassembly starts Wed 08:00, but its paint is soft until Wed 10:00.",
  )
}

test "an earlier promise is missed" {
  tab = open_tab("/")
  enter_time(tab, "Pickup", time: "11:45")
  expect tab.has_text(
    css(".clash"),
    "promised to Mr Brandt for Wed 11:45, but won’t be ready until Wed 12:00.",
  )
  expect tab.texts(css(".figures > :nth-child(2) dd")) == ["1 of 6", "3 not firm"]
}

test "a name that's typed stays with its own car when another is picked, and can't be blank" {
  tab = open_tab("/")
  tab.type("Vehicle", " Polo ")
  tab.click("Civic paint")
  expect when(tab, "Polo paint") == "Tue 08:00–10:00"
  enter(tab, "Vehicle", "  ")
  expect tab.is_visible("Vehicle can’t be left blank.") and tab.value("Vehicle") == "Civic"
}

test "closing up a car's steps waits for the booth, and a second time has nothing to do" {
  tab = open_tab("/")
  tab.click("Outback paint")
  tab.click("Close up steps")
  expect when(tab, "Outback paint") == "Tue 12:00–14:00"
  tab.click("Close up steps")
  expect tab.is_visible("Each step is already as early as it can be.")
}

test "a pickup can be promised for closing time" {
  tab = open_tab("/")
  enter_time(tab, "Pickup", time: "17:00")
  enter_time(tab, "Pickup", day: "next Fri")
  expect screen.news(tab) == "The Golf is now promised for next Fri 17:00. Let Mr Brandt know."
}

test "the keyboard can open the card of a car that isn't in the last row" {
  tab = open_tab("/")
  tab.press_in("Open the Outback’s job card", "enter")
  for _ in 0..40 {
    if not tab.is_focused("Vehicle") { tab.press("tab") }
  }

  expect tab.is_focused("Vehicle")
  expect tab.value("Vehicle") == "Outback"
}

// Some browsers and screen readers click a button without giving it the focus.
type Opening = by_key | by_click | without_focus

test "however a car's card is opened, it's that car's, and Tab goes straight into it" {
  tab = open_tab("/")
  opening = each(Opening.all)
  for car in sample.week.cars {
    button = "Open the {car.vehicle}’s job card"
    match opening {
      :by_key => tab.press_in(button, "enter")
      :by_click => tab.click(button)
      :without_focus => tab.fire_event(button, "click")
    }

    tab.press("tab")
    expect tab.value("Vehicle") == car.vehicle
    expect tab.is_focused("Close up steps")
  }
}

test "Ctrl+Z after entering a length puts back the steps that it pushed" {
  tab = open_tab("/")
  before = steps_of(tab, "Golf")
  tab.type("Primer length, in hours", "12")
  tab.press("enter")
  tab.press("ctrl+z")
  tab.press("tab")
  expect steps_of(tab, "Golf") == before
}

fn drag_by_finger(tab: BrowserTab, id: Int, from: Str, to: Str) {
  row = css(".car:has(#step-{id}-paint)")
  tab.finger_down(row, screen.x_of(tab, from), 30.0)
  wait(600ms)
  tab.finger_move(row, screen.x_of(tab, to), 30.0)
  tab.finger_up()
}

test "a drying time that's typed isn't lost when a finger drags another car" {
  tab = open_tab("/")
  tab.type("The full cure, in hours", "24")
  drag_by_finger(tab, 4, "Wed 11:00", "Wed 13:00")
  expect when(tab, "F-150 paint") == "Wed 12:00–15:00"
  expect tab.is_visible(role(:img, "Golf cure, Tue 10:00 – Wed 10:00"))
}

type WayOut = tab_key | click_other_car | drag_other_car | drag_same_car | reload

test "however a field is left, what was typed is saved, or the browser asks first" {
  set_time_limit(120s)
  tab = open_tab("/")
  way = each(WayOut.all)
  for field in screen.typed_fields {
    tab.type(field, "9")
    match way {
      :tab_key => tab.press("tab")
      :click_other_car => tab.click("Civic paint")
      :drag_other_car => drag_by_finger(tab, 1, "Mon 09:00", "Mon 09:15")
      :drag_same_car => drag_by_finger(tab, sample.golf.id, "Mon 09:00", "Mon 09:15")
      :reload => {}
    }

    asked = tab.browser_messages().size
    tab.reload()
    expect (tab.browser_messages().size > asked) == (way == :reload)
    expect (tab.value(field) == "9") == (way != :reload)
    tab.store(:local, "plan", none)
  }
}

test "the card's longer days still fit the narrowest phone, and the narrowest window beside it" {
  tab = open_tab("/")
  enter_time(tab, "Repair", day: "4 weeks ago, Wed")
  for width in [320, 640, 1152] {
    tab.resize(width, 800)
    time = tab.bounding_box(screen.time_button("Repair"))
    hours = tab.bounding_box("Repair length, in hours")
    expect not time.overlaps(hours) and not tab.overflows_horizontally(css("#job-card"))
  }
}

test "the card still changes a step that has started, and pushes the later ones" {
  tab = open_tab("/")
  set_now(tab, "Wed 09:00")
  tab.click("Open the F-150’s job card")
  enter(tab, "Repair length, in hours", "15")
  expect steps_of(tab, "F-150")[1..3] == ["Wed 10:00–12:00", "Wed 12:00–15:00"]
  expect tab.texts(css(".outcome")).last() == "ready Fri 11:00"
}

test "the card can put a step that hadn't started in the past" {
  tab = open_tab("/")
  set_now(tab, "Wed 09:00")
  tab.click("Open the Transit’s job card")
  enter_time(tab, "Repair", day: "Mon")
  expect when(tab, "Transit repair") == "Mon 10:00 – Tue 12:00"
}

test "closing up stops at now, and leaves a step that has started" {
  tab = open_tab("/")
  (now, primer) = each(("Mon 14:15", "Mon 14:15–16:15"), ("Mon 15:00", "Mon 14:30–16:30"))
  set_now(tab, now)
  tab.click("Close up steps")
  expect steps_of(tab, "Golf")[1..3] == [primer, "Tue 14:00–16:00"]
  expect tab.texts(css(".outcome")).last() == "ready Wed 12:00"
}

test "closing up goes around a started primer, and has nothing to do once the paint has started" {
  tab = open_tab("/")
  tab.click("Open the Transit’s job card")
  set_now(tab, "Thu 13:00")
  tab.click("Close up steps")
  expect steps_of(tab, "Transit")[1..] == ["Thu 12:00–14:00", "Thu 14:00–17:00", "Fri 08:00–10:00"]
  expect tab.count(css(".clash")) == 3
  tab.click("Undo")
  set_now(tab, "Thu 15:15")
  tab.click("Close up steps")
  expect screen.saved(tab).cars == sample.week.cars
  expect screen.toasts(tab) == ["Each step is already as early as it can be."]
}

test "a start that's too early says so, and the step goes as early as it can" {
  tab = open_tab("/")
  enter_time(tab, "Paint", day: "Mon", time: "09:00")
  expect screen.toasts(tab) == ["Paint can’t start until the step before it has ended."]
  expect steps_of(tab, "Golf")[2..] == ["Mon 16:30 – Tue 09:30", "Wed 08:00–12:00"]
  expect tab.count(css(".clash")) == 6
  tab.click("Undo")
  expect screen.saved(tab) == sample.week
}
