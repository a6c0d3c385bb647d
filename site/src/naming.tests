// Checks that the page always says which car it means.
import test_tabs { BrowserTab, css, open_tab, wait }
import ./rules/cars { Car }
import ./rules/plans { Plan }
import ./sample
import ./screen { call_rows }
import ./user { begin_new_car, enter, enter_time, open_with, point_to, press_at }

with test_tabs

test "two Golfs are told apart by their customers, and then by their rows" {
  tab = open_tab("/")
  tab.click("Outback paint")
  enter(tab, "Vehicle", "Golf")
  expect tab.texts(css(".clash p"))[0]
    == "Booth taken. The Golf (Mr Brandt) and the Golf (Mrs Lindqvist) both need the booth Tue 10:30–12:00, because the Golf (Mr Brandt) is still too wet to move."
  expect tab.texts(css(".remedy"))[0] == "Move the Golf (Mr Brandt)’s paint to Tue 15:00"

  enter(tab, "Customer", "Mr Brandt")
  expect tab.texts(css(".booking"))[1..3] == ["Golf (Mr Brandt, 1)", "Golf (Mr Brandt, 2)"]
  expect [tab.value("Vehicle"), tab.value("Customer")] == ["Golf", "Mr Brandt"]

  tab.click("Open the Golf (Mr Brandt, 1)’s job card")
  tab.click("Remove the Golf (Mr Brandt, 1)")
  expect screen.news(tab) == "The Golf (Mr Brandt, 1) was removed. Undo brings it back."
  expect screen.when(tab, "Golf paint") == "Tue 10:30–12:30"
}

const customers = ["Ms Okafor", "Acme", "Mrs Lindqvist", "Mr Reyes", "Dr Nair", "Acme"]

// The sample week, in which every car is a van.
fn open_vans() -> BrowserTab {
  vans = sample.week.cars.map(car => Car { ..car, vehicle: "Van", customer: customers[car.id - 1] })
  open_with(Plan { cars: vans })
}

// Wherever a van is seen or heard of, its customer follows, except in its field and its call.
fn has_no_bare_van(tab: BrowserTab) -> Bool {
  mentions = tab.screen().split_text("Van").list()[1..]
  mentions.all(rest => {
    customers.any(customer => rest.starts_with(" ({customer}") or rest.starts_with(" {customer}"))
      or rest.starts_with(`">`)
      or rest.starts_with(" · ")
  })
}

test "no sentence, fix, message or label calls a car by a name that another has" {
  set_time_limit(120s)
  tab = open_vans()
  expect has_no_bare_van(tab)
  for (control, entry, named) in [
    ("Paint day", "next Mon", "Acme, 1"),
    ("Close up the Van (Acme, 1)’s steps, to be ready Wed 12:00", "", "Acme, 1"),
    ("Paint length, in hours", "1", "Acme, 1"),
    ("Pearl", "", "Acme, 1"),
    ("Pickup day", "Fri", "Acme, 1"),
    ("Promise the Van (Dr Nair) for Fri 12:00 instead", "", "Dr Nair"),
    ("Customer", "Acme", "Acme, 2"),
    ("Move the Van (Acme, 3)’s paint to Thu 14:00", "", "Acme, 3"),
    ("Remove the Van (Acme, 3)", "", "Acme, 3"),
  ] {
    if entry.is_empty() {
      tab.click(control)
    } else if control.strip_suffix(" day") is some(label) {
      enter_time(tab, label, day: entry)
    } else {
      enter(tab, control, entry)
    }

    expect screen.news(tab).starts_with("The Van ({named})") and has_no_bare_van(tab)
    wait(1s)
  }

  press_at(tab, "Van (Acme, 1)", "Mon 09:00")
  point_to(tab, "Mon 10:00")
  expect screen.news(tab).starts_with("The Van (Acme, 1)’s repair") and has_no_bare_van(tab)
  tab.pointer_up()

  begin_new_car(tab, "Van", "Mr Reyes")
  tab.type("Damage (optional)", "Roof")
  tab.click("Book it in")
  expect screen.news(tab).starts_with("The Van (Mr Reyes, 2) is booked in") and has_no_bare_van(tab)
}

test "a row's head and a call only gain the number, and a phone shows whose each van is" {
  tab = open_vans()
  owners = ["Ms Okafor", "Acme, 1", "Mrs Lindqvist", "Mr Reyes", "Dr Nair", "Acme, 2"]
  expect tab.texts(css("{call_rows} > :first-child")) == owners.map(it => Text(it))
  tab.click("Copy")
  expect (tab.copied() else "").lines()[5]
    == "Acme, 2 (Van · Sliding door): Clear clash 4 before you confirm."
  for width in [1440, 390] {
    tab.resize(width, 900)
    expect tab.texts(css(".car > .row-head > :first-child")) == owners.map(owner => "Van {owner}")
  }
}
