import test_tabs { css, open_tab, role }
import ./screen { call_rows }
import ./user { enter_time, point_to, press_at }

with test_tabs

test "a ready time is only given out if no clash puts it in doubt" {
  tab = open_tab("/")
  expect tab.texts(css(call_rows)) == [
    "Ms Okafor Civic · Front bumper Tue 14:00 Tue 12:00 On time It can be picked up from Tue 12:00.",
    "Mr Brandt Golf · Rear quarter panel Wed 14:00 Wed 12:00 not firm Not firm Clear clash 1 before you confirm.",
    "Mrs Lindqvist Outback · Tailgate Wed 16:00 Wed 13:00 not firm Not firm Clear clash 1 before you confirm.",
    "Mr Reyes F-150 · Bedside and door Fri 12:00 Thu 14:00 not firm Not firm Clear clash 2 before you confirm.",
    "Dr Nair Corolla · Hood and fender Thu 16:00 Fri 12:00 Late Apologize, and offer Fri 12:00 instead.",
    "Harbor Bakery Transit · Sliding door Fri 17:00 Fri 17:00 not firm Not firm Clear clash 4 before you confirm.",
  ]
}

test "primer that runs past closing holds back a time that was firm, late or not" {
  tab = open_tab("/")
  tab.click("Corolla primer")
  enter_time(tab, "Primer", time: "15:15")
  expect tab.texts(css(call_rows))[4]
    == "Dr Nair Corolla · Hood and fender Thu 16:00 Fri 12:00 not firm Late Warn of a delay, and clear clash 3 before you give a time."
  enter_time(tab, "Pickup", day: "Fri")
  expect tab.texts(css(call_rows))[4]
    == "Dr Nair Corolla · Hood and fender Fri 16:00 Fri 12:00 not firm Not firm Clear clash 3 before you confirm."
  expect tab.texts(css(".clash"))[2].starts_with("3 Past closing. Spraying the Corolla’s primer")
}

test "the calls follow the plan, and can be copied" {
  tab = open_tab("/")
  enter_time(tab, "Paint", day: "Thu", time: "16:00")
  tab.click("Copy")
  expect (tab.copied() else "").lines()[1..3] == [
    "Mr Brandt (Golf · Rear quarter panel): Warn of a delay, and clear clashes 1 and 5 before you give a time.",
    "Mrs Lindqvist (Outback · Tailgate): It can be picked up from Wed 13:00.",
  ]
}

test "the calls follow a drag before it's dropped, as the clashes' numbers do" {
  tab = open_tab("/")
  press_at(tab, "Golf", "Tue 09:00")
  point_to(tab, "Tue 16:00")
  expect tab.texts(css("{call_rows} > :last-child"))[1..4] == [
    "It can be picked up from Wed 12:00.",
    "It can be picked up from Wed 13:00.",
    "Clear clash 1 before you confirm.",
  ]
}

test "the promises sort by time, and not by the names of their days" {
  tab = open_tab("/")
  tab.click(role(:button, "Promised"))
  expect tab.texts(css("{call_rows} > :nth-child(3)"))
    == ["Tue 14:00", "Wed 14:00", "Wed 16:00", "Thu 16:00", "Fri 12:00", "Fri 17:00"]
}

test "no column is cut off on a tablet" {
  tab = open_tab("/")
  tab.resize(820, 1100)
  table = tab.bounding_box(css("#calls table"))
  expect table.x + table.width <= 820.0
}

test "no cell of the calls is cut short, in any width of window" {
  tab = open_tab("/")
  enter_time(tab, "Pickup", day: "next Wed")
  for width in [770, 820, 1024, 1440] {
    tab.resize(width, 1100)
    for column in 1..=6 {
      expect not tab.overflows_horizontally(css("{call_rows}:nth-child(2) > :nth-child({column})"))
    }
  }
}
