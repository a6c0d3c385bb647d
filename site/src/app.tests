import test_tabs { css, open_tab }
import ./rules/cars { Car }
import ./rules/plans { Plan }
import ./sample
import ./screen { drawn }
import ./user { enter_time, open_with }

with test_tabs

test "the page fits a phone, where the board scrolls by itself" {
  tab = open_tab("/")
  expect not tab.overflows_horizontally(css(".board"))
  tab.resize(390, 800)
  expect tab.overflows_horizontally(css(".board"))
  expect not tab.overflows_horizontally(css("html"))
}

test "the figures sum up the sample week" {
  tab = open_tab("/")

  // The cures are 12 + 12 + 6 + 24 + 12 + 6 hours, of which 0 + 7 + 4.5 + 9 + 6.5 + 6 are open.
  expect screen.figures(tab) == ["4", "1 of 6", "33 h", "39 h"]
}

test "each clash is outlined where it happens, under the number of its sentence" {
  tab = open_tab("/")
  expect tab.texts(css(".clash b"))
    == ["1", "Booth taken.", "2", "Soft paint.", "3", "Promise missed.", "4", "Past closing."]
  expect tab.has_text(css(".clash"), "because the Golf is still too wet to move.")
  for row in ["Paint booth", "Golf", "Outback"] {
    expect drawn(tab, "[aria-label='{row}'] [aria-label='Clash 1']") == ["Tue 10:30 to Tue 12:00"]
  }

  expect drawn(tab, "[aria-label='F-150'] .outline") == ["Thu 09:00 to Thu 13:00"]
  expect drawn(tab, "[aria-label='Corolla'] .outline") == ["Thu 16:00 to Fri 12:00"]
  expect drawn(tab, "[aria-label='Transit'] .outline") == ["Thu 15:00 to Fri 09:00"]
  expect tab.texts(css(".board-row .clash-number")) == ["1", "1", "1", "2", "3", "4"]
  expect tab.texts(css(".ready.wrong")) == ["Ready Fri 12:00"]
}

test "a week with four of every car can still be rearranged" {
  crowd = Plan {
    cars: List.filled_by(24, id => Car { ..sample.week.cars[id % 6], id, vehicle: "Car {id}" }),
  }

  tab = open_with(crowd)

  // Each car's copies make 6 pairs, the Golfs and Outbacks make 16, and 3 cars have a clash alone.
  expect screen.figures(tab)[0] == "{6 * 6 + 16 + 3 * 4}"
  enter_time(tab, "Paint", time: "15:00")
  expect screen.figures(tab)[0] == "{64 - 3 - 4}"
}

test "nothing breaks under random use" {
  set_time_limit(120s)
  open_tab("/").run_random_steps(60)
}
