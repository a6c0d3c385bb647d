import random
import test_tabs { BrowserTab, css, open_tab }
import ./rules/cars { Step }
import ./rules/clock
import ./rules/helpers { golf, moved }
import ./rules/plans { Plan }
import ./sample
import ./screen { call_rows }
import ./user { enter_time, save_elsewhere }

with test_tabs

// Each car's time in the Ready column, which has to be the one in its row's head and on its card.
fn ready_times(tab: BrowserTab) -> List<Text> {
  times = tab.texts(css("{call_rows} > :nth-child(4) b"))
  expect tab.texts(css(".car .ready")) == times.map(time => "Ready {time}")
  for row, car in sample.week.cars {
    tab.focus("{car.vehicle} repair")
    expect tab.texts(css("#job-card .outcome")).last() == "ready {times[row]}"
  }

  times
}

fn promises(tab: BrowserTab) -> Text { tab.texts(css(".figures > :nth-child(2) dd")).join(", ") }

test "a time in doubt is marked in all three places, and isn't counted as kept" {
  set_time_limit(120s)
  tab = open_tab("/")
  tab.resize(each(1440, 390), 900)
  expect promises(tab) == "1 of 6, 4 not firm"
  expect ready_times(tab) == [
    "Tue 12:00", "Wed 12:00 not firm", "Wed 13:00 not firm", "Thu 14:00 not firm", "Fri 12:00",
    "Fri 17:00 not firm",
  ]

  tab.focus("Golf paint")
  enter_time(tab, "Paint", time: "15:00")
  expect promises(tab) == "3 of 6, 2 not firm"
  expect ready_times(tab) == [
    "Tue 12:00", "Wed 12:00", "Wed 13:00", "Thu 14:00 not firm", "Fri 12:00", "Fri 17:00 not firm",
  ]

  tab.set_printing(true)
  expect tab.count(css(".car .not-firm")) == 2 and tab.count(css("#calls .not-firm")) == 2
  expect promises(tab) == "3 of 6, 2 not firm"
}

test "a late car's time is marked too, but it's counted as missed" {
  tab = open_tab("/")
  tab.click("Civic repair")
  enter_time(tab, "Repair", day: "Tue", time: "10:00")
  expect tab.texts(css("#calls .status"))[0] == "Late"
  expect ready_times(tab)[0] == "Thu 12:00 not firm"
  expect promises(tab) == "0 of 6, 4 not firm"
}

test "the figure is red only for a missed promise, and the board stays put as its note goes" {
  tab = open_tab("/")
  (red, top) = (css(".figures > :nth-child(2) .wrong"), tab.bounding_box(css(".frame")).y)
  expect tab.texts(red) == ["1 of 6"]
  save_elsewhere(tab, Plan { cars: [moved(golf(), :primer, "Mon 16:00")] })
  expect promises(tab) == "0 of 1, 1 not firm" and not tab.is_visible(red)
  save_elsewhere(tab, Plan { cars: [golf()] })
  expect promises(tab) == "1 of 1" and tab.bounding_box(css(".frame")).y == top
}

test "in any week, a time is marked exactly when its call doesn't give it out" {
  set_time_limit(120s)
  tab = open_tab("/")
  var dice = random.new(1), plan = sample.week
  for _ in 0..8 {
    for _ in 0..3 {
      (car, step) = (plan.cars[dice.below(6)], Step.all[dice.below(4)])
      plan = plan.with_car(car.with_start_near(step, dice.below(4 * clock.shift)))
    }

    save_elsewhere(tab, plan)
    (advice, outlooks) =
      (tab.texts(css("{call_rows} > :last-child")), tab.texts(css("#calls .status")))
    expect ready_times(tab).map(time => time.ends_with("not firm"))
      == advice.map(said => said.contains("before you"))
    expect screen.figures(tab)[1] == "{outlooks.count(outlook => outlook == "On time")} of 6"
  }
}

test "the longest time and its mark fit in the head and the column, on any screen and on paper" {
  set_time_limit(120s)
  tab = open_tab("/")
  last = moved(moved(golf(), :paint, "next Thu 08:00"), :reassembly, "next Thu 10:00")
  slow = cars.Car { ..last, drying: cars.Drying { to_move: 0, to_harden: 72 * 4 } }
  var oldest = golf()
  for step in Step.all { oldest = moved(oldest, step, "Wed 4 weeks ago 08:00") }
  (car, time) = each((slow, "Mon after next 08:00"), (oldest, "Thu 4 weeks ago 11:00"))
  save_elsewhere(tab, Plan { cars: [car] })
  for (width, is_printing) in [(1440, false), (820, false), (390, false), (1050, true)] {
    tab.resize(width, 900)
    tab.set_printing(is_printing)
    expect tab.texts(css(".ready")) == ["Ready {time} not firm"]
    (head, mark) = (tab.bounding_box(css(".car")), tab.bounding_box(css(".car .not-firm")))
    expect mark.y + mark.height <= head.y + head.height
    for place in [".ready", "{call_rows} > :nth-child(4)"] {
      expect not tab.overflows_horizontally(css(place))
    }
  }
}
