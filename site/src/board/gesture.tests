import test_tabs { css, open_tab, role, wait }
import ../rules/cars { Car }
import ../sample
import ../screen { drawn, steps_of, when, x_of }
import ../user { hold, point_to, press_at, save_elsewhere, set_now }

with test_tabs

test "dragging a paint job to late afternoon puts its wait in the night" {
  tab = open_tab("/")
  press_at(tab, "Golf", "Tue 09:00")
  point_to(tab, "Tue 16:00")

  // All of it shows before the drop.
  expect drawn(tab, "[aria-label='Golf'] .cure") == ["Tue 17:00 to night"]
  expect drawn(tab, ".trace") == ["Tue 08:00 to Tue 10:00"]
  expect tab.texts(css(".aim")) == ["Tue 15:00"]
  expect screen.figures(tab) == ["3", "3 of 6", "26 h", "46 h"]

  tab.pointer_up()
  expect screen.news(tab)
    == "The Golf’s paint is now Tue 15:00–17:00. All of its cure now falls in closed hours."
  expect when(tab, "Golf reassembly") == "Wed 08:00–12:00"
  expect tab.count(css(".trace")) == 0
  tab.press("right")
  expect tab.has_text(css(".clash"), "Golf’s paint from Tue 15:15 would run 15 min past closing")
}

test "the example in README.md runs as it's shown" {
  tab = open_tab("/")
  expect screen.figures(tab)[..2] == ["4", "1 of 6"]
  expect tab.texts(css("#row-{sample.golf.id} .wait")) == ["waits 7 h"]
  press_at(tab, "Golf", "Tue 09:00")
  point_to(tab, "Tue 16:00")
  expect tab.texts(css(".aim")) == ["Tue 15:00"]
  tab.pointer_up()
  expect screen.news(tab)
    == "The Golf’s paint is now Tue 15:00–17:00. All of its cure now falls in closed hours."
  expect screen.figures(tab)[..2] == ["3", "3 of 6"]
  expect tab.texts(css(screen.call_rows))[1].ends_with("It can be picked up from Wed 12:00.")
  tab.click("Undo")
  expect screen.saved(tab) == sample.week
}

test "a whole drag is one change, and what it pushed on the way comes back" {
  tab = open_tab("/")
  before = steps_of(tab, "Civic")
  press_at(tab, "Civic", "Mon 09:00")
  point_to(tab, "Thu 09:00")
  point_to(tab, "Tue 09:00")
  tab.pointer_up()
  expect steps_of(tab, "Civic")
    == ["Tue 08:00–11:00", "Tue 11:00–13:00", "Tue 13:00–15:30", "Wed 08:00–12:00"]
  tab.click("Undo")
  expect steps_of(tab, "Civic") == before and tab.is_disabled("Undo")
}

test "dragging a cure moves its paint" {
  tab = open_tab("/")
  press_at(tab, "Golf", "Tue 11:00")
  point_to(tab, "Tue 13:00")
  tab.pointer_up()
  expect when(tab, "Golf paint") == "Tue 10:00–12:00"
}

test "a click, or a drag that ends where it began, changes nothing" {
  tab = open_tab("/")
  tab.click("F-150 paint")
  press_at(tab, "F-150", "Wed 11:00")
  point_to(tab, "Thu 11:00")
  point_to(tab, "Wed 11:00")
  tab.pointer_up()
  expect tab.is_disabled("Undo")
}

test "Escape or Undo gives up a drag, and nothing else" {
  tab = open_tab("/")
  tab.press_in("Civic paint", "left")
  press_at(tab, "Golf", "Tue 09:00")
  point_to(tab, "Wed 09:00")
  tab.press(each("escape", "ctrl+z"))
  point_to(tab, "Thu 09:00")
  tab.pointer_up()
  expect when(tab, "Golf paint") == "Tue 08:00–10:00"
  expect when(tab, "Civic paint") == "Mon 14:15–16:45"
}

test "a step that's dragged far off the board stops where its car still fits in next week" {
  set_time_limit(120s)
  tab = open_tab("/")
  press_at(tab, "Golf", "Wed 09:00")
  point_to(tab, "Fri 17:00")
  tab.point_at(css(".board"), 1220.0, 180.0)
  wait(10s)
  tab.pointer_up()
  expect when(tab, "Golf reassembly") == "next Fri 13:00–17:00"
  expect tab.count(css(".day")) == 10
}

test "a finger rests on a step to move it, and a call that interrupts it puts the step back" {
  tab = open_tab("/")
  row = css(".car[aria-label='Golf']")
  for is_interrupted in [true, false] {
    expect when(tab, "Golf paint") == "Tue 08:00–10:00"
    tab.finger_down(row, x_of(tab, "Tue 09:00"), 30.0)
    wait(1s)
    tab.finger_move(row, x_of(tab, "Tue 16:00"), 30.0)
    expect when(tab, "Golf paint") == "Tue 15:00–17:00"
    if is_interrupted { tab.cancel_touch() } else { tab.finger_up() }
  }

  expect when(tab, "Golf paint") == "Tue 15:00–17:00" and tab.is_enabled("Undo")
}

test "a drag lands on the same time when the board is zoomed in and scrolled" {
  tab = open_tab("/")
  tab.click("Zoom in")
  tab.scroll_by(css(".board"), 300.0, 0.0)
  expect tab.bounding_box(css(".board-rows")).x < 0.0
  press_at(tab, "Golf", "Tue 09:00")
  point_to(tab, "Tue 15:45")
  tab.pointer_up()
  expect when(tab, "Golf paint") == "Tue 14:45–16:45"
}

test "a drag is given up if another tab changes the plan meanwhile" {
  tab = open_tab("/")
  press_at(tab, "Golf", "Tue 09:00")
  point_to(tab, "Tue 16:00")
  save_elsewhere(tab, sample.week.with_car(Car { ..sample.golf, vehicle: "Polo" }))
  tab.pointer_up()
  expect when(tab, "Polo paint") == "Tue 08:00–10:00"
}

test "a step's tooltip stays away while it's dragged" {
  tab = open_tab("/")
  tab.hover("Golf paint")
  wait(1s)
  expect tab.texts(role(:tooltip)) == ["Paint, Tue 08:00–10:00"]
  press_at(tab, "Golf", "Tue 09:00")
  point_to(tab, "Tue 15:00")
  wait(1s)
  expect not tab.is_visible(role(:tooltip))
}

test "paint that's held at the end of Friday stays there" {
  tab = open_tab("/")
  press_at(tab, "Golf", "Tue 09:00")
  point_to(tab, "Fri 16:00")
  wait(1s)
  tab.pointer_up()
  expect when(tab, "Golf paint") == "Fri 15:00–17:00"
}

test "while the whole week shows, a step that's held just before any closing time stays there" {
  set_time_limit(120s)
  tab = open_tab("/")
  tab.resize(each(1152, 1280, 1920), 800)
  tab.set_frame_rate(10)
  press_at(tab, "Civic", "Mon 16:45")
  for day in ["Tue", "Wed", "Thu", "Fri", "Mon"] {
    point_to(tab, "{day} 16:45")
    wait(1s)
    expect when(tab, "Civic paint") == "{day} 14:30–17:00"
  }
}

test "a drag and the arrow keys stop at now" {
  tab = open_tab("/")
  set_now(tab, "Wed 09:00")
  press_at(tab, "Transit", "Wed 11:00")
  point_to(tab, "Mon 11:00")
  tab.pointer_up()
  expect when(tab, "Transit repair") == "Wed 09:00 – Thu 11:00"
  for key in ["left", "shift+left"] { tab.press_in("Transit repair", key) }
  expect when(tab, "Transit repair") == "Wed 09:00 – Thu 11:00"
  tab.click("Undo")
  expect when(tab, "Transit repair") == "Wed 10:00 – Thu 12:00"
}

test "a step that has started can't be dragged or arrowed, and says why once" {
  set_time_limit(120s)
  tab = open_tab("/")
  set_now(tab, "Wed 09:00")
  saved = tab.stored(:local, "plan")
  (way, vehicle, step) = each(
    ("drag", "F-150", "primer"),
    ("drag the cure", "Golf", "paint"),
    ("left", "F-150", "primer"),
    ("right", "F-150", "primer"),
  )
  if way.starts_with("drag") {
    press_at(tab, vehicle, if way == "drag" { "Wed 08:30" } else { "Tue 14:00" })
    point_to(tab, "Thu 09:00")
    expect tab.count(css(".aim, .trace")) == 0
    tab.pointer_up()
  } else {
    tab.focus("F-150 primer")
    hold(tab, way, 4)
  }

  expect screen.toasts(tab)
    == ["The {vehicle}’s {step} has started. Use the job card to correct it."]
  expect tab.stored(:local, "plan") == saved and tab.value("Vehicle") == vehicle
}

test "a click on a step that has started only opens its card" {
  tab = open_tab("/")
  set_now(tab, "Wed 09:00")
  tab.click("F-150 primer")
  expect tab.value("Vehicle") == "F-150" and tab.count(css(".toast")) == 0
}
