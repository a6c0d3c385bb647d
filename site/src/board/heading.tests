// Checks that the days, the hours and the booth's row stay in view over a long board.
import test_tabs { BrowserTab, css, open_tab, wait }
import ../rules/intake { Request }
import ../sample
import ../screen { drawn, when }
import ../user { point_to, press_at, save_elsewhere }

with test_tabs

// The sample week, with enough cars booked in to make 20. The last is painted next week.
fn open_twenty(width: Int, height: Int) -> BrowserTab {
  var plan = sample.week
  for id in 7..=20 {
    request = Request { vehicle: "Car {id}", customer: "Ms Ito", size: :small, finish: :solid }
    plan = plan.with_new(intake.book(request, plan) else panic("there's no room"))
  }

  tab = open_tab("/")
  tab.resize(width, height)
  save_elsewhere(tab, plan)
  tab
}

// The ruler and the booth's row are in the window, and all of this element is below them.
fn is_under_heading(tab: BrowserTab, target: Str) -> Bool {
  (ruler, booth) = (tab.bounding_box(css(".ruler")), tab.bounding_box(css(".booth")))
  ruler.y >= -0.5 and tab.bounding_box(target).y >= booth.y + booth.height - 0.5
}

// The last car's paint is under its time on the ruler, and under its place in the booth.
fn is_lined_up(tab: BrowserTab) -> Bool {
  (paint, booking) = (css("#step-20-paint"), css("[aria-label^='Car 20 in the booth']"))
  drawn(tab, "#step-20-paint")[0].starts_with(when(tab, paint).cut_text("–").0)
    and (tab.bounding_box(paint).x - tab.bounding_box(booking).x).abs() < 1.0
}

test "the days, the hours and the booth are in view from the last of 20 cars" {
  tab = open_twenty(1440, 900)
  tab.click("Car 20 paint")
  expect when(tab, "Car 20 paint").starts_with("next")
  expect is_under_heading(tab, "Car 20 paint") and is_lined_up(tab)
  tab.scroll_by(css(".car.chosen"), 2000.0, 0.0)
  expect tab.bounding_boxes(css(".day"))[0].x < 0.0
  expect is_under_heading(tab, "Car 20 paint") and is_lined_up(tab)
}

test "going back up by Shift+Tab never leaves the focus under the heading" {
  set_time_limit(300s)
  (width, height) = each((1440, 900), (390, 600))
  tab = open_twenty(width, height)
  tab.focus("Car 20 reassembly")
  while not tab.is_focused("Open the Civic’s job card") {
    tab.press("shift+tab")
    expect is_under_heading(tab, css(":focus"))
  }
}

type Approach = click | arrow_key | tab_from_zoom | drag

// Scrolls until the heading covers the top half of a row's steps.
fn half_cover(tab: BrowserTab, row: Str) {
  (heading, top) = (tab.bounding_box(css(".booth")), tab.bounding_box(css(".ruler")).y)
  step = tab.bounding_box("{row} repair")
  covered_to = heading.y + heading.height - top
  tab.scroll_by(css(".booth > .row-head"), 0.0, step.y + step.height / 2.0 - covered_to)
}

test "a step that's half under the heading comes out, however it's reached" {
  tab = open_twenty(1440, 900)
  for approach in Approach.all {
    tab.focus(if approach == :arrow_key { "Civic repair" } else { "Zoom in" })
    half_cover(tab, "Civic")
    expect not is_under_heading(tab, "Civic repair")
    match approach {
      :arrow_key => tab.press("left")
      :tab_from_zoom => tab.press("tab")
      :click | :drag => {
        tab.point_at("Civic repair", 5.0, 20.0)
        tab.pointer_down()
        if approach == :drag { point_to(tab, "Mon 08:45") }
        tab.pointer_up()
      }
    }

    expect is_under_heading(tab, "Civic repair")
  }
}

test "the heading stays lined up, whichever part is scrolled, and at either zoom" {
  tab = open_twenty(each(1440, 820), 900)
  tab.click("Car 20 paint")
  for zoom in ["Zoom in", "Zoom out"] {
    tab.click(zoom)
    for (part, distance) in [(".car.chosen", -300.0), (".booth", 170.0), (".ruler", 9000.0)] {
      before = tab.bounding_box("Car 20 paint").x
      tab.scroll_by(css("{part} > .row-head"), distance, 0.0)
      expect tab.bounding_box("Car 20 paint").x != before
      expect is_under_heading(tab, "Car 20 paint") and is_lined_up(tab)
    }
  }
}

test "a step at the foot of the window stays in view while it's dragged, and lands by the ruler" {
  tab = open_twenty(1440, 900)
  step = tab.bounding_box("Car 14 repair")
  tab.scroll_by(css("h1"), 0.0, step.y + step.height - 895.0)
  tab.point_at("Car 14 repair", 1.0, 15.0)
  tab.pointer_down()
  tab.point_at(css(".car.chosen"), screen.x_of(tab, "Tue 08:00"), 35.0)
  tab.set_frame_rate(10)
  wait(4s)
  expect is_under_heading(tab, "Car 14 repair")
  tab.pointer_up()
  expect when(tab, "Car 14 repair") == "Tue 08:00–11:00"
}

test "a step that's far above comes back for an arrow key, but not as its window is returned to" {
  tab = open_twenty(1440, 900)
  tab.focus("Golf paint")
  tab.scroll_by(css("h1"), 0.0, 1500.0)
  tab.fire_event("Golf paint", "focus")
  expect tab.bounding_box("Golf paint").y < -1000.0
  tab.press("right")
  expect is_under_heading(tab, "Golf paint")
}

test "a name that's out of the window comes back for an arrow key, with no sideways scroll" {
  tab = open_twenty(1440, 900)
  tab.click("Zoom in")
  for (vehicle, distance) in [("Golf", 1500.0), ("Car 20", -1500.0)] {
    name = "Open the {vehicle}’s job card"
    tab.focus(name)
    tab.scroll_by(css(".booth > .row-head"), 200.0, 0.0)
    tab.scroll_by(css(".booth > .row-head"), 0.0, distance)
    monday = tab.bounding_boxes(css(".day"))[0].x
    expect not (0.0 < tab.bounding_box(name).y < 900.0)
    tab.press("right")
    expect is_under_heading(tab, name) and tab.bounding_box(name).y < 900.0
    expect tab.bounding_boxes(css(".day"))[0].x == monday
  }
}

test "a drag that points at the end of the ruler scrolls the board along, and the ruler with it" {
  tab = open_twenty(1440, 900)
  press_at(tab, "Golf", "Tue 09:00")
  tab.point_at(css(".heading"), 1375.0, 30.0)
  wait(500ms)
  tab.pointer_up()
  expect tab.bounding_boxes(css(".day"))[0].x < 100.0 and is_lined_up(tab)
}

test "a heading that's scrolled while there are no cars is lined up with those that come" {
  tab = open_tab("/")
  tab.resize(390, 800)
  tab.store(:local, "plan", `{"cars":[]}`)
  tab.scroll_by(css(".booth > .row-head"), 200.0, 0.0)
  save_elsewhere(tab, sample.week)
  expect tab.bounding_boxes(css(".day"))[0].x < 0.0
  expect drawn(tab, "#step-2-paint") == ["Tue 08:00 to Tue 10:00"]
}

test "printing leaves the board where it was scrolled to, and lined up with its heading" {
  tab = open_twenty(1440, 900)
  tab.click("Zoom in")
  tab.scroll_by(css(".booth > .row-head"), 700.0, 0.0)
  monday = tab.bounding_boxes(css(".day"))[0].x
  for is_printing in [true, false] {
    tab.set_printing(is_printing)
    expect is_lined_up(tab)
  }

  expect monday < 0.0 and tab.bounding_boxes(css(".day"))[0].x == monday
}
