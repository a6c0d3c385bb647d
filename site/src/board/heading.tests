// Checks that the days, the hours and the booth's row stay in view over a long board.
import json
import test_tabs { BrowserTab, css, open_tab }
import ../rules/intake { Request }
import ../sample
import ../screen { drawn, when }
import ../words

with test_tabs

// The sample week, with enough cars booked in to make 20. The last is painted next week.
fn open_twenty(width: Int, height: Int) -> BrowserTab {
  var plan = sample.week
  for id in 7..=20 {
    request = Request { vehicle: "Car {id}", customer: "Ms Ito", size: :small, finish: :solid }
    plan = plan.with_new(intake.book(request, plan) else panic("there's no room"))
  }

  tab = open_tab("/")
  tab.resize(width, height)
  tab.store(:local, "plan", json.encode(plan))
  tab
}

// The ruler and the booth's row are in the window, and all of this element is below them.
fn is_under_heading(tab: BrowserTab, target: Str) -> Bool {
  (ruler, booth) = (tab.bounding_box(css(".ruler")), tab.bounding_box(css(".booth")))
  ruler.y >= -0.5 and tab.bounding_box(target).y >= booth.y + booth.height - 0.5
}

// The last car's paint is under its time on the ruler, and under its place in the booth.
fn is_lined_up(tab: BrowserTab) -> Bool {
  (paint, booking) = (css("#step-20-paint"), css("[aria-label^='Car 20 in the booth']"))
  drawn(tab, "#step-20-paint")[0].starts_with(when(tab, paint).cut_text("–").0)
    and (tab.bounding_box(paint).x - tab.bounding_box(booking).x).abs() < 1.0
}

test "the days, the hours and the booth are in view from the last of 20 cars" {
  tab = open_twenty(1440, 900)
  tab.click("Car 20 paint")
  expect when(tab, "Car 20 paint").starts_with("next")
  expect is_under_heading(tab, "Car 20 paint") and is_lined_up(tab)
  tab.scroll_by(css(".car.chosen"), 2000.0, 0.0)
  expect tab.bounding_boxes(css(".day"))[0].x < 0.0
  expect is_under_heading(tab, "Car 20 paint") and is_lined_up(tab)
}
