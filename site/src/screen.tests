// Reads the board as a person would, by where things are drawn against the ruler.
import test_tabs { BrowserTab, css }
import ./words

// The time at a place across the window. It's "night" anywhere in the closed hours.
fn time_under(tab: BrowserTab, x: F64) -> Text {
  names = tab.texts(css(".day b"))
  for index, day in tab.bounding_boxes(css(".day")) {
    quarters = ((x - day.x) / day.width * 36.0).round().to_int_clamped(-1, 37)
    if 0 <= quarters <= 36 { return "{names[index]} {words.time_of_day(32 + quarters)}" }
  }

  "night"
}

// Where each match of a selector begins and ends.
pub fn drawn(tab: BrowserTab, selector: Str) -> List<Text> {
  boxes = tab.bounding_boxes(css(selector))
  boxes.map(box => "{time_under(tab, box.x)} to {time_under(tab, box.x + box.width)}")
}

// The times that a step, such as "Golf paint", gives a screen reader.
pub fn when(tab: BrowserTab, step: Str) -> Text {
  tab.attribute(step, "aria-valuetext") else panic("that isn't a step")
}

pub fn steps_of(tab: BrowserTab, vehicle: Str) -> List<Text> {
  ["repair", "primer", "paint", "reassembly"].map(step => when(tab, "{vehicle} {step}"))
}

pub fn news(tab: BrowserTab) -> Text { tab.texts(css(".news")).join("") }
pub fn figures(tab: BrowserTab) -> List<Text> { tab.texts(css(".figures dd")) }
