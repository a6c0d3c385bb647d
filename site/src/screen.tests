// Finds and reads what the page shows and has saved, and changes nothing. The board is read as a
// person would, by where things are drawn against the ruler.
import json
import test_tabs { BrowserTab, css }
import ./rules/helpers { at }
import ./rules/plans { Plan }
import ./sample
import ./words

// The job card's fields that are typed in. "9" is a new and valid value for each.
pub const typed_fields = [
  "Vehicle",
  "Customer",
  "Damage",
  "Repair length, in hours",
  "Primer length, in hours",
  "Paint length, in hours",
  "Drying in the booth, in hours",
  "The full cure, in hours",
  "Reassembly length, in hours",
]

// The selector for the rows of the morning calls.
pub const call_rows = "#calls tbody tr:has(.status)"

pub fn now(tab: BrowserTab) -> Text { tab.texts(css("#set-now")).join("").replace("Now: ", "") }

// The job card's button for the day and time of a step, or of "Pickup".
pub fn time_button(label: Str) -> Text { css("#job-card button[aria-label^='{label}: ']") }

pub fn time_on_card(tab: BrowserTab, label: Str) -> Text {
  tab.texts(time_button(label)).join("").replace(" Change", "")
}

pub fn saved(tab: BrowserTab) -> Plan {
  text = tab.stored(:local, "plan") else return sample.week
  json.try_decode<Plan>(text) else panic("the saved plan can't be read")
}

// The time at a place across the window. It's "night" anywhere in the closed hours.
fn time_under(tab: BrowserTab, x: F64) -> Text {
  names = tab.texts(css(".day b"))
  for index, day in tab.bounding_boxes(css(".day")) {
    quarters = ((x - day.x) / day.width * 36.0).round().to_int_clamped(-1, 37)
    if 0 <= quarters <= 36 { return "{names[index]} {words.time_of_day(32 + quarters)}" }
  }

  "night"
}

// Where each match of a selector begins and ends.
pub fn drawn(tab: BrowserTab, selector: Str) -> List<Text> {
  boxes = tab.bounding_boxes(css(selector))
  boxes.map(box => "{time_under(tab, box.x)} to {time_under(tab, box.x + box.width)}")
}

// The times that a step, such as "Golf paint", gives a screen reader.
pub fn when(tab: BrowserTab, step: Str) -> Text {
  tab.attribute(step, "aria-valuetext") else panic("that isn't a step")
}

pub fn steps_of(tab: BrowserTab, vehicle: Str) -> List<Text> {
  ["repair", "primer", "paint", "reassembly"].map(step => when(tab, "{vehicle} {step}"))
}

pub fn news(tab: BrowserTab) -> Text { tab.texts(css(".news")).join("") }

// The words of each toast, without its button.
pub fn toasts(tab: BrowserTab) -> List<Text> {
  tab.texts(css(".toast")).map(text => text.replace(" ×", ""))
}

pub fn figures(tab: BrowserTab) -> List<Text> { tab.texts(css(".figures dt + dd")) }

// How far a time is from the left of a row. It may be in a day that isn't drawn yet.
pub fn x_of(tab: BrowserTab, time: Str) -> F64 {
  days = tab.bounding_boxes(css(".day"))
  monday = days[0].x - tab.bounding_box(css(".board-rows")).x
  (day, quarters) = (at(time) / 96, at(time) % 96 - 32)
  columns = if day < 7 { day } else { day - 2 }
  monday + F64(columns) * (days[1].x - days[0].x) + F64(quarters) * days[0].width / 36.0
}
