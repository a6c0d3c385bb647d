// Keeps a car's row clear of the board's heading, which stays at the top of the window.
import browser
import ./measure

// Scrolls the page back, if any of the row is under the heading or above it.
pub fn scroll_back_to(id: Int) {
  hidden = measure.rect(".heading").height - measure.rect("#row-{id}").y
  if hidden > 0.0 { window.scroll_by(0.0, -hidden.ceil()) }
}

// For a row that gets the focus. One that's out of the window is left to the browser, since it also
// gets the focus when the manager comes back from another window, and the page mustn't jump then.
pub fn uncover(id: Int) {
  row = measure.rect("#row-{id}")
  if row.y + row.height > 0.0 { scroll_back_to(id) }
}
