// Keeps a car's row clear of the board's heading, which stays at the top of the window.
import browser
import page

// Scrolls the page back, if any of the row is under the heading or above it.
pub fn scroll_back_to(id: Int) {
  heading = page.rect(".heading") else panic("the board isn't drawn")
  hidden = heading.height - row(id).y
  if hidden > 0.0 { window.scroll_by(0.0, -hidden.ceil()) }
}

// For a row that gets the focus. One that's out of the window is left to the browser, since it also
// gets the focus when the manager comes back from another window, and the page mustn't jump then.
pub fn uncover(id: Int) {
  if row(id).y + row(id).height > 0.0 { scroll_back_to(id) }
}

fn row(id: Int) -> page.Rect { page.rect("#row-{id}") else panic("the row isn't drawn") }
