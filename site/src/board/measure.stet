import page

// Where a part of the board is in the window. It's only asked of parts that are drawn.
pub fn rect(selector: Str) -> page.Rect { page.rect(selector) else panic("the board isn't drawn") }
