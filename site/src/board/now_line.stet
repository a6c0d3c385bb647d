// Marks now on the board, and the past that leads up to it.
import browser
import ../planner
import ../rules/clock { Span }
import ../words
import ./measure { rect }
import ./placed { Placed }
import ./scale

// Both are behind the steps, which stay as easy to read as any others.
pub view NowLine(is_labeled: Bool) {
  now = planner.now

  <Placed class="past fill-past" span={Span { from: scale.left_edge, to: now }}/>
  <Placed
    class="now"
    class.on-friday={clock.day_of(now) == clock.friday}
    span={Span { from: now, to: now }}
  >
    if is_labeled { <b>"Now {words.moment(now)}"</b> }
  </Placed>
}

// Scrolls the board sideways to put the line in the middle, unless all of its label shows already.
pub fn bring_into_view(board: HTMLElement) {
  (left, right) = (rect(".ruler > .row-head"), rect(".heading"))
  (from, to) = (left.x + left.width, right.x + right.width)

  // The heading may not have followed the board yet, so the label is placed from the board's line.
  (line, label) = (rect(".board .now").x, rect(".now b"))
  label_from = line + label.x - rect(".heading .now").x
  if label_from >= from - 1.0 and label_from + label.width <= to { return }
  board.scroll_left += line - (from + to) / 2.0
}
