// Turns a drag on the board into a move of the step that's held.
import browser
import extra/sortable/dragging
import ../changes/drag
import ../rules/cars { Car, Step }
import ../rules/clock
import ./measure
import ./scale

// `offset` is how far from the step's left edge it was grabbed.
data Grip { id: Int, step: Step, offset: F64 }

var offset = 0.0

live tracker = dragging.drag<Grip>(
  on.lift: lift(value),
  on.follow: follow(),
  on.drop: drag.drop(),
  on.cancel: drag.put_back(),
)

// A step that has started isn't lifted, so pulling at it doesn't scroll the board.
pub live is_dragging = @tracker.is_lifted and drag.held is not none

pub fn grab(car: Car, step: Step, press: PointerEvent) {
  // A finger doesn't take the focus from a field, whose typing would then go with its job card.
  if document.active_element is some(focused) { focused.blur() }

  step_edge = scale.position(car.work(step).span().from)
  @tracker.begin(
    Grip { id: car.id, step, offset: position_of(press.client_x) - step_edge },
    press.handle,
  )
}

fn lift(grip: Grip) {
  @offset = grip.offset
  drag.lift(grip.id, grip.step)
}

fn follow() {
  drag.aim(scale.start_at(position_of(@tracker.pointer.x) - @offset))
}

// Scrolls the board while the pointer is at its edge, and keeps the step under the pointer.
pub fn scroll_along(board: HTMLElement) {
  var last_frame = await Window.next_frame()
  loop {
    frame = await Window.next_frame()
    if not is_short_of_right_edge(board) { scroll_sideways(board, frame - last_frame) }
    last_frame = frame
    follow()
  }
}

// A step stays in its row, so scrolling the page up or down would only take it out of sight.
fn scroll_sideways(board: HTMLElement, elapsed: F64) {
  top = window.scroll_y
  @tracker.scroll_near_edges(board, elapsed)
  if window.scroll_y != top { window.scroll_to(window.scroll_x, top) }
}

// The usual margin for scrolling takes in Friday afternoon, so this one starts within the weekend.
fn is_short_of_right_edge(board: HTMLElement) -> Bool {
  (box, x) = (board.get_bounding_client_rect(), @tracker.pointer.x)
  x > box.x + box.width / 2.0
    and position_of(box.right) - position_of(x) > F64(scale.night_width) / 2.0
}

// Monday is measured each time, since the board may have been scrolled or resized.
fn position_of(client_x: F64) -> F64 {
  monday = measure.rect(".board .open-hours")
  (client_x - monday.x) / monday.width * F64(clock.shift)
}
