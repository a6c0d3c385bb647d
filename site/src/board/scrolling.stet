// The board's two boxes, and all that scrolls them sideways.
import browser
import ../planner
import ./gesture
import ./now_line

// The heading can only stick to the window from outside the rows' box, so each scrolls the other.
pub view ScrolledTogether(heading: view(), rows: view()) {
  var heading_box: HTMLElement? = none
  var rows_box: HTMLElement? = none
  var scrolled = 0.0

  task scroll_with_drag {
    run while gesture.is_dragging

    await gesture.scroll_along(@rows_box else return)
  }

  task keep_now_in_view {
    restart on planner.now, @rows_box is none

    await next_draw()
    now_line.bring_into_view(@rows_box else return)
  }

  // A box that's just been moved reports that later, which mustn't undo what the other has done
  // since.
  fn keep_in_line(leader: HTMLElement?, follower: HTMLElement?) {
    (some(moved), some(other)) = (leader, follower) else return
    if moved.scroll_left == @scrolled { return }
    other.scroll_left = moved.scroll_left
    @scrolled = other.scroll_left
  }

  <div
    class="heading"
    on.mount={@heading_box = element}
    on.scroll={keep_in_line(@heading_box, @rows_box)}
  >
    <div class="heading-rows">heading()</div>
  </div>
  <div
    class="board"
    on.mount={@rows_box = element}
    on.scroll={keep_in_line(@rows_box, @heading_box)}
  >
    <div class="board-rows">rows()</div>
  </div>
}
