import ../rules/clock { Span }
import ./scale

// A box that covers a span of time. It's placed from the start of its row, or from the start of
// the box that it's `within`.
pub view Placed(span: Span, within: Span? = none, children: view(), ...div) {
  origin = scale.position(within?.from else scale.left_edge)
  <div
    class="placed"
    style.--left={scale.position(span.from) - origin}
    style.--width={scale.width(span)}
    ...
  >
    children()
  </div>
}
