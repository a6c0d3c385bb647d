import ../rules/clashes { Clash }
import ./placed { Placed }

// Marks the time that's at fault, with the number of the sentence that explains it.
pub view Outline(clash: Clash, number: Int) {
  <Placed
    class="outline"
    class.soft={clash is :soft_paint(_)}
    span={clash.span()}
    role="img"
    aria-label="Clash {number}"
  >
    <b class="clash-number" class.leading={clash is :past_closing(_, _) | :soft_paint(_)}>
      "{number}"
    </b>
  </Placed>
}
