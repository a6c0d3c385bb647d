// Outlines each clash in a row, and gives it the number of the sentence that explains it.
import ../rules/clashes { Clash }
import ../rules/clock { WallTime }
import ./placed { Placed }
import ./scale

// This many numbers of three digits fit across the board at its narrowest.
const most_in_a_line = 30

pub data Mark { clash: Clash, number: Int }

// The clashes that belong in a row, with the numbers that they have among all of them. One that
// was over before Monday keeps its number and its sentence, but has nowhere to be drawn.
pub fn marks(found: [Clash], belongs: fn(Clash) -> Bool) -> List<Mark> {
  var kept = List<Mark>()
  for index, clash in found {
    if belongs(clash) and scale.shows(clash.span()) { kept.push(Mark { clash, number: index + 1 }) }
  }

  kept
}

// Marks the times that are at fault.
pub view Outlines(marks: [Mark]) {
  for mark in marks key mark.clash.id() {
    <Placed
      class="outline"
      class.soft={mark.clash is :soft_paint(_)}
      span={mark.clash.span()}
      role="img"
      aria-label="Clash {mark.number}"
    />
  }
}

// Each number goes on a top corner of its outline, or as near it as the other numbers allow.
pub view Numbers(marks: [Mark]) {
  <div class="numbers" aria-hidden="true">
    for index, line in lines(marks) key index { <Run marks={line}/> }
  </div>
}

// From left to right. Where corners meet, the wider outline's number gives way along its own edge.
// If there are too many for one line, neighbors are dealt out to different ones.
fn lines(marks: [Mark]) -> List<List<Mark>> {
  var dealt = List.filled(marks.size.ceil_div(most_in_a_line), List<Mark>())
  for index, mark in marks.sorted_by(mark => (corner(mark.clash), mark.clash.span().from)) {
    dealt[index % dealt.size].push(mark)
  }

  dealt
}

fn corner(clash: Clash) -> WallTime {
  if clash is :past_closing(_, _) | :soft_paint(_) { clash.span().from } else { clash.span().to }
}

// A box from the start of the row to the last number's corner, with the earlier numbers inside it.
// The browser then keeps them apart, whatever the zoom or the size of the paper.
view Run(marks: [Mark]) {
  last = marks.last() else return

  <div class="run" style.--corner={scale.position(corner(last.clash))}>
    <Run marks={marks[..marks.size - 1]}/>
    <b class="clash-number">"{last.number}"</b>
  </div>
}
