import ./cars { Drying, Step }
import ./helpers { Row, disturbed, golf, moved }
import ./model

// Moves a Golf that's in the booth on Tuesday until 12:00, where another is from 10:00 to 14:00.
fn notes_for(start: Str) -> List<Lengthened> {
  other = moved(Car { ..golf(), id: 2 }, :paint, "Tue 10:00")
  by_fix(Fix { remedy: :move(:paint), car: moved(golf(), :paint, start) }, [
    :late(other),
    :booth(golf(), other),
  ])
}

expect notes_for("Tue 08:15") == [Lengthened { number: 2, overlap: 9 }]

test "an overlap that shifts, shrinks or goes needs no note" {
  expect notes_for(each("Tue 12:00", "Tue 13:00", "Tue 14:00")).is_empty()
}

test "an overlap is measured by the wall clock, through the night" {
  slow = Car { ..golf(), drying: Drying { to_move: 20 * 4, to_harden: 24 * 4 } }
  other = moved(Car { ..slow, id: 2 }, :paint, "Tue 15:00")
  fix = Fix { remedy: :move(:paint), car: moved(slow, :paint, "Tue 14:00") }
  expect by_fix(fix, [:booth(slow, other)]) == [Lengthened { number: 1, overlap: 21 * 4 }]
}

fn lived_overlap(plan: Plan, first: Int, second: Int) -> Int {
  stays = [first, second].map(id => model.live_through(plan.car(id) else panic("no such car")))
  stays[0].in_booth.count(time => stays[1].in_booth.has(time))
}

type Midweek = Int where 36 <= it < 108

test "a fix's notes are the overlaps that grow in the model" (changes: [(Row, Step, Midweek); 3]) {
  plan = disturbed(changes, it => it)
  found = clashes.find(plan.cars)
  for cleared in found {
    fix = fixes.suggest(plan, cleared) else continue
    var grown = List<Lengthened>()
    for index, clash in found {
      :booth(a, b) = clash else continue
      after = lived_overlap(plan.with_car(fix.car), a.id, b.id)
      if after > lived_overlap(plan, a.id, b.id) {
        grown.push(Lengthened { number: index + 1, overlap: after })
      }
    }

    expect by_fix(fix, found) == grown
  }
}
