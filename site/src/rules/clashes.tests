import ./cars { Drying }
import ./helpers { at, golf, moved, span }
import ./model

// A car whose customer is in no hurry.
fn painted_at(id: Int, start: Str) -> Car {
  moved(Car { ..golf(), id, promise: at("next Fri 17:00") }, :paint, start)
}

expect find([]).is_empty()
expect find([golf()]).is_empty()

test "a drying car keeps the next one out of the booth, until the moment that it can be moved" {
  eager = painted_at(2, "Tue 11:45")
  expect find([golf(), eager]) == [:booth(golf(), eager)]
  expect find([eager, golf()]).map(clash => clash.span()) == [span("Tue 11:45", "Tue 12:00")]
  expect find([golf(), painted_at(2, "Tue 12:00")]).is_empty()
}

test "three cars in the booth at once are three clashes" {
  crowd = [golf(), painted_at(2, "Tue 08:00"), painted_at(3, "Tue 08:00")]
  expect find(crowd).map(clash => clash.id()) == ["booth 1 2", "booth 1 3", "booth 2 3"]
  expect find(crowd).map(clash => clash.involves(2)) == [true, false, true]
}

test "a slow paint still holds the booth the next morning" {
  slow = Car { ..painted_at(1, "Mon 15:00"), drying: Drying { to_move: 16 * 4, to_harden: 24 * 4 } }
  found = find([slow, painted_at(2, "Tue 08:00")])
  expect found.map(clash => clash.span()) == [span("Tue 08:00", "Tue 09:00")]
}

test "primer and paint are flagged past closing, but a repair can be left overnight" {
  painted = painted_at(1, "Fri 15:15")
  expect find([painted]) == [:past_closing(painted, :paint)]
  primed = moved(golf(), :primer, "Mon 15:15")
  expect find([primed]) == [:past_closing(primed, :primer)]
  expect find([primed])[0].span() == span("Mon 15:15", "Tue 08:15")
  expect find([moved(golf(), :repair, "Mon 15:00")]).is_empty()
}

test "reassembly can start at the moment that the paint is hard" {
  quick = Car { ..golf(), drying: Drying { to_move: 4, to_harden: 4 * 4 } }
  expect find([moved(quick, :reassembly, "Tue 14:00")]).is_empty()
  hasty = moved(quick, :reassembly, "Tue 13:45")
  expect find([hasty]) == [:soft_paint(hasty)]
  expect find([hasty])[0].span() == span("Tue 13:45", "Tue 14:00")
}

test "a promise is kept by a car that's ready just then" {
  expect find([Car { ..golf(), promise: at("Wed 12:00") }]).is_empty()
  tight = Car { ..golf(), promise: at("Wed 11:45") }
  expect find([tight]) == [:late(tight)]
}

test "reassembling on soft paint doesn't keep a promise" {
  hasty = Car { ..moved(golf(), :reassembly, "Tue 10:00"), promise: at("Tue 17:00") }
  expect find([hasty]) == [:soft_paint(hasty), :late(hasty)]
}

type Start = Int where 0 <= it < 360

fn rearranged(id: Int, drying: Drying, moves: [(Step, Start)], weeks_ago: Int) -> Car {
  var car = Car { ..golf(), id, drying, promise: golf().promise - weeks_ago * 7 * 96 }
  for step in Step.all {
    car = car.with_start_near(step, car.work(step).start - weeks_ago * 180)
  }

  for (step, start) in moves { car = car.with_start_near(step, start - weeks_ago * 180) }
  car
}

test "two cars clash just as they do in the model" (
  drying: [Drying; 2],
  moves: [List<(Step, Start)>; 2],
) {
  weeks_ago = each(0, 1, 4)
  pair = List.filled_by(2, id => rearranged(id, drying[id], moves[id], weeks_ago))
  (found, lived) = (find(pair), pair.map(model.live_through))
  shared = lived[0].in_booth.count(time => lived[1].in_booth.has(time))
  expect found.filter(clash => clash is :booth(_, _)).sum(clash => clash.span().length()) == shared
  for id, car in pair {
    (own, outcome) = (found.filter(clash => clash.involves(id)), lived[id])
    expect car.ready() == outcome.ready and car.wait() == outcome.wait
    expect own.count(clash => clash is :past_closing(_, _)) == outcome.interrupted_coats
    expect own.has(:soft_paint(car)) == outcome.is_soft
    expect own.has(:late(car)) == (outcome.ready > car.promise)
  }
}
