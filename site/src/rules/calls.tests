import ./helpers { at, golf, moved }

fn answers(cars: [Car]) -> List<Answer> { for_plan(Plan { cars }).map(call => call.answer) }

expect answers([]).is_empty()

test "primer or paint past closing holds a time back, and so does soft paint" {
  car = each(
    moved(golf(), :primer, "Mon 15:15"),
    moved(golf(), :paint, "Mon 15:15"),
    moved(golf(), :reassembly, "Tue 16:45"),
  )
  expect answers([car]) == [:hold_back([1])]
}

test "both cars that want the booth are held back, and one that follows them isn't" {
  follower = moved(Car { ..golf(), id: 3 }, :paint, "Tue 12:00")
  expect answers([golf(), follower, Car { ..golf(), id: 2 }])
    == [:hold_back([1]), :give(at("Wed 12:00")), :hold_back([1])]
}

test "a late car is given its real time, and its clash still takes up a number" {
  late = Car { ..golf(), promise: at("Tue 12:00") }
  overrun = moved(Car { ..late, id: 2 }, :paint, "Thu 16:00")
  expect answers([late, overrun]) == [:give(at("Wed 12:00")), :hold_back([2])]
}
