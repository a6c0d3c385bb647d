import ../rules/helpers { golf, moved }

test "only bookings that overlap share the row, and a lane is used again once it's free" {
  starts = ["Wed 08:00", "Tue 08:00", "Tue 12:00", "Tue 10:00"]
  cars = List.filled_by(4, id => moved(Car { ..golf(), id }, :paint, starts[id]))
  expect stack(cars).map(it => "car {it.car.id}: {it.lane + 1} of {it.lanes}")
    == ["car 1: 1 of 2", "car 3: 2 of 2", "car 2: 1 of 2", "car 0: 1 of 1"]
}
