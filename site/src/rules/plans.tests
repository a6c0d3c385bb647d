import ./helpers { golf, moved }

test "updating a car leaves the others, and a car that has gone isn't brought back" {
  other = Car { ..golf(), id: 2 }
  late = moved(golf(), :paint, "Tue 15:00")
  expect Plan { cars: [other, golf()] }.with_car(late).cars == [other, late]
  expect Plan { cars: [other] }.with_car(late).cars == [other]
}

test "the cure is split between open and closed hours" {
  plan = Plan { cars: [golf(), moved(Car { ..golf(), id: 2 }, :paint, "Tue 14:00")] }
  expect plan.wait() == (7 + 1) * 4
  expect plan.free_cure() == (5 + 11) * 4
}
