import ./helpers { at, golf, moved }

test "updating a car leaves the others, and a car that has gone isn't brought back" {
  other = Car { ..golf(), id: 2 }
  late = moved(golf(), :paint, "Tue 15:00")
  expect Plan { cars: [other, golf()] }.with_car(late).cars == [other, late]
  expect Plan { cars: [other] }.with_car(late).cars == [other]
}

test "the cure is split between open and closed hours" {
  plan = Plan { cars: [golf(), moved(Car { ..golf(), id: 2 }, :paint, "Tue 14:00")] }
  expect plan.wait() == (7 + 1) * 4
  expect plan.free_cure() == (5 + 11) * 4
}

test "a car can be ticked from its ready time on, by the wall clock" {
  hasty = moved(golf(), :reassembly, "Tue 10:00")
  quick = Car { ..golf(), reassembly: helpers.hours_from("Wed 13:00", 4) }
  (car, now, can_tick) = each(
    (golf(), "Wed 11:45", false),
    (golf(), "Wed 12:00", true),
    (quick, "Wed 17:00", true),
    (hasty, "Fri 17:00", false),
  )
  expect Plan { cars: [car], now: at(now) }.with_tick(1, true).is_collected(car) == can_tick
}

test "a tick doesn't pass to the next car that's given the same id" {
  plan = Plan { cars: [golf()], now: at("Fri 08:00") }.with_tick(1, true)
  expect plan.collected == [1] and plan.without(1).with_new(golf()).collected.is_empty()
}
