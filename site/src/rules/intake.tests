import ./cars { Drying }
import ./helpers { at, golf, hours_from }

test "a job has the lengths of its size, and the drying times of its finish" {
  (size, lengths, finish, drying) = each(
    (JobSize.small, [3, 1, 2, 2], Finish.solid, Drying { to_move: 6, to_harden: 6 * 4 }),
    (JobSize.medium, [8, 2, 2, 4], Finish.pearl, Drying { to_move: 12, to_harden: 24 * 4 }),
    (JobSize.heavy, [16, 3, 3, 6], Finish.metallic, Drying { to_move: 8, to_harden: 12 * 4 }),
  )
  car = book(Request { size, finish }, Plan { cars: [] }) else panic("no room")
  expect Step.all.map(step => car.work(step).length) == lengths.map(hours => hours * 4)
  expect car.drying == drying
}

test "a new car waits for the booth, and is promised for the evening that it's ready" {
  car = book(Request { size: :medium }, Plan { cars: [golf()] }) else panic("no room")
  expect car.paint == hours_from("Tue 12:00", 2)
  expect (car.ready(), car.promise) == (at("Wed 12:00"), at("Wed 17:00"))
  expect clashes.find([golf(), car]).is_empty()
}

test "a car that arrives on the last Thursday fits only if the job is small" {
  request = Request { arrival_day: 8, size: :medium, finish: :solid }
  expect book(request, Plan { cars: [] }) is none
  car = book(Request { ..request, size: :small }, Plan { cars: [] }) else panic("no room")
  expect (car.repair.span().from, car.promise) == (at("next Thu 08:00"), at("next Fri 17:00"))
}

test "a car that arrives today starts now, or at the next opening, and a later one as it arrives" {
  (now, arrival_day, start) = each(
    ("Wed 13:15", 2, "Wed 13:15"),
    ("Wed 17:00", 2, "Thu 08:00"),
    ("Fri 17:00", 4, "next Mon 08:00"),
    ("Wed 13:15", 3, "Thu 08:00"),
  )
  expect book(Request { arrival_day }, Plan { cars: [], now: at(now) })?.repair
    == hours_from(start, 8)
}
