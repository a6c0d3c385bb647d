import ./helpers { at, golf, hours_from, moved }

test "every step goes a day, and the promise stays" {
  later = Car {
    ..golf(),
    repair: hours_from("Tue 08:00", 4),
    primer: hours_from("Tue 13:00", 2),
    paint: hours_from("Wed 08:00", 2),
    reassembly: hours_from("Thu 08:00", 4),
  }

  expect move(golf(), :later, at("Mon 08:00")) == later
  expect move(later, :earlier, at("Mon 08:00")) == golf()
}

test "Friday and the next Monday are a day apart, even if that leaves the paint soft" {
  over_weekend = moved(moved(golf(), :paint, "Fri 15:00"), :reassembly, "next Mon 08:00")
  slow = Car { ..over_weekend, drying: cars.Drying { to_move: 4, to_harden: 24 * 4 } }
  earlier = move(slow, :earlier, at("Tue 08:00"))
  expect earlier.reassembly == hours_from("Fri 08:00", 4) and earlier.cure().to == at("Fri 17:00")
  expect move(earlier, :later, at("Tue 08:00")) == slow
}

test "steps that have started stay, and one that begins just now hasn't" {
  expect move(golf(), :later, at("Mon 13:00")).primer == hours_from("Tue 13:00", 2)
  expect move(golf(), :later, at("Mon 13:15"))
    == Car { ..golf(), paint: hours_from("Wed 08:00", 2), reassembly: hours_from("Thu 08:00", 4) }
  expect move(golf(), each(Direction.all), at("Wed 08:15")) fails :all_started
}

test "a step can land just at now, but isn't stopped short there" {
  car = moved(golf(), :reassembly, "Thu 10:00")
  expect move(car, :earlier, at("Wed 10:00")).reassembly == hours_from("Wed 10:00", 4)
  expect move(car, :earlier, at("Wed 10:15")) fails :before_now(:reassembly)
  expect move(golf(), :earlier, at("Mon 08:00")) fails :before_now(:repair)
}

test "a step can land just as a started one ends, but isn't stopped short there" {
  expect move(moved(golf(), :primer, "Tue 12:00"), :earlier, at("Mon 09:00")).primer
    == hours_from("Mon 12:00", 2)
  expect move(moved(golf(), :primer, "Tue 11:45"), :earlier, at("Mon 09:00")) fails :too_soon(
    :primer
  )
}

test "work can end just as next week does, and a cure may run on" {
  now = at("Mon 08:00")
  last = moved(moved(golf(), :paint, "next Wed 15:00"), :reassembly, "next Thu 13:00")
  slow = Car { ..last, drying: cars.Drying { to_move: 4, to_harden: 72 * 4 } }
  expect move(slow, :later, now).reassembly == hours_from("next Fri 13:00", 4)
  expect move(slow, :later, now).cure().to == at("next Sun 17:00")
  expect move(moved(last, :reassembly, "next Thu 13:15"), :later, now) fails :past_next_week
}
