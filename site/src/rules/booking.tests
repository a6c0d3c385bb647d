import ./helpers { at, golf, hours_from, moved }

test "the steps close up behind the repair, and the car's own booking is no obstacle" {
  car = moved(golf(), :paint, "Mon 15:00")
  booked = soonest(car, Plan { cars: [car] }) else panic("no room")
  expect booked.primer == hours_from("Mon 12:00", 2)
  expect booked.paint == hours_from("Mon 14:00", 2)
  expect booked.reassembly == hours_from("Tue 08:00", 4)
}

test "paint waits for the morning, and then for a drying car to leave the booth" {
  car = moved(Car { ..golf(), id: 2 }, :repair, "Mon 09:15")
  expect soonest(car, Plan { cars: [golf()] })?.paint == hours_from("Tue 12:00", 2)
}

test "there's no slot for spraying that takes more than a day" {
  car = golf().with_length(:paint, clock.shift + 1) else panic("no room")
  expect soonest(car, Plan { cars: [] }) is none
}

test "a step that has started stays, clash and all, and the rest close up from now" {
  car = moved(moved(golf(), :primer, "Mon 16:00"), :paint, "Thu 08:00")
  booked = soonest(car, Plan { cars: [car], now: at("Tue 10:15") }) else panic("no room")
  expect (booked.primer, booked.paint) == (car.primer, hours_from("Tue 10:15", 2))
  expect booked.reassembly == hours_from("Wed 08:00", 4)
}

test "reassembly comes forward no further than now, however long the paint has been hard" {
  car = moved(golf(), :reassembly, "Fri 08:00")
  plan = Plan { cars: [car, Car { ..golf(), id: 2 }], now: at("Wed 17:00") }
  expect soonest(car, plan) == moved(car, :reassembly, "Thu 08:00")
}

test "a car whose reassembly has started stays as it is, even on soft paint" {
  car = moved(golf(), :reassembly, "Tue 10:00")
  expect soonest(car, Plan { cars: [car], now: at("Tue 10:15") }) == car
}
