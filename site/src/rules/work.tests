import ./helpers { hours_from, span }

test "work stops at closing, and goes on at the next opening" {
  expect hours_from("Thu 15:00", 12).stretches() == [
    span("Thu 15:00", "Thu 17:00"),
    span("Fri 08:00", "Fri 17:00"),
    span("next Mon 08:00", "next Mon 09:00"),
  ]
  expect hours_from("Thu 15:00", 12).span() == span("Thu 15:00", "next Mon 09:00")
}

test "work that ends just at closing doesn't run over" {
  expect hours_from("Tue 15:00", 2).stretches() == [span("Tue 15:00", "Tue 17:00")]
  expect hours_from("Tue 15:00", 2).overrun() == 0
  expect hours_from("Tue 15:15", 2).overrun() == 1
}

test "last Friday's work goes on into Monday" {
  expect hours_from("last Fri 16:00", 2).stretches()
    == [span("last Fri 16:00", "last Fri 17:00"), span("Mon 08:00", "Mon 09:00")]
  expect hours_from("last Fri 16:00", 2).overrun() == 4
}
