import ../rules/helpers { at, golf, moved, span }

test "open hours are to scale, and a night or a weekend is as wide as two of them" {
  expect position(at("Mon 08:00")) == 0.0
  expect position(at("Mon 17:00")) == 36.0
  expect position(at("Tue 00:30")) == 40.0
  expect position(at("Tue 09:00")) == 48.0
  expect width(span("Fri 17:00", "next Mon 08:00")) == 8.0
}

test "a later time is always further right" {
  for time in at("Mon 08:00")..at("next next Tue 08:00") {
    expect position(time) < position(time + 1)
  }
}

test "a step that's dropped where it's drawn stays there" {
  for start in 0..clock.horizon {
    expect start_at(position(clock.starting(start)) + 0.4) == start
  }
}

expect start_at(each(36.0, 40.0, 44.0)) == shift
expect start_at(-50.0) == 0

test "the board grows to show work or a promise in next week" {
  expect days_for([]) == 5
  expect days_for([moved(golf(), :reassembly, "Fri 13:00")]) == 5
  expect days_for([moved(golf(), :reassembly, "Fri 13:15")]) == 6
  expect days_for([Car { ..golf(), promise: at("next Wed 08:00") }]) == 8
}

test "the board begins as the shop opens on Monday" {
  expect position(at(each("Mon 4 weeks ago 08:00", "last Fri 16:00", "Mon 05:00"))) == 0.0
  expect width(span("last Fri 16:00", "Mon 09:00")) == 4.0
  expect shows(span("last Fri 16:00", "Mon 08:15"))
  expect not shows(span("last Fri 16:00", "Mon 08:00"))
}
