import ./helpers { at, golf, hours_from, moved, shop }

test "a step has started once now is past its first minute, and not at it" {
  for now in ["Mon 17:00", "Tue 08:00"] { expect not has_started(golf(), :paint, at(now)) }
  expect has_started(golf(), :paint, at("Tue 08:15"))
  expect has_started(moved(golf(), :repair, "last Fri 16:45"), :repair, at("Mon 08:00"))
}

test "a step stops at now or at the step before it, whichever is later" {
  (now, stop) =
    each(("Mon 14:00", "Mon 15:00"), ("Mon 16:00", "Mon 16:00"), ("Mon 17:00", "Tue 08:00"))
  expect dragged(golf(), :paint, shop("Mon 08:00"), at(now)).paint == hours_from(stop, 2)
}

test "an hour's nudge goes only as far as now" {
  expect nudged(golf(), :primer, -4, at("Mon 12:45"))?.primer == hours_from("Mon 12:45", 2)
}

test "a step that has started goes neither way" {
  expect dragged(golf(), :paint, shop(each("Mon 08:00", "Thu 08:00")), at("Tue 08:15")) == golf()
  expect nudged(golf(), :paint, each(-1, 1), at("Tue 08:15")) == golf()
}
