import ./helpers { at, golf, hours_from, moved, shop, span }

fn starts_at(car: Car, times: [Str]) -> Bool {
  Step.all.map(step => car.work(step).span().from) == times.map(at)
}

test "a car holds the booth until it's dry enough to move, and cures through the night" {
  car = moved(golf(), :paint, "Tue 15:00")
  expect car.booth() == span("Tue 15:00", "Tue 19:00")
  expect car.cure() == span("Tue 17:00", "Wed 05:00")
}

test "painting late in the day loses the wait, and the car is ready just as soon" {
  late = moved(golf(), :paint, "Tue 15:00")
  expect (golf().wait(), late.wait()) == (7 * 4, 0)
  expect golf().ready() == at("Wed 12:00") and late.ready() == at("Wed 12:00")
}

test "a move uses up the gaps before it pushes" {
  expect starts_at(moved(golf(), :repair, "Mon 09:00"), [
    "Mon 09:00", "Mon 13:00", "Tue 08:00", "Wed 08:00",
  ])
  expect starts_at(moved(golf(), :repair, "Mon 10:00"), [
    "Mon 10:00", "Mon 14:00", "Tue 08:00", "Wed 08:00",
  ])
  expect starts_at(moved(golf(), :repair, "Wed 08:00"), [
    "Wed 08:00", "Wed 12:00", "Wed 14:00", "Thu 08:00",
  ])
}

test "a step that's moved earlier stops at the one before it, and pulls nothing along" {
  expect starts_at(moved(golf(), :paint, "Mon 08:00"), [
    "Mon 08:00", "Mon 13:00", "Mon 15:00", "Wed 08:00",
  ])
}

test "a longer step pushes as a move does" {
  car = golf().with_work(:repair, hours_from("Mon 08:00", 9)) else panic("refused")
  expect starts_at(car, ["Mon 08:00", "Tue 08:00", "Tue 10:00", "Wed 08:00"])
}

test "paint that's sprayed on Friday cures over the weekend" {
  slow = Car { ..golf(), drying: Drying { to_move: 8, to_harden: 48 * 4 } }
  expect moved(slow, :paint, "Fri 15:00").ready() == at("next Mon 12:00")
}

test "a car that's reassembled on soft paint isn't ready until that's hard" {
  hasty = moved(golf(), :reassembly, "Tue 10:00")
  expect hasty.ready() == at("Wed 08:00")
  expect Car { ..hasty, drying: Drying { to_move: 8, to_harden: 7 * 4 } }.ready() == at("Tue 17:00")
}

test "a push that doesn't reach the paint leaves a hasty reassembly where it was put" {
  hasty = moved(golf(), :reassembly, "Tue 10:00")
  expect moved(hasty, :repair, "Mon 10:00").reassembly == hasty.reassembly
}

test "no work is pushed past the end of next week" {
  expect moved(golf(), :reassembly, "next Fri 13:00").ready() == at("next Fri 17:00")
  expect golf().with_start(:reassembly, shop("next Fri 13:15")) is none
  expect golf().with_start(:paint, shop("next Fri 08:00")) is none
}

test "any step can be made longer" {
  (step, starts) = each(
    (Step.repair, ["Mon 08:00", "Tue 11:00", "Tue 13:00", "Wed 08:00"]),
    (Step.primer, ["Mon 08:00", "Mon 13:00", "Tue 16:00", "Thu 08:00"]),
    (Step.paint, ["Mon 08:00", "Mon 13:00", "Tue 08:00", "Thu 08:00"]),
    (Step.reassembly, ["Mon 08:00", "Mon 13:00", "Tue 08:00", "Wed 08:00"]),
  )
  car = golf().with_length(step, 12 * 4) else panic("refused")
  expect car.work(step).length == 12 * 4 and starts_at(car, starts)
}

test "a primer can grow until the reassembly would miss the last closing time" {
  quick = Car { ..golf(), drying: Drying { to_move: 4, to_harden: 4 } }
  car = moved(quick, :primer, "next Thu 08:00")
  expect car.with_length(:primer, 11 * 4)?.ready() == at("next Fri 17:00")
  expect car.with_length(:primer, 11 * 4 + 1) is none
}
