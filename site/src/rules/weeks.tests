import ../sample
import ./calls
import ./cars { Drying }
import ./helpers { Row, at, disturbed, golf, moved }
import ./model

test "a car is too old by its repair or by its promise, unless it has been collected" {
  (time, is_too_old) = each(("Fri 4 weeks ago 16:45", true), ("Mon 3 weeks ago 08:00", false))
  car = each(moved(golf(), :repair, time), Car { ..golf(), promise: at(time) })
  plan = Plan { cars: [car], now: at("Fri 17:00") }
  expect (too_old(plan) == [car]) == is_too_old and (next(plan) is none) == is_too_old
  expect next(plan.with_tick(car.id, true)) == Plan { cars: [] }
}

type Start = Int where -540 <= it < 360

test "the cars that stay have the same clashes and outlook, and live the same days a week earlier" (
  changes: [(Row, Step, Start); 8],
  drying: Drying,
  ticked: List<Row>,
) {
  friday = sample.week.with_car(Car { ..sample.golf, drying }).at(at("Fri 17:00"))
  var plan = disturbed(changes, it => it, week: friday)
  for row in ticked { plan = plan.with_tick(plan.cars[row].id, true) }
  after = next(plan) else panic("no time is that old")

  before = calls.for_plan(plan).filter(call => not plan.collected.has(call.car.id))
  expect after.cars.map(car => car.id) == before.map(call => call.car.id)
  expect calls.for_plan(after).map(call => call.outlook()) == before.map(call => call.outlook())
  expect clashes.find(after.cars).map(clash => clash.id())
    == clashes.find(plan.cars)
      .filter(clash => not plan.collected.any(id => clash.involves(id)))
      .map(clash => clash.id())
  for row, car in after.cars {
    was = model.live_through(before[row].car)
    expect model.live_through(car) == model.Outcome {
      ..was,
      in_booth: was.in_booth.map(time => time - 672),
      ready: was.ready - 672,
    }
  }
}
