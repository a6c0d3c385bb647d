import ../words
import ./helpers { Row, at, disturbed, golf, moved }
import ./names { Names }

type ThisWeek = Int where 0 <= it < 180

test "a fix clears its clash and causes no other" (changes: [(Row, Step, ThisWeek); 4]) {
  plan = disturbed(changes, it => it)
  before = clashes.find(plan.cars)
  for clash in before {
    fix = suggest(plan, clash) else continue
    expect clash.involves(fix.car.id)
    for left in clashes.find(plan.with_car(fix.car).cars) {
      expect left.id() != clash.id() and before.any(known => known.id() == left.id())
    }
  }
}

test "a fix either keeps the promise that was made, or says when the car will be ready" (
  changes: [(Row, Step, ThisWeek); 2],
) {
  plan = disturbed(changes, it => it)
  for clash in clashes.find(plan.cars) {
    fix = suggest(plan, clash) else continue
    before = plan.car(fix.car.id) else panic("no such car")
    expect fix.car.ready() <= before.promise
      or words.offer(fix, Names(plan)).contains(words.moment(fix.car.ready()))
  }
}

test "a promise is only changed if closing up the gaps wouldn't keep it" {
  slack = Car { ..golf(), promise: at("Tue 12:00") }
  expect suggest(Plan { cars: [slack] }, :late(slack))?.remedy == Remedy.close_up
  tight = Car { ..golf(), promise: at("Tue 11:45") }
  expect suggest(Plan { cars: [tight] }, :late(tight))?.car
    == Car { ..tight, promise: at("Wed 12:00") }
}

test "nothing is suggested if every move would break a promise" {
  first = Car {
    ..moved(golf(), :paint, "Mon 15:00"),
    reassembly: helpers.hours_from("Tue 08:00", 4),
    promise: at("Tue 12:00"),
  }

  second = Car { ..first, id: 2 }
  expect suggest(Plan { cars: [first, second] }, :booth(first, second)) is none
}

type Quarter = Int where 0 <= it <= 36
type Weekday = Int where 0 <= it < 5

// Whether a fix changes only steps that were still to come, and to times that still are.
fn is_all_to_come(fix: Fix, plan: Plan, now: Int) -> Bool {
  before = plan.car(fix.car.id) else panic("no such car")
  (fix.car.promise == before.promise or fix.car.promise >= now) and Step.all.all(step => {
    (was, would_be) = (before.work(step).span().from, fix.car.work(step).span().from)
    was == would_be or min(was, would_be) >= now
  })
}

test "a fix changes only what's to come, and Monday's choice stands for as long as it does" (
  changes: [(Row, Step, ThisWeek); 3],
  day: Weekday,
  quarter: Quarter,
) {
  (monday, now) = (disturbed(changes, it => it), day * 96 + 32 + quarter)
  for clash in clashes.find(monday.cars) {
    offered = suggest(monday.at(now), clash)
    if offered is some(fix) { expect is_all_to_come(fix, monday, now) }
    if suggest(monday, clash) is some(first)
        and first.remedy is :move(_)
        and is_all_to_come(first, monday, now) {
      expect offered == first
    }
  }
}

test "closing up isn't offered to keep a promise while a started step holds the time back" {
  car = moved(moved(golf(), :primer, "Mon 16:00"), :paint, "Thu 08:00")
  expect suggest(Plan { cars: [car], now: at("Mon 16:00") }, :late(car))?.remedy == Remedy.close_up
  expect suggest(Plan { cars: [car], now: at("Mon 16:15") }, :late(car)) is none
}
