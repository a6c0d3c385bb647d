// Moves the work that's left on a car by a working day.
import ./cars { Car, Step }
import ./clashes
import ./clock { Now, whole_day }
import ./plans { Plan }
import ./replanning { has_started }
import ./work { Work }

// By the shop clock, the same time on the next working day is always one shift away.
pub table Direction | distance: Int {
  earlier           | -clock.shift
  later             | clock.shift
}

// `too_soon` has a step that would begin before the one ahead of it has ended.
pub type Refusal = all_started | before_now(Step) | too_soon(Step) | past_next_week

// Steps that have started stay. The others all go a whole day or not at all, and push nothing.
pub fn move(car: Car, direction: Direction, now: Now) -> Car {
  claim never panics
  claim if succeeds { is_a_day_away(car, result, direction, now) }
  claim if succeeds {
    replanning.keeps_the_past(car, result, now) and result != car
  }

  // It's refused only if there's nothing to move, or no car could have those times.
  claim if fails {
    every other: Car {
      other == car
        or not is_a_day_away(car, other, direction, now)
        or not replanning.keeps_the_past(car, other, now)
    }
  }

  prove every was: Work {
    every moved: Work {
      moved.length != was.length
        or follows_by_a_day(was, moved) == (moved.start == was.start + clock.shift)
    }
  } by {
    a_shift_is_a_day(was, moved)
  }

  first =
    Step.all.first_where(step => not has_started(car, step, now)) else fail Refusal.all_started

  // The steps that move keep their gaps, so only the first and the last can run into anything.
  start = car.work(first).start + direction.distance
  if start < clock.shop_time(now) { fail Refusal.before_now(first) }
  if start < car.earliest_after_work(first) { fail Refusal.too_soon(first) }
  if car.reassembly.end() + direction.distance > clock.horizon { fail Refusal.past_next_week }

  Car {
    ..car,
    repair: landing(car, :repair, direction, now),
    primer: landing(car, :primer, direction, now),
    paint: landing(car, :paint, direction, now),
    reassembly: landing(car, :reassembly, direction, now),
  }
}

fn landing(car: Car, step: Step, direction: Direction, now: Now) -> Work {
  was = car.work(step)
  if has_started(car, step, now) {
    was
  } else {
    Work { ..was, start: was.start + direction.distance }
  }
}

// It's the same job, and each step that hasn't started begins and ends one working day away.
spec fn is_a_day_away(before: Car, after: Car, direction: Direction, now: Now) -> Bool {
  cars.is_same_job(before, after) and every step: Step {
    (was, moved) = (before.work(step), after.work(step))
    moved.length == was.length
      and (has_started(before, step, now) or match direction {
        :earlier => follows_by_a_day(moved, was)
        :later => follows_by_a_day(was, moved)
      })
  }
}

spec fn follows_by_a_day(first: Work, second: Work) -> Bool {
  opaque

  second.span().from == next_working_day(first.span().from)
    and second.span().to == next_working_day(first.span().to)
}

// By the wall clock, that's 24 hours on, or 72 from a Friday.
spec fn next_working_day(time: Int) -> Int {
  time + if time.floor_div(whole_day).floor_mod(7) == 4 { 72 * 4 } else { 24 * 4 }
}

proof fn a_shift_is_a_day(first: Work, second: Work) {
  claim second.length != first.length
    or follows_by_a_day(first, second) == (second.start == first.start + clock.shift)

  starts_a_day_on(i16(first.start))
  starts_a_day_on(i16(first.end() - 1))
}

proof fn starts_a_day_on(time: i16) {
  claim clock.starting(Int(time) + clock.shift) == next_working_day(clock.starting(time))
}

// No other car changes, and nobody's Collected tick does.
pub proof fn leaves_the_rest_alone(plan: Plan, row: Size, direction: Direction) {
  require row < plan.cars.size

  claim if move(plan.cars[row], direction, plan.now) returns moved {
    after = plan.with_car(moved)
    after.cars.size == plan.cars.size and every other, car in plan.cars {
      after.cars[other] == (if other == row { moved } else { car })
        and after.is_collected(car) == plan.is_collected(car)
    }
  }

  if move(plan.cars[row], direction, plan.now) returns moved {
    prove every car in plan.cars {
      not plan.is_collected(car) or stays_clear(car, plan.cars[row], moved)
    } by {
      if plan.is_collected(car) { is_out_of_reach(car, plan.cars[row], moved, plan.now) }
    }
  }
}

spec fn stays_clear(gone: Car, was: Car, moved: Car) -> Bool {
  gone != was and (not clashes.is_real(:booth(moved, gone)) or clashes.is_real(:booth(was, gone)))
}

// A car that's ready by now has no step left to move, and is out of the booth before any that does.
proof fn is_out_of_reach(gone: Car, was: Car, moved: Car, now: Now) {
  require gone.ready() <= now
  require replanning.keeps_the_past(was, moved, now) and cars.is_same_job(was, moved)
  require not has_started(was, :reassembly, now)
  claim stays_clear(gone, was, moved)
}
