// What can still be moved, now that part of the week has gone. Only the job card can change the
// rest.
import ./cars { Car, Step }
import ./clock { Now, ShopTime }

pub fn has_started(car: Car, step: Step, now: Now) -> Bool {
  claim result == (car.work(step).span().from < now)
  claim never panics

  car.work(step).start < clock.shop_time(now)
}

// A step that has started is as it was, and no other step or promise is put before now.
pub spec fn keeps_the_past(before: Car, after: Car, now: Now) -> Bool {
  (after.promise == before.promise or after.promise >= now) and keeps_past_steps(before, after, now)
}

pub spec fn keeps_past_steps(before: Car, after: Car, now: Now) -> Bool {
  every step: Step {
    if has_started(before, step, now) {
      after.work(step) == before.work(step)
    } else {
      not has_started(after, step, now)
    }
  }
}

// The first start that's open to a step that hasn't started: after the work before it, and not
// before now.
pub fn earliest_from_now(car: Car, step: Step, now: Now) -> ShopTime {
  max(car.earliest_after_work(step), clock.shop_time(now))
}

// The car with a step dragged to a time, or as near it as now and the end of next week allow.
pub fn dragged(car: Car, step: Step, start: ShopTime, now: Now) -> Car {
  claim never panics
  claim keeps_the_past(car, result, now)
  claim has_started(car, step, now)
    or result == car.with_start_near(step, max(start, clock.shop_time(now)))

  if has_started(car, step, now) { return car }

  // Where it is always fits, so the search for a time that does never goes back past now.
  prove car.with_start(step, car.work(step).start) is not none
  moved = car.with_start_near(step, max(start, clock.shop_time(now)))
  prove moved.work(step).start >= min(car.work(step).start, max(start, clock.shop_time(now)))
  moved
}

// The same for an arrow key, except that it returns none if the move doesn't fit.
pub fn nudged(car: Car, step: Step, distance: i8, now: Now) -> Car? {
  claim never panics
  claim if result is some(moved) { keeps_the_past(car, moved, now) }
  claim has_started(car, step, now)
    or cars.is_done_if_it_fits(
      car,
      result,
      step,
      max(car.work(step).start + distance, clock.shop_time(now)),
      car.work(step).length,
    )

  if has_started(car, step, now) { return car }
  car.with_start(step, max(car.work(step).start + distance, clock.shop_time(now)))
}
