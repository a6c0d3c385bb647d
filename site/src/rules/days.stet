// Moves the work that's left on a car by a working day.
import ./cars { Car, Step }
import ./clock { Now }
import ./replanning { has_started }
import ./work { Work }

// By the shop clock, the same time on the next working day is always one shift away.
pub table Direction | distance: Int {
  earlier           | -clock.shift
  later             | clock.shift
}

// `too_soon` has a step that would begin before the one ahead of it has ended.
pub type Refusal = all_started | before_now(Step) | too_soon(Step) | past_next_week

// Steps that have started stay. The others all go a whole day or not at all, and push nothing.
pub fn move(car: Car, direction: Direction, now: Now) -> Car {
  first =
    Step.all.first_where(step => not has_started(car, step, now)) else fail Refusal.all_started

  // The steps that move keep their gaps, so only the first and the last can run into anything.
  start = car.work(first).start + direction.distance
  if start < clock.shop_time(now) { fail Refusal.before_now(first) }
  if start < car.earliest(first) { fail Refusal.too_soon(first) }
  if car.reassembly.end() + direction.distance > clock.horizon { fail Refusal.past_next_week }

  Car {
    ..car,
    repair: landing(car, :repair, direction, now),
    primer: landing(car, :primer, direction, now),
    paint: landing(car, :paint, direction, now),
    reassembly: landing(car, :reassembly, direction, now),
  }
}

fn landing(car: Car, step: Step, direction: Direction, now: Now) -> Work {
  was = car.work(step)
  if has_started(car, step, now) {
    was
  } else {
    Work { ..was, start: was.start + direction.distance }
  }
}
