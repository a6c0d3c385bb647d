// Carries the plan over into next week.
import ./cars { Car, Step }
import ./clashes { is_real, is_workable }
import ./clock { week }
import ./plans { Plan }
import ./work { Work }

pub fn staying(plan: Plan) -> List<Car> { plan.cars.filter(car => not plan.is_collected(car)) }

// The cars that would carry over a time from more than four weeks back.
pub fn too_old(plan: Plan) -> List<Car> {
  claim result == staying(plan).filter(car => has_old_time(car))

  first_kept = clock.midnight(clock.first_workday) + week
  prove every car in staying(plan) {
    has_old_time(car) == (min(car.repair.span().from, car.promise) < first_kept)
  } by {
    repair_is_first(car)
  }

  staying(plan).filter(car => min(car.repair.span().from, car.promise) < first_kept)
}

spec fn has_old_time(car: Car) -> Bool {
  car.promise - 7 * 24 * 4 < -28 * 24 * 4
    or any step: Step { car.work(step).span().from - 7 * 24 * 4 < -28 * 24 * 4 }
}

// Next week's plan as it stands on Monday morning. Returns none if any car is too old.
pub fn next(plan: Plan) -> Plan? {
  claim never panics
  claim (result is none) == any car in staying(plan) { has_old_time(car) }
  claim if result is some(after) {
    after.now == clock.opening
      and after.collected.is_empty()
      and after.cars.size == staying(plan).size
      and every row, car in staying(plan) { is_carried_over(car, after.cars[row]) }
  }

  if not too_old(plan).is_empty() { return none }
  kept = staying(plan)
  prove every later in 0..kept.size {
    every earlier in 0..later { kept[earlier].id != kept[later].id }
  }

  Plan { cars: kept.map(car => week_earlier(car)) }
}

fn week_earlier(car: Car) -> Car {
  proved require not has_old_time(car)
  claim is_carried_over(car, result)

  proof work.starts_in_order(car.repair, clock.midnight(clock.first_workday) + week)
  proof clock.pickups_are_alike(i16(car.cure().to))
  Car {
    ..car,
    repair: shifted(car.repair),
    primer: shifted(car.primer),
    paint: shifted(car.paint),
    reassembly: shifted(car.reassembly),
    promise: car.promise - week,
  }
}

fn shifted(work: Work) -> Work {
  require work.start >= clock.oldest + clock.working_week
  claim result.span().from == work.span().from - week and result.span().to == work.span().to - week
  claim result.overrun() == work.overrun()

  proof clock.starts_are_alike(i32(work.start))
  proof clock.starts_are_alike(i32(work.end() - 1))
  Work { ..work, start: work.start - clock.working_week }
}

proof fn repair_is_first(car: Car) {
  claim every step: Step { car.repair.span().from <= car.work(step).span().from }

  prove every step: Step { car.repair.span().from <= car.work(step).span().from } by {
    work.starts_in_order(car.work(step), car.repair.span().from)
  }
}

// It's the same job, and each of its times is seven days earlier by the wall clock.
spec fn is_carried_over(before: Car, after: Car) -> Bool {
  seven_days = 7 * 24 * 4
  cars.is_same_job(Car { ..before, promise: after.promise }, after)
    and after.promise == before.promise - seven_days
    and after.ready() == before.ready() - seven_days
    and every step: Step {
      (was, became) = (before.work(step), after.work(step))
      became.length == was.length
        and became.span().from == was.span().from - seven_days
        and became.span().to == was.span().to - seven_days
    }
}

// A car that stays has the same clashes. So it's late, or held back, just if it was before.
pub proof fn keeps_clashes_and_outlook(plan: Plan, after: Plan, row: Size) {
  require next(plan) == after and row < after.cars.size

  spec stayed = staying(plan)
  spec (was, car) = (stayed[row], after.cars[row])
  claim has_same_own_clashes(was, car)
  claim every other in 0..stayed.size {
    is_real(:booth(after.cars[other], car)) == is_real(:booth(stayed[other], was))
  }

  // None is lost with the cars that leave.
  claim every gone in plan.cars {
    not plan.is_collected(gone) or not is_real(:booth(gone, was))
  }

  claim car.is_late() == was.is_late()
    and is_workable(car, after.cars) == is_workable(was, plan.cars)

  proof own_clashes_carry_over(was, car)
  prove every other in 0..stayed.size {
    is_real(:booth(after.cars[other], car)) == is_real(:booth(stayed[other], was))
  } by {
    booth_clash_carries_over(stayed[other], was, after.cars[other], car)
  }

  prove every gone in plan.cars {
    not plan.is_collected(gone) or not is_real(:booth(gone, was))
  } by {
    collected_car_has_booth(plan, gone, was)
  }

  prove every other in 0..stayed.size { after.cars[other].id == stayed[other].id }
  prove every other in plan.cars { plan.is_collected(other) or stayed.has(other) }
  prove is_workable(was, stayed) == is_workable(was, plan.cars)
}

spec fn has_same_own_clashes(was: Car, car: Car) -> Bool {
  is_real(:late(car)) == is_real(:late(was))
    and is_real(:soft_paint(car)) == is_real(:soft_paint(was))
    and every step: Step {
      is_real(:past_closing(car, step)) == is_real(:past_closing(was, step))
    }
}

proof fn own_clashes_carry_over(was: Car, car: Car) {
  require is_carried_over(was, car)
  claim has_same_own_clashes(was, car)
  claim car.primer.overrun() == was.primer.overrun() and car.paint.overrun() == was.paint.overrun()
}

proof fn booth_clash_carries_over(a: Car, b: Car, next_a: Car, next_b: Car) {
  require is_carried_over(a, next_a) and is_carried_over(b, next_b)
  claim is_real(:booth(next_a, next_b)) == is_real(:booth(a, b))

  prove clashes.share_booth(next_a, next_b) == clashes.share_booth(a, b)
}

proof fn collected_car_has_booth(plan: Plan, gone: Car, other: Car) {
  require plan.cars.has(gone) and plan.cars.has(other) and not plan.is_collected(other)
  claim not plan.is_collected(gone) or not is_real(:booth(gone, other))

  prove is_real(:booth(gone, other)) == is_real(:booth(other, gone))
}
