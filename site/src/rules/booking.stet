// Finds the soonest way through the shop for one car, around the others.
import ./cars { Car, Step }
import ./clashes
import ./clock { ShopTime, Span }
import ./plans { Plan }
import ./replanning { has_started, keeps_past_steps }
import ./work { Length, Work }

// Leaves the repair where it is, and any step that has started. Each of the others goes to the
// first time from now on that has no clash. Returns none if there's no room before the end of next
// week.
pub fn soonest(car: Car, plan: Plan) -> Car? {
  claim never panics
  claim if result is some(booked) {
    cars.is_same_job(car, booked) and is_way_for(car, booked, plan)
  }

  // Only a step that has started can be left with a clash.
  claim if result is some(booked) and not has_started(car, :primer, plan.now) {
    clashes.is_workable(booked, plan.cars)
  }

  // If there's any way, one is found, and no other starts a step sooner or is ready sooner.
  claim every other: Car {
    if is_way_for(car, other, plan) { result is some(booked) and is_no_later(booked, other) }
  }

  // The proof goes a step at a time: no other way is ahead of this one so far, so its next step is
  // among the slots that are tried.
  prove every way: Car {
    if is_way_for(car, way, plan) and not has_started(car, :paint, plan.now) {
      is_booth_free(plan, car.id, cars.booth_for(way.paint, car.drying))
    }
  } by {
    booth_is_free(way, plan)
  }

  shop_now = clock.shop_time(plan.now)
  primer = if has_started(car, :primer, plan.now) {
    car.primer
  } else {
    try first_slot(max(car.repair.end(), shop_now), car.primer.length, _ => true)
  }

  paint = if has_started(car, :paint, plan.now) {
    car.paint
  } else {
    try first_slot(
      max(primer.end(), shop_now),
      car.paint.length,
      slot => is_booth_free(plan, car.id, cars.booth_for(slot, car.drying)),
    )
  }

  hard = clock.shop_time(cars.cure_after(paint, car.drying).to)
  prove every way: Car {
    if is_way_for(car, way, plan) {
      primer.start <= way.primer.start
        and paint.start <= way.paint.start
        and (has_started(car, :reassembly, plan.now) or hard <= way.reassembly.start)
    }
  } by {
    cars.hardens_in_order(paint, way)
  }

  reassembly = if has_started(car, :reassembly, plan.now) {
    car.reassembly
  } else {
    try Work.fit(max(hard, shop_now), car.reassembly.length)
  }

  proof work.starts_in_order(reassembly, cars.cure_after(paint, car.drying).to)
  proof clock.never_runs_back(paint.span().to, cars.cure_after(paint, car.drying).to)
  booked = Car { ..car, primer, paint, reassembly }
  proof booth_is_free(booked, plan)
  prove every way: Car {
    if is_way_for(car, way, plan) { booked.ready() <= way.ready() }
  } by {
    cars.is_ready_in_order(booked, way)
  }

  booked
}

// `way` does all of the car's work after the same repair, and leaves the past alone. The shop can
// do each step that hasn't started.
pub spec fn is_way_for(car: Car, way: Car, plan: Plan) -> Bool {
  (way.id, way.repair, way.drying) == (car.id, car.repair, car.drying)
    and keeps_past_steps(car, way, plan.now)
    and (has_started(car, :primer, plan.now) or way.primer.overrun() == 0)
    and (has_started(car, :paint, plan.now) or (way.paint.overrun() == 0 and has_booth(way, plan)))
    and (has_started(car, :reassembly, plan.now) or way.reassembly.span().from >= way.cure().to)
    and every step: Step { way.work(step).length == car.work(step).length }
}

spec fn has_booth(car: Car, plan: Plan) -> Bool {
  every other in plan.cars {
    other.id == car.id or not clashes.is_real(:booth(other, car))
  }
}

pub spec fn is_no_later(car: Car, other: Car) -> Bool {
  car.ready() <= other.ready()
    and every step: Step { car.work(step).start <= other.work(step).start }
}

// The first time that's free for spraying, with room to finish before closing.
fn first_slot(from: ShopTime, length: Length, is_free: fn(Work) -> Bool) -> Work? {
  require from >= clock.oldest
  claim if result is some(slot) {
    slot.start >= from and slot.length == length and slot.overrun() == 0 and is_free(slot)
  }

  claim every slot: Work {
    if slot.start >= from and slot.length == length and slot.overrun() == 0 and is_free(slot) {
      result is some(first) and first.start <= slot.start
    }
  }

  for start in from..clock.horizon {
    slot = try Work.fit(start, length)
    if slot.overrun() == 0 and is_free(slot) { return slot }
  }

  none
}

fn is_booth_free(plan: Plan, id: Int, wanted: Span) -> Bool {
  plan.cars.all(other => other.id == id or other.booth().overlap(wanted).length() == 0)
}

proof fn booth_is_free(car: Car, plan: Plan) {
  claim is_booth_free(plan, car.id, car.booth()) == has_booth(car, plan)

  prove every other in plan.cars {
    clashes.share_booth(other, car) == clashes.is_real(:booth(other, car))
  }
}
