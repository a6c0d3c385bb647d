// Finds the soonest way through the shop for one car, around the others.
import ./cars { Car, Step }
import ./clashes
import ./clock { ShopTime, Span }
import ./plans { Plan }
import ./work { Length, Work }

// Leaves the repair where it is, and puts each later step at the first time that has no clash.
// Returns none if there's no room before the end of next week.
pub fn soonest(car: Car, plan: Plan) -> Car? {
  claim never panics
  claim if result is some(booked) {
    cars.is_same_job(car, booked) and is_way_for(car, booked, plan)
  }

  // If there's any way, one is found, and no other starts a step sooner or is ready sooner.
  claim every other: Car {
    if is_way_for(car, other, plan) { result is some(booked) and is_no_later(booked, other) }
  }

  // The proof goes a step at a time: no other way is ahead of this one so far, so its next step is
  // among the slots that are tried.
  prove every way: Car {
    if is_way_for(car, way, plan) {
      is_booth_free(plan, car.id, cars.booth_for(way.paint, car.drying))
    }
  } by {
    booth_is_free(way, plan)
  }

  primer = try first_slot(car.repair.end(), car.primer.length, _ => true)
  paint = try first_slot(
    primer.end(),
    car.paint.length,
    slot => is_booth_free(plan, car.id, cars.booth_for(slot, car.drying)),
  )
  hard = clock.shop_time(cars.cure_after(paint, car.drying).to)
  prove every way: Car {
    if is_way_for(car, way, plan) {
      primer.start <= way.primer.start
        and paint.start <= way.paint.start
        and hard <= way.reassembly.start
    }
  } by {
    work.starts_in_order(way.reassembly, cars.cure_after(paint, car.drying).to)
  }

  reassembly = try Work.fit(hard, car.reassembly.length)
  proof work.starts_in_order(reassembly, cars.cure_after(paint, car.drying).to)
  prove every way: Car {
    if is_way_for(car, way, plan) { reassembly.span().to <= way.reassembly.span().to }
  } by {
    work.ends_in_order(reassembly, way.reassembly)
  }

  Car { ..car, primer, paint, reassembly }
}

// `way` does all of the car's work after the same repair, and the shop can do it.
pub spec fn is_way_for(car: Car, way: Car, plan: Plan) -> Bool {
  (way.id, way.repair, way.drying) == (car.id, car.repair, car.drying)
    and clashes.is_workable(way, plan.cars)
    and every step: Step { way.work(step).length == car.work(step).length }
}

pub spec fn is_no_later(car: Car, other: Car) -> Bool {
  car.ready() <= other.ready()
    and every step: Step { car.work(step).start <= other.work(step).start }
}

// The first time that's free for spraying, with room to finish before closing.
fn first_slot(from: ShopTime, length: Length, is_free: fn(Work) -> Bool) -> Work? {
  claim if result is some(slot) {
    slot.start >= from and slot.length == length and slot.overrun() == 0 and is_free(slot)
  }

  claim every slot: Work {
    if slot.start >= from and slot.length == length and slot.overrun() == 0 and is_free(slot) {
      result is some(first) and first.start <= slot.start
    }
  }

  for start in from..clock.horizon {
    slot = try Work.fit(start, length)
    if slot.overrun() == 0 and is_free(slot) { return slot }
  }

  none
}

fn is_booth_free(plan: Plan, id: Int, wanted: Span) -> Bool {
  plan.cars.all(other => other.id == id or other.booth().overlap(wanted).length() == 0)
}

proof fn booth_is_free(car: Car, plan: Plan) {
  require clashes.is_workable(car, plan.cars)
  claim is_booth_free(plan, car.id, car.booth())

  prove every other in plan.cars { other.id == car.id or not clashes.share_booth(other, car) }
}
