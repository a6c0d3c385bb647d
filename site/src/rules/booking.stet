// Finds the soonest way through the shop for one car, around the others.
import ./cars { Car, Step }
import ./clock { ShopTime, Span }
import ./plans { Plan }
import ./work { Length, Work }

// Leaves the repair where it is, and puts each later step at the first time that has no clash.
// Returns none if there's no room before the end of next week.
pub fn soonest(car: Car, plan: Plan) -> Car? {
  claim if result is some(booked) {
    cars.is_same_job(car, booked)
      and booked.repair == car.repair
      and every step: Step { booked.work(step).length == car.work(step).length }
  }

  claim if result is some(booked) {
    booked.primer.overrun() == 0
      and booked.paint.overrun() == 0
      and is_booth_free(plan, car.id, booked.booth())
      and booked.reassembly.span().from >= booked.cure().to
  }

  primer = try first_slot(car.repair.end(), car.primer.length, _ => true)
  paint = try first_slot(
    primer.end(),
    car.paint.length,
    slot => is_booth_free(plan, car.id, cars.booth_for(slot, car.drying)),
  )
  hard = clock.shop_time(cars.cure_after(paint, car.drying).to)
  reassembly = try Work.fit(hard, car.reassembly.length)
  Car { ..car, primer, paint, reassembly }
}

// The first time that's free for spraying, with room to finish before closing.
fn first_slot(from: ShopTime, length: Length, is_free: fn(Work) -> Bool) -> Work? {
  for start in from..clock.horizon {
    slot = try Work.fit(start, length)
    if slot.overrun() == 0 and is_free(slot) { return slot }
  }

  none
}

fn is_booth_free(plan: Plan, id: Int, wanted: Span) -> Bool {
  plan.cars.all(other => other.id == id or other.booth().overlap(wanted).length() == 0)
}
