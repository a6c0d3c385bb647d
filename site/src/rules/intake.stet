// Books in a new car, at the first times that clash with nothing.
import ./booking
import ./cars { Car, Step }
import ./clashes { Clash }
import ./clock { hour, whole_day }
import ./finishes { Finish }
import ./plans { Plan }
import ./work { Length, Work }

// The lengths that a job's steps start with.
pub table JobSize | title: Str | repair: Length | primer: Length | paint: Length
    | reassembly: Length {
  small  | "Small"  | 3 * hour  | hour     | 2 * hour | 2 * hour
  medium | "Medium" | 8 * hour  | 2 * hour | 2 * hour | 4 * hour
  heavy  | "Heavy"  | 16 * hour | 3 * hour | 3 * hour | 6 * hour
}

pub type Workday = Int where 0 <= it < clock.workdays

pub data Request {
  vehicle: Text = "",
  customer: Text = "",
  damage: Text = "",
  arrival_day: Workday = 0,
  size: JobSize = :medium,
  finish: Finish = :metallic,
}

// The car is promised for closing time on the day that it's ready. Returns none if there's no room.
pub fn book(request: Request, plan: Plan) -> Car? {
  claim never panics except [Plan.next_id]
  claim if result is some(car) { is_as_asked(car, request, plan) and not car.is_late() }
  claim if result is some(car) {
    car.promise == car.ready() / whole_day * whole_day + clock.closing
  }

  // Nothing is booked in the past.
  claim if result is some(car) {
    car.promise >= plan.now and every step: Step { car.work(step).span().from >= plan.now }
  }

  // Nobody is turned away while there's room, or kept waiting longer than they have to be.
  claim every other: Car {
    if is_as_asked(other, request, plan) { result is some(car) and booking.is_no_later(car, other) }
  }

  size = request.size
  start = max(request.arrival_day * clock.shift, clock.shop_time(plan.now))
  repair = try Work.fit(start, size.repair)
  primer = try Work.fit(repair.end(), size.primer)
  paint = try Work.fit(primer.end(), size.paint)
  draft = Car {
    id: plan.next_id(),
    vehicle: request.vehicle,
    customer: request.customer,
    damage: request.damage,
    repair,
    primer,
    paint,
    drying: request.finish.drying,
    reassembly: try Work.fit(paint.end(), size.reassembly),
    promise: clock.closing,
  }

  booked = try booking.soonest(draft, plan)
  Car { ..booked, promise: clock.midnight(clock.workday_of(booked.ready())) + clock.closing }
}

// It's a new car with the job that was asked for, which starts as the shop opens on the day that it
// arrives or else now, and which the shop can do.
spec fn is_as_asked(car: Car, request: Request, plan: Plan) -> Bool {
  size = request.size
  car.id == plan.next_id()
    and car.vehicle == request.vehicle
    and car.customer == request.customer
    and car.damage == request.damage
    and car.repair.start == max(request.arrival_day * clock.shift, clock.shop_time(plan.now))
    and car.repair.length == size.repair
    and car.primer.length == size.primer
    and car.paint.length == size.paint
    and car.reassembly.length == size.reassembly
    and car.drying == request.finish.drying
    and clashes.is_workable(car, plan.cars)
}

pub proof fn booking_adds_no_clash(request: Request, plan: Plan, clash: Clash) {
  claim if book(request, plan) is some(car) and clashes.occurs(clash, plan.cars + [car]) {
    clashes.occurs(clash, plan.cars)
  }
}
