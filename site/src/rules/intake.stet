// Books in a new car, at the first times that clash with nothing.
import ./booking
import ./cars { Car }
import ./clock { hour }
import ./finishes { Finish }
import ./plans { Plan }
import ./work { Length, Work }

// The lengths that a job's steps start with.
pub table JobSize | title: Str | repair: Length | primer: Length | paint: Length
    | reassembly: Length {
  small  | "Small"  | 3 * hour  | hour     | 2 * hour | 2 * hour
  medium | "Medium" | 8 * hour  | 2 * hour | 2 * hour | 4 * hour
  heavy  | "Heavy"  | 16 * hour | 3 * hour | 3 * hour | 6 * hour
}

pub data Request {
  vehicle: Text = "",
  customer: Text = "",
  damage: Text = "",
  arrival_day: Size = 0,
  size: JobSize = :medium,
  finish: Finish = :metallic,
}

// The car is promised for closing time on the day that it's ready. Returns none if there's no room.
pub fn book(request: Request, plan: Plan) -> Car? {
  claim if result is some(car) { not car.is_late() }

  size = request.size
  repair = try Work.fit(request.arrival_day * clock.shift, size.repair)
  primer = try Work.fit(repair.end(), size.primer)
  paint = try Work.fit(primer.end(), size.paint)
  draft = Car {
    id: plan.next_id(),
    vehicle: request.vehicle,
    customer: request.customer,
    damage: request.damage,
    repair,
    primer,
    paint,
    drying: request.finish.drying,
    reassembly: try Work.fit(paint.end(), size.reassembly),
    promise: clock.closing,
  }

  booked = try booking.soonest(draft, plan)
  Car { ..booked, promise: clock.midnight(clock.workday_of(booked.ready())) + clock.closing }
}
