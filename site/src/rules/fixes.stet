// Suggests a change to one car that would clear a clash without causing another.
import ./booking
import ./cars { Car, Step }
import ./clashes { Clash }
import ./clock
import ./plans { Plan }

pub type Remedy = move(Step) | close_up | new_promise

// `car` is the car as it would be afterward.
pub data Fix { remedy: Remedy, car: Car }

pub fn suggest(plan: Plan, clash: Clash) -> Fix? {
  var allowed = Set.of(clashes.find(plan.cars).map(other => other.id()))
  allowed.swap_remove(clash.id())
  candidates(plan, clash).first_where(fix => {
    clashes.of_car(fix.car, plan.cars).all(left => allowed.has(left.id()))
  })
}

// The changes to try, with the best first. Asking the customer to wait is the last resort.
fn candidates(plan: Plan, clash: Clash) -> List<Fix> {
  match clash {
    :booth(a, b) => moves([a, b], :paint)
    :past_closing(car, step) => moves([car], step)
    :soft_paint(car) => moves([car], :reassembly)
    :late(car) => [close_up(car, plan), new_promise(car)].filter_map(fix => fix)
  }
}

// Every move of a step. The best delays its car least, then waits least, and then goes least far.
fn moves(movable: [Car], step: Step) -> List<Fix> {
  var costed = List<((Int, Int, Int), Fix)>()
  for car in movable {
    for start in car.earliest(step)..clock.horizon {
      moved = car.with_start(step, start) else break
      distance = (start - car.work(step).start).abs()
      cost = (moved.ready() - car.ready(), moved.wait() - car.wait(), distance)
      costed.push((cost, Fix { remedy: :move(step), car: moved }))
    }
  }

  costed.sorted_by(((cost, _)) => cost).map(((_, fix)) => fix)
}

fn close_up(car: Car, plan: Plan) -> Fix? {
  Fix { remedy: :close_up, car: try booking.soonest(car, plan) }
}

fn new_promise(car: Car) -> Fix? {
  Fix { remedy: :new_promise, car: Car { ..car, promise: try cars.Pickup.of(car.ready()) } }
}
