// The week's cars, in the order of their rows, and how far the week has got. `collected` has the
// ids of the cars that have gone.
import json { Json }
import ./cars { Car, Step }
import ./clashes
import ./clock { Now, ShopTime }

pub data Plan is Json { cars: List<Car>, now: Now = clock.opening, collected: List<Int> = [] }
  where (every later in 0..cars.size {
    every earlier in 0..later { cars[earlier].id != cars[later].id }
  }) and every car in cars { not collected.has(car.id) or is_ready(car, cars, now) }

// A collected car is always ready by now, and its time is firm.
fn is_ready(car: Car, cars: [Car], now: Now) -> Bool {
  claim result == (car.ready() <= now and clashes.is_workable(car, cars))

  car.ready() <= now and not clashes.is_in_doubt(car, cars)
}

// Every change to a plan ends here, and so clears any tick that could no longer be made.
fn checked(take cars: List<Car>, now: Now, ticked: [Int]) -> Plan {
  claim result.cars == cars and result.now == now
  claim every car in cars {
    result.is_collected(car) == (ticked.has(car.id) and result.is_ready_now(car))
  }

  collected = cars.filter(car => ticked.has(car.id) and is_ready(car, cars, now)).map(car => car.id)
  Plan { cars, now, collected }
}

pub fn Plan.is_ready_now(self, car: Car) -> Bool { is_ready(car, @cars, @now) }
pub fn Plan.is_collected(self, car: Car) -> Bool { @collected.has(car.id) }

// Ticks or unticks a car. One that isn't ready now can't be ticked.
pub fn Plan.with_tick(self, id: Int, is_ticked: Bool) -> Plan {
  claim never panics
  claim result.cars == @cars and result.now == @now
  claim every car in @cars {
    result.is_collected(car)
      == if car.id == id { is_ticked and @is_ready_now(car) } else { @is_collected(car) }
  }

  checked(
    @cars,
    @now,
    if is_ticked { @collected + [id] } else { @collected.filter(other => other != id) },
  )
}

// The collected cars that couldn't be ticked after a change.
pub fn Plan.unticked_by(self, changed: Plan) -> List<Car> {
  @cars.filter(
    car => @is_collected(car)
      and changed.car(car.id) is some(after)
      and not changed.is_ready_now(after)
  )
}

pub fn Plan.car(self, id: Int) -> Car? { @cars.first_where(car => car.id == id) }

pub proof fn a_move_leaves_other_cars_alone(plan: Plan, row: Size, step: Step, start: ShopTime) {
  require row < plan.cars.size and start >= clock.oldest

  spec moved = plan.cars[row].with_start(step, start)
  claim if moved is some(car) {
    every other in 0..plan.cars.size {
      other == row or plan.with_car(car).cars[other] == plan.cars[other]
    }
  }
}

// Replaces the car that has the same id.
pub fn Plan.with_car(self, changed: Car) -> Plan {
  claim never panics
  claim result.cars == @cars.map(car => if car.id == changed.id { changed } else { car })
  claim keeps_ticks(self, result) and result.now == @now

  checked(@cars.map(car => if car.id == changed.id { changed } else { car }), @now, @collected)
}

pub fn Plan.with_new(self, car: Car) -> Plan {
  claim result.cars == @cars + [car]
  claim keeps_ticks(self, result) and result.now == @now

  checked(@cars + [car], @now, @collected)
}

pub fn Plan.without(self, id: Int) -> Plan {
  claim never panics
  claim keeps_ticks(self, result) and result.now == @now

  checked(@cars.filter(car => car.id != id), @now, @collected)
}

pub fn Plan.at(self, now: Now) -> Plan {
  claim never panics
  claim result.now == now and result.cars == @cars
  claim keeps_ticks(self, result)

  checked(@cars, now, @collected)
}

// A change ticks no car, and clears a tick only if it could no longer be made.
spec fn keeps_ticks(before: Plan, after: Plan) -> Bool {
  every car in after.cars {
    after.is_collected(car) == (before.is_collected(car) and after.is_ready_now(car))
  }
}

pub fn Plan.next_id(self) -> Int {
  claim every car in @cars { car.id != result }

  (@cars.map(car => car.id).max() else 0) + 1
}

// How long the cars stand curing while the shop is open.
pub fn Plan.wait(self) -> Int { @cars.sum(car => car.wait()) }

// How much of their curing is done while it's closed, and so costs nothing.
pub fn Plan.free_cure(self) -> Int { @cars.sum(car => car.cure().length()) - @wait() }
