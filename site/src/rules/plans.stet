// The week's cars, in the order of their rows, and how far the week has got.
import json { Json }
import ./cars { Car, Step }
import ./clock { Now, ShopTime }

pub data Plan is Json { cars: List<Car>, now: Now = clock.opening }
  where every later in 0..cars.size {
    every earlier in 0..later { cars[earlier].id != cars[later].id }
  }

pub fn Plan.car(self, id: Int) -> Car? { @cars.first_where(car => car.id == id) }

// Replaces the car that has the same id.
pub fn Plan.update(edit self, changed: Car) {
  claim @cars.size == old @cars.size
  claim every row, car in old @cars {
    @cars[row] == if car.id == changed.id { changed } else { car }
  }

  row = @cars.find_where(car => car.id == changed.id) else return
  @cars[row] = changed
}

pub proof fn a_move_leaves_other_cars_alone(plan: Plan, row: Size, step: Step, start: ShopTime) {
  require row < plan.cars.size

  spec moved = plan.cars[row].with_start(step, start)
  claim if moved is some(car) {
    every other in 0..plan.cars.size {
      other == row or plan.with_car(car).cars[other] == plan.cars[other]
    }
  }
}

pub fn Plan.with_car(self, changed: Car) -> Plan {
  claim result.cars == @cars.map(car => if car.id == changed.id { changed } else { car })

  var plan = self
  plan.update(changed)
  plan
}

pub fn Plan.with_new(self, car: Car) -> Plan {
  claim result.cars == @cars + [car]

  Plan { ..self, cars: @cars + [car] }
}

pub fn Plan.without(self, id: Int) -> Plan {
  Plan { ..self, cars: @cars.filter(car => car.id != id) }
}

pub fn Plan.at(self, now: Now) -> Plan {
  claim result.now == now and result.cars == @cars

  Plan { ..self, now }
}

pub fn Plan.next_id(self) -> Int {
  claim every car in @cars { car.id != result }

  (@cars.map(car => car.id).max() else 0) + 1
}

// How long the cars stand curing while the shop is open.
pub fn Plan.wait(self) -> Int { @cars.sum(car => car.wait()) }

// How much of their curing is done while it's closed, and so costs nothing.
pub fn Plan.free_cure(self) -> Int { @cars.sum(car => car.cure().length()) - @wait() }
