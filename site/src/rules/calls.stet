// Decides which customers can be given a time this morning.
import ./cars { Car }
import ./clashes { Clash, is_workable }
import ./clock { Now, WallTime }
import ./plans { Plan }

// Either a time to give out, or the numbers of the clashes that have to be cleared first.
pub type Answer = give(WallTime) | hold_back(List<Int>)

pub data Call { car: Car, is_late: Bool, is_ready_now: Bool, answer: Answer }

pub type Outlook = late | not_firm | on_time

// How many of the promises have each outlook.
pub data Tally { kept: Int, not_firm: Int, missed: Int }

// Whether the ready time has to be marked as not firm, which a late car's may be too.
pub fn Call.is_held_back(self) -> Bool {
  claim result == (@answer is not :give(_))

  @answer is :hold_back(_)
}

pub fn Call.outlook(self) -> Outlook {
  if @is_late { :late } else if @is_held_back() { :not_firm } else { :on_time }
}

pub fn tally(calls: [Call]) -> Tally {
  claim result.kept == calls.count(call => not call.is_late and not call.is_held_back())
  claim result.not_firm == calls.count(call => not call.is_late and call.is_held_back())
  claim result.missed == calls.count(call => call.is_late)

  Tally {
    kept: calls.count(call => call.outlook() == :on_time),
    not_firm: calls.count(call => call.outlook() == :not_firm),
    missed: calls.count(call => call.outlook() == :late),
  }
}

// The manager is never told that he's keeping a promise that the shop can't keep.
pub proof fn only_sure_promises_are_kept(plan: Plan) {
  claim tally(for_plan(plan)).kept
    == plan.cars.count(car => is_workable(car, plan.cars) and car.ready() <= car.promise)
}

// A call for each car, in the order of their rows.
pub fn for_plan(plan: Plan) -> List<Call> {
  claim never panics
  claim result.map(call => call.car) == plan.cars
  claim every call in result { call.is_late == (call.car.ready() > call.car.promise) }

  // A time is given out exactly when the shop can do what the plan says, and it's the ready time.
  claim every call in result {
    (call.answer is :give(_)) == is_workable(call.car, plan.cars)
  }

  claim every call in result {
    if call.answer is :give(time) { time == call.car.ready() }
  }

  // It says that a car is ready now exactly when it gives out a time that has come.
  claim every call in result {
    call.is_ready_now == (call.answer is :give(time) and time <= plan.now)
  }

  // Those are just the cars that can be ticked as collected.
  claim every call in result { call.is_ready_now == plan.is_ready_now(call.car) }

  // A call that's held back has the number of each clash that's in the way, and of no other.
  claim every call in result {
    if call.answer is :hold_back(numbers) { are_doubts(numbers, call.car, clashes.find(plan.cars)) }
  }

  found = clashes.find(plan.cars)
  prove every car in plan.cars {
    is_workable(car, plan.cars) == every clash in found { not is_doubt(clash, car) }
  } by {
    workable_means_no_doubt(car, plan)
  }

  plan.cars.map(car => call_for(car, found, plan.now))
}

fn call_for(car: Car, found: [Clash], now: Now) -> Call {
  doubts = doubts_about(car, found)
  answer: Answer = if doubts.is_empty() { :give(car.ready()) } else { :hold_back(doubts) }
  is_ready_now = answer is :give(time) and time <= now
  Call { car, is_late: car.is_late(), is_ready_now, answer }
}

// A missed promise is no reason to doubt the time. Clashes are numbered from 1.
fn doubts_about(car: Car, found: [Clash]) -> List<Int> {
  claim are_doubts(result, car, found)
  claim result.is_empty() == every clash in found { not is_doubt(clash, car) }

  var numbers = List<Int>()
  for index, clash in found {
    if clash.involves(car.id) and clash is not :late(_) { numbers.push(index + 1) }
  }

  numbers
}

spec fn are_doubts(numbers: [Int], car: Car, found: [Clash]) -> Bool {
  (every number in numbers {
    1 <= number <= found.size and is_doubt(found[number - 1], car)
  }) and every index, clash in found { not is_doubt(clash, car) or numbers.has(index + 1) }
}

spec fn is_doubt(clash: Clash, about: Car) -> Bool {
  match clash {
    :booth(a, b) => a.id == about.id or b.id == about.id
    :past_closing(car, _) | :soft_paint(car) => car.id == about.id
    :late(_) => false
  }
}

proof fn workable_means_no_doubt(car: Car, plan: Plan) {
  require plan.cars.has(car)

  spec found = clashes.find(plan.cars)
  claim is_workable(car, plan.cars) == every clash in found { not is_doubt(clash, car) }

  prove every other in plan.cars { other.id != car.id or other == car }
  prove every other in plan.cars {
    clashes.is_real(:booth(other, car)) == clashes.is_real(:booth(car, other))
  }

  prove every other in plan.cars {
    if other.id != car.id and clashes.is_real(:booth(other, car)) {
      found.has(:booth(other, car)) or found.has(:booth(car, other))
    }
  }
}

// No customer is dropped from the calls while their car is unfinished, or its time is in doubt.
pub proof fn only_ready_cars_are_collected(plan: Plan) {
  claim every call in for_plan(plan) {
    if plan.is_collected(call.car) { call.answer is :give(time) and time <= plan.now }
  }
}
