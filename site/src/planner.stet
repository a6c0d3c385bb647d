// What the page shows of the plan, and which car is chosen. The plan is changed in changes/.
import ./changes/drag
import ./changes/reports
import ./changes/saving
import ./rules/calls
import ./rules/cars { Car }
import ./rules/clashes
import ./rules/names { Names }
import ./sample
import ./words

var chosen_id = sample.golf.id

// The plan as it's shown, which includes any drag that's under way.
pub live plan = if drag.held is some(held) {
  saving.settled.with_car(held.after)
} else {
  saving.settled
}

pub live now = saving.settled.now
pub live names = Names(saving.settled)

pub live news = if drag.held is some(held) {
  reports.rescheduled(held.before, held.after, held.step, @names)
} else {
  saving.last_report
}

// The car whose job card is open.
pub live chosen: Car? = @plan.car(@chosen_id) else @plan.cars.first()

pub live found = clashes.find(@plan.cars)
pub live morning_calls = calls.for_plan(@plan)
pub live is_sample = saving.settled == sample.week

pub fn name_of(car: Car) -> Text { words.name(car, @names) }

pub fn choose(id: Int) { @chosen_id = id }
