// Every sentence that says what a command did to the plan, or why it did nothing. The other files
// in this folder have no wording of their own.
import ../rules/cars { Car, Step }
import ../rules/clock { Now }
import ../rules/days { Direction, Refusal }
import ../rules/names { Names }
import ../words { duration, list, moment, name, period }

// What was done.

pub const undone = "The last change was undone."
pub const redone = "The change was made again."
pub const reset = "This is the sample week again. Undo brings back your plan."
pub const week_started = "Next week is now this week. Undo takes you back."

// Says what a change to one step did to its car.
pub fn rescheduled(before: Car, after: Car, step: Step, names: Names) -> Text {
  var text = "The {name(after, names)}’s {step.name} is now {period(after.work(step).span())}."
  pushed = Step.all.filter(other => other != step and after.work(other) != before.work(other))
  if not pushed.is_empty() {
    text += " That pushes its {list(pushed.map(other => Text(other.name)))}."
  }

  if after.wait() == before.wait() { return text }
  if after.wait() == 0 {
    text + " All of its cure now falls in closed hours."
  } else {
    text + " Its wait goes from {duration(before.wait())} to {duration(after.wait())}."
  }
}

pub fn moved_by_day(car: Car, direction: Direction, names: Names) -> Text {
  "The {name(car, names)}’s work is now a day {direction.name}."
}

pub fn closed_up(car: Car, names: Names) -> Text {
  "The {name(car, names)}’s steps are closed up, and it’s ready {moment(car.ready())}."
}

pub fn new_drying(car: Car, names: Names) -> Text {
  "The {name(car, names)} can be moved {duration(car.drying.to_move)} after painting, "
    + "and its paint is hard after {duration(car.drying.to_harden)}."
}

pub fn new_promise(car: Car, names: Names) -> Text {
  "The {name(car, names)} is now promised for {moment(car.promise)}. Let {car.customer} know."
}

pub fn booked_in(car: Car, names: Names) -> Text {
  "The {name(car, names)} is booked in, and promised for {moment(car.promise)}."
}

pub fn renamed(car: Car, names: Names) -> Text { "The {name(car, names)}’s job card was changed." }

pub fn removed(car: Car, names: Names) -> Text {
  "The {name(car, names)} was removed. Undo brings it back."
}

pub fn new_now(now: Now) -> Text { "It’s now {moment(now)}." }

pub fn ticked(car: Car, is_ticked: Bool, names: Names) -> Text {
  outcome = if is_ticked { "has been collected, and leaves" } else { "is back in" }
  "The {name(car, names)} {outcome} the morning calls."
}

pub fn unticked(cars: [Car], names: Names) -> Text? {
  if cars.is_empty() { return none }
  "The Collected tick is cleared for {list_cars(cars, names)}, since a collected car has to be "
    + "ready by now, with a firm time."
}

// Why it wasn't done as asked.

pub const no_room = "That job can’t be fitted in without a clash before the end of next week."
pub const past_next_week = "That would push work past the end of next week."
pub const already_closed_up = "Each step is already as early as it can be."
pub const changed_elsewhere = "The plan was changed in another tab."
pub const times_changed_elsewhere = "{changed_elsewhere} Check the times, and book it in again."
pub const week_changed_elsewhere = "{changed_elsewhere} Check it, and start next week again."

pub fn too_early(step: Step) -> Text {
  "{step.title} can’t start until the step before it has ended."
}

pub fn started(car: Car, step: Step, names: Names) -> Text {
  "The {name(car, names)}’s {step.name} has started. Use the job card to correct it."
}

pub fn day_refused(car: Car, refusal: Refusal, names: Names) -> Text {
  owner = "the {name(car, names)}’s"
  match refusal {
    :all_started => "All of {owner} steps have started. Correct their times on the job card."
    :before_now(step) => "That would put {owner} {step.name} before now."
    :too_soon(step) => "That would start {owner} {step.name} before the step ahead of it has ended."
    :past_next_week => past_next_week
  }
}

pub fn too_old(cars: [Car], names: Names) -> Text {
  "Next week can’t start, since times go back four weeks at most, and {list_cars(cars, names)} "
    + "would carry older ones over."
}

fn list_cars(cars: [Car], names: Names) -> Text { list(cars.map(car => "the {name(car, names)}")) }
