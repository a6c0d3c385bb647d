// The plan that's on the page, and the changes that can be made to it and undone.
import extra/undo { History }
import widgets/toasts
import ./rules/cars { Car, Step }
import ./rules/clashes
import ./rules/clock { ShopTime }
import ./rules/plans { Plan }
import ./sample
import ./words

pub var plan = sample.week
var history = History<Plan>.new()

// What the last change did.
pub var news = ""

// Whether the last change was made by an arrow key, whose repeats are undone along with it.
var is_nudging = false

pub live found = clashes.find(@plan.cars)
pub live is_sample = @plan == sample.week
pub live can_undo = @history.can_undo()
pub live can_redo = @history.can_redo()

// Returns false, and leaves nothing to undo, if the plan is as it was.
fn commit(changed: Plan, report: Str, joins_last: Bool = false) -> ignorable Bool {
  @is_nudging = false
  if changed == @plan { return false }
  if not joins_last { @history.record(@plan) }
  @plan = changed
  @news = report
  true
}

// Takes a car in which one step has changed, or none if that change didn't fit.
fn reschedule(before: Car, changed: Car?, step: Step, joins_last: Bool = false) -> ignorable Bool {
  after = changed else {
    if not joins_last {
      toasts.show("That would push work past the end of next week.")
    }

    return false
  }

  commit(@plan.with_car(after), words.change(before, after, step), joins_last: joins_last)
}

pub fn nudge(id: Int, step: Step, distance: Int, is_repeat: Bool) {
  car = @plan.car(id) else return
  if is_repeat and not @is_nudging { return }
  start = max(0, car.work(step).start + distance)
  @is_nudging = reschedule(car, car.with_start(step, start), step, joins_last: is_repeat)
}

pub fn go_back() {
  @is_nudging = false
  if @history.undo(edit @plan) { @news = "The last change was undone." }
}

pub fn go_forward() {
  @is_nudging = false
  if @history.redo(edit @plan) { @news = "The change was made again." }
}
