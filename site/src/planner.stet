// The plan that's on the page, and the changes that can be made to it and undone.
import extra/undo { History }
import widgets/toasts
import ./rules/cars { Car, Step }
import ./rules/clashes
import ./rules/clock { ShopTime }
import ./rules/plans { Plan }
import ./sample
import ./words

// A step that's being dragged, with its car as it was and as it would be if it were dropped now.
pub data Held { step: Step, before: Car, after: Car }

// The plan without any drag that's under way.
pub var settled = sample.week
var history = History<Plan>.new()

// What the last change did.
var last_report = ""

// Whether the last change was made by an arrow key, whose repeats are undone along with it.
var is_nudging = false

pub var held: Held? = none

pub live plan = if @held is some(held) { @settled.with_car(held.after) } else { @settled }

pub live news = if @held is some(held) {
  words.change(held.before, held.after, held.step)
} else {
  @last_report
}

pub live found = clashes.find(@plan.cars)
pub live is_sample = @settled == sample.week
pub live can_undo = @history.can_undo()
pub live can_redo = @history.can_redo()

// A drag holds a copy of its car, so it can't outlast any other change.
fn end_gestures() {
  @held = none
  @is_nudging = false
}

// Returns false, and leaves nothing to undo, if the plan is as it was.
fn commit(changed: Plan, report: Str, joins_last: Bool = false) -> ignorable Bool {
  end_gestures()
  if changed == @settled { return false }
  if not joins_last { @history.record(@settled) }
  @settled = changed
  @last_report = report
  true
}

// Takes a car in which one step has changed, or none if that change didn't fit.
fn reschedule(before: Car, changed: Car?, step: Step, joins_last: Bool = false) -> ignorable Bool {
  after = changed else {
    if not joins_last {
      toasts.show("That would push work past the end of next week.")
    }

    return false
  }

  commit(@settled.with_car(after), words.change(before, after, step), joins_last: joins_last)
}

pub fn nudge(id: Int, step: Step, distance: Int, is_repeat: Bool) {
  car = @settled.car(id) else return
  if is_repeat and not @is_nudging { return }
  start = max(0, car.work(step).start + distance)
  @is_nudging = reschedule(car, car.with_start(step, start), step, joins_last: is_repeat)
}

pub fn lift(id: Int, step: Step) {
  car = @settled.car(id) else return
  @held = Held { step, before: car, after: car }
}

// Each move starts from the car as it was, so steps that were pushed come back with the pointer.
pub fn aim(start: ShopTime) {
  if edit @held is some(held) { held.after = held.before.with_start_near(held.step, start) }
}

pub fn drop() {
  if replace(edit @held, none) is some(dropped) {
    reschedule(dropped.before, dropped.after, dropped.step)
  }
}

pub fn put_back() { @held = none }

// In the middle of a drag, it's the drag that's undone.
pub fn go_back() {
  if @held is not none { return put_back() }
  end_gestures()
  if @history.undo(edit @settled) { @last_report = "The last change was undone." }
}

pub fn go_forward() {
  end_gestures()
  if @history.redo(edit @settled) { @last_report = "The change was made again." }
}
