// The plan that's on the page, and the changes that can be made to it and undone.
import storage
import extra/undo { History }
import widgets/toasts
import ./changes/reports
import ./rules/booking
import ./rules/calls
import ./rules/cars { Car, Drying, Pickup, Step }
import ./rules/clashes
import ./rules/clock { Now, ShopTime }
import ./rules/days { Direction }
import ./rules/finishes { Finish }
import ./rules/fixes { Fix }
import ./rules/names { Names }
import ./rules/plans { Plan }
import ./rules/replanning
import ./rules/weeks
import ./rules/work { Length }
import ./sample
import ./words

// A step that's being dragged, with its car as it was and as it would be if it were dropped now.
pub data Held { step: Step, before: Car, after: Car }

live store = storage.slot("plan", sample.week, on.outside_change: forget_history())
var history = History<Plan>.new()

// What the last change did.
var last_report = ""

// What can be pressed several times for one change: an arrow key that's held on a car's step, or a
// field for hours.
type Control = arrow_key(id: Int, step: Step) | hours_field

// A run of presses on one control, which has one step to undo. `before` is the plan before the
// first. Any other change ends it.
data Run { control: Control, before: Plan }

var run: Run? = none

pub var held: Held? = none
var chosen_id = sample.golf.id

// The plan as it's saved, and as it's shown, which includes any drag that's under way.
pub live settled = @store.value
pub live plan = if @held is some(held) { @settled.with_car(held.after) } else { @settled }

pub live now = @settled.now
pub live names = Names(@settled)

pub live news = if @held is some(held) {
  reports.rescheduled(held.before, held.after, held.step, @names)
} else {
  @last_report
}

// The car whose job card is open.
pub live chosen: Car? = @plan.car(@chosen_id) else @plan.cars.first()

pub live found = clashes.find(@plan.cars)
pub live morning_calls = calls.for_plan(@plan)
pub live is_sample = @settled == sample.week
pub live is_unreadable = @store.is_unreadable
pub live can_undo = @history.can_undo()
pub live can_redo = @history.can_redo()

// A drag works on a copy of its car, and a run of presses on the last step to undo. Any other
// change leaves both out of date, so neither may outlast it.
fn end_gestures() {
  put_back()
  end_run()
}

// An undo would otherwise erase what the other tab has done.
fn forget_history() {
  end_gestures()
  @history.clear()
  @last_report = reports.changed_elsewhere
}

// A tab that has been asleep may not have heard another one save.
task catch_up_on_waking {
  loop {
    await Window.wait_for(["visibilitychange", "pageshow"])
    @store.read_again()
  }
}

// A save that still hasn't been heard of mustn't be written over.
fn missed_a_save() -> Bool {
  seen = copy @settled
  @store.read_again()
  @settled != seen
}

// Returns false if the plan is as it was. A new change has to go through `commit`.
fn save(changed: Plan, report: Str) -> ignorable Bool {
  end_gestures()
  if changed == @settled or missed_a_save() { return false }
  notice = reports.unticked(@settled.unticked_by(changed), @names)
  @store.set(changed)
  @last_report = report

  // The line above the board is often out of sight from the job card, so there's a toast too.
  if notice is some(sentence) {
    @last_report += " {sentence}"
    toasts.show(sentence, kind: :warning, duration: 10s)
  }

  true
}

// Saves a change as one step to undo.
fn commit(changed: Plan, report: Str) -> ignorable Bool {
  before = copy @settled
  is_saved = save(changed, report)
  if is_saved { @history.record(before) }
  is_saved
}

// Saves one press of a run. Only the first leaves a step to undo, which takes back them all.
fn commit_in_run(control: Control, changed: Plan, report: Str) {
  before = before_run(control)
  is_saved = if is_running(control) { save(changed, report) } else { commit(changed, report) }
  if is_saved { @run = Run { control, before } }
}

fn is_running(control: Control) -> Bool { @run?.control == control }

// The plan as it was before this control's run, or as it is if there's none.
fn before_run(control: Control) -> Plan {
  if @run is some(run) and run.control == control { run.before } else { @settled }
}

fn end_run() { @run = none }

fn reschedule(before: Car, after: Car, step: Step) {
  commit(@settled.with_car(after), reports.rescheduled(before, after, step, @names))
}

pub fn name_of(car: Car) -> Text { words.name(car, @names) }

pub fn choose(id: Int) { @chosen_id = id }

fn update(changed: Car, report: Str) { commit(@settled.with_car(changed), report) }

pub fn set_finish(car: Car, finish: Finish) {
  changed = Car { ..car, drying: finish.drying }
  update(changed, reports.new_drying(changed, @names))
}

pub fn set_promise(car: Car, promise: Pickup) {
  changed = Car { ..car, promise }
  update(changed, reports.new_promise(changed, @names))
}

// Returns false if another tab had changed the plan, so that the car's times may not be free.
pub fn add(take car: Car) -> Bool {
  choose(car.id)
  changed = @settled.with_new(car)
  commit(changed, reports.booked_in(car, Names(changed)))
}

pub fn rename(car: Car) {
  changed = @settled.with_car(car)
  commit(changed, reports.renamed(car, Names(changed)))
}

pub fn remove(gone: Car) {
  commit(@settled.without(gone.id), reports.removed(gone, @names))
}

pub fn set_now(time: Now) { commit(@settled.at(time), reports.new_now(time)) }

pub fn tick(car: Car, is_ticked: Bool) {
  commit(@settled.with_tick(car.id, is_ticked), reports.ticked(car, is_ticked, @names))
}

pub fn reset() { commit(sample.week, reports.reset) }

// `agreed` is the plan that the manager was asked about. If it has changed since, another tab may
// have started the week already.
pub fn start_next_week(agreed: Plan) {
  if missed_a_save() or @settled != agreed { return toasts.show(reports.week_changed_elsewhere) }

  commit(weeks.next(agreed) else return, reports.week_started)
}

pub fn apply(take fix: Fix) {
  choose(fix.car.id)
  match fix.remedy {
    :move(step) => move(fix.car.id, step, fix.car.work(step).start)
    :close_up => close_up(fix.car.id)
    :new_promise => set_promise(fix.car, fix.car.promise)
  }
}

pub fn close_up(id: Int) {
  car = @settled.car(id) else return
  booked = booking.soonest(car, @settled) else return toasts.show(reports.no_room)
  if booked == car { return toasts.show(reports.already_closed_up) }
  update(booked, reports.closed_up(booked, @names))
}

// A start that's too early isn't refused. The step goes as early as it can, and a toast says why.
pub fn move(id: Int, step: Step, start: ShopTime) {
  car = @settled.car(id) else return
  if start < car.earliest(step) { toasts.show(reports.too_early(step)) }
  moved = car.with_start(step, start) else return toasts.show(reports.past_next_week)
  reschedule(car, moved, step)
}

pub fn resize(id: Int, step: Step, length: Length) {
  car = before_run(:hours_field).car(id) else return
  resized = car.with_length(step, length) else return toasts.show(reports.past_next_week)
  enter_hours(resized, reports.rescheduled(car, resized, step, @names))
}

pub fn set_drying(id: Int, drying: Drying) {
  changed = Car { ..(@settled.car(id) else return), drying }
  enter_hours(changed, reports.new_drying(changed, @names))
}

// Until `finish_hours`, each value takes the place of the one before. So the steps that it pushed
// come back, and so does a tick that it cleared.
fn enter_hours(car: Car, report: Str) {
  before = before_run(:hours_field)
  changed = before.with_car(car)
  if changed == @settled { return }

  // The hours are back where they began, so the run's step would be left with nothing to undo.
  if changed == before { return go_back() }
  commit_in_run(:hours_field, changed, report)
}

pub fn finish_hours() {
  if is_running(:hours_field) { end_run() }
}

pub fn move_by_day(id: Int, direction: Direction) {
  car = @settled.car(id) else return
  moved = days.move(car, direction, @now) catch refusal {
    return toasts.show(reports.day_refused(car, refusal, @names))
  }

  update(moved, reports.moved_by_day(car, direction, @names))
}

// Returns true, and says so, if a step can no longer be moved on the board.
fn refuse_if_started(car: Car, step: Step) -> Bool {
  has_started = replanning.has_started(car, step, @now)
  if has_started { toasts.show(reports.started(car, step, @names)) }
  has_started
}

// A key's repeats are undone along with its first press, so they may move no other step. They stop
// without a word once there's no room.
pub fn nudge(id: Int, step: Step, distance: i8, is_repeat: Bool) {
  car = @settled.car(id) else return
  key = Control.arrow_key(id, step)
  if is_repeat and not is_running(key) { return }
  if refuse_if_started(car, step) { return }
  moved = replanning.nudged(car, step, distance, @now) else {
    if not is_repeat { toasts.show(reports.past_next_week) }
    return end_run()
  }

  if not is_repeat { end_run() }
  commit_in_run(key, @settled.with_car(moved), reports.rescheduled(car, moved, step, @names))
}

pub fn lift(id: Int, step: Step) {
  car = @settled.car(id) else return
  choose(id)
  if not refuse_if_started(car, step) { @held = Held { step, before: car, after: car } }
}

// Each move starts from the car as it was, so steps that were pushed come back with the pointer.
pub fn aim(start: ShopTime) {
  time = @now
  if edit @held is some(held) {
    held.after = replanning.dragged(held.before, held.step, start, time)
  }
}

pub fn drop() {
  if replace(edit @held, none) is some(dropped) {
    reschedule(dropped.before, dropped.after, dropped.step)
  }
}

pub fn put_back() { @held = none }

// In the middle of a drag, it's the drag that's undone.
pub fn go_back() {
  if @held is not none { return put_back() }
  var restored = copy @settled
  @history.undo(edit restored)
  save(restored, reports.undone)
}

pub fn go_forward() {
  var restored = copy @settled
  @history.redo(edit restored)
  save(restored, reports.redone)
}
