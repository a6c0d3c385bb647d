// What the manager can do to the plan. Each command asks a rule for the new plan, and commits that
// with its report, or else says why not.
import widgets/toasts
import ../planner
import ../rules/booking
import ../rules/cars { Car, Drying, Pickup, Step }
import ../rules/clock { Now, ShopTime }
import ../rules/days { Direction }
import ../rules/finishes { Finish }
import ../rules/fixes { Fix }
import ../rules/names { Names }
import ../rules/plans { Plan }
import ../rules/replanning
import ../rules/weeks
import ../rules/work { Length }
import ../sample
import ./history { Control, commit }
import ./reports
import ./saving

// A start that's too early isn't refused. The step goes as early as it can, and a toast says why.
pub fn move(id: Int, step: Step, start: ShopTime) {
  car = saving.settled.car(id) else return
  if start < car.earliest_after_work(step) { toasts.show(reports.too_early(step)) }
  moved = car.with_start(step, start) else return toasts.show(reports.past_next_week)
  reschedule(car, moved, step)
}

// A key's repeats are undone along with its first press, so they may move no other step. They stop
// without a word once there's no room.
pub fn nudge(id: Int, step: Step, distance: i8, is_repeat: Bool) {
  car = saving.settled.car(id) else return
  key = Control.arrow_key(id, step)
  if is_repeat and not history.is_running(key) { return }
  if refuse_if_started(car, step) { return }
  moved = replanning.nudged(car, step, distance, planner.now) else {
    if not is_repeat { toasts.show(reports.past_next_week) }
    return history.end_run()
  }

  if not is_repeat { history.end_run() }
  report = reports.rescheduled(car, moved, step, planner.names)
  history.commit_in_run(key, saving.settled.with_car(moved), report)
}

// Returns true, and says so, if a step can no longer be moved on the board.
pub fn refuse_if_started(car: Car, step: Step) -> Bool {
  has_started = replanning.has_started(car, step, planner.now)
  if has_started { toasts.show(reports.started(car, step, planner.names)) }
  has_started
}

pub fn move_by_day(id: Int, direction: Direction) {
  car = saving.settled.car(id) else return
  moved = days.move(car, direction, planner.now) catch refusal {
    return toasts.show(reports.day_refused(car, refusal, planner.names))
  }

  commit_car(moved, reports.moved_by_day(car, direction, planner.names))
}

pub fn close_up(id: Int) {
  car = saving.settled.car(id) else return
  booked = booking.soonest(car, saving.settled) else return toasts.show(reports.no_room)
  if booked == car { return toasts.show(reports.already_closed_up) }
  commit_car(booked, reports.closed_up(booked, planner.names))
}

pub fn resize(id: Int, step: Step, length: Length) {
  car = history.before_run(:hours_field).car(id) else return
  resized = car.with_length(step, length) else return toasts.show(reports.past_next_week)
  enter_hours(resized, reports.rescheduled(car, resized, step, planner.names))
}

pub fn set_drying(id: Int, drying: Drying) {
  changed = Car { ..(saving.settled.car(id) else return), drying }
  enter_hours(changed, reports.new_drying(changed, planner.names))
}

// Until `finish_hours`, each value takes the place of the one before. So the steps that it pushed
// come back, and so does a tick that it cleared.
fn enter_hours(car: Car, report: Str) {
  before = history.before_run(:hours_field)
  changed = before.with_car(car)
  if changed == saving.settled { return }

  // The hours are back where they began, so the run's step would be left with nothing to undo.
  if changed == before { return history.go_back() }
  history.commit_in_run(:hours_field, changed, report)
}

pub fn finish_hours() {
  if history.is_running(:hours_field) { history.end_run() }
}

pub fn set_finish(car: Car, finish: Finish) {
  changed = Car { ..car, drying: finish.drying }
  commit_car(changed, reports.new_drying(changed, planner.names))
}

pub fn set_promise(car: Car, promise: Pickup) {
  changed = Car { ..car, promise }
  commit_car(changed, reports.new_promise(changed, planner.names))
}

pub fn rename(car: Car) {
  changed = saving.settled.with_car(car)
  commit(changed, reports.renamed(car, Names(changed)))
}

pub fn apply(take fix: Fix) {
  planner.choose(fix.car.id)
  match fix.remedy {
    :move(step) => move(fix.car.id, step, fix.car.work(step).start)
    :close_up => close_up(fix.car.id)
    :new_promise => set_promise(fix.car, fix.car.promise)
  }
}

// Returns false if another tab had changed the plan, so that the car's times may not be free.
pub fn add(take car: Car) -> Bool {
  planner.choose(car.id)
  changed = saving.settled.with_new(car)
  commit(changed, reports.booked_in(car, Names(changed)))
}

pub fn remove(gone: Car) {
  commit(saving.settled.without(gone.id), reports.removed(gone, planner.names))
}

pub fn tick(car: Car, is_ticked: Bool) {
  commit(saving.settled.with_tick(car.id, is_ticked), reports.ticked(car, is_ticked, planner.names))
}

pub fn set_now(time: Now) { commit(saving.settled.at(time), reports.new_now(time)) }

pub fn reset() { commit(sample.week, reports.reset) }

// `agreed` is the plan that the manager was asked about. If it has changed since, another tab may
// have started the week already.
pub fn start_next_week(agreed: Plan) {
  if saving.missed_a_save() or saving.settled != agreed {
    return toasts.show(reports.week_changed_elsewhere)
  }

  commit(weeks.next(agreed) else return, reports.week_started)
}

// Commits a car in which one step has been moved, and may have pushed others.
pub fn reschedule(before: Car, after: Car, step: Step) {
  commit_car(after, reports.rescheduled(before, after, step, planner.names))
}

fn commit_car(changed: Car, report: Str) { commit(saving.settled.with_car(changed), report) }
