// Undo and Redo, and what counts as one change.
import extra/undo { History }
import ../rules/cars { Step }
import ../rules/plans { Plan }
import ./drag
import ./reports
import ./saving { save }

// What can be pressed several times for one change: an arrow key that's held on a car's step, or a
// field for hours.
pub type Control = arrow_key(id: Int, step: Step) | hours_field

// A run of presses on one control, which has one step to undo. `before` is the plan before the
// first. Any other change ends it.
data Run { control: Control, before: Plan }

var versions = History<Plan>.new()
var run: Run? = none

pub live can_undo = @versions.can_undo()
pub live can_redo = @versions.can_redo()

// Saves a change as one step to undo. Returns false if the plan is as it was.
pub fn commit(changed: Plan, report: Str) -> ignorable Bool {
  before = copy saving.settled
  is_saved = save(changed, report)
  if is_saved { @versions.record(before) }
  is_saved
}

// Saves one press of a run. Only the first leaves a step to undo, which takes back them all.
pub fn commit_in_run(control: Control, changed: Plan, report: Str) {
  before = before_run(control)
  is_saved = if is_running(control) { save(changed, report) } else { commit(changed, report) }
  if is_saved { @run = Run { control, before } }
}

pub fn is_running(control: Control) -> Bool { @run?.control == control }

// The plan as it was before this control's run, or as it is if there's none.
pub fn before_run(control: Control) -> Plan {
  if @run is some(run) and run.control == control { run.before } else { saving.settled }
}

pub fn end_run() { @run = none }

// In the middle of a drag, it's the drag that's undone.
pub fn go_back() {
  if drag.held is not none { return drag.put_back() }
  var restored = copy saving.settled
  @versions.undo(edit restored)
  save(restored, reports.undone)
}

pub fn go_forward() {
  var restored = copy saving.settled
  @versions.redo(edit restored)
  save(restored, reports.redone)
}

pub fn forget() { @versions.clear() }
