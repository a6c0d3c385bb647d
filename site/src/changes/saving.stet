// The plan as it's kept in the browser, which every tab shares.
import storage
import widgets/toasts
import ../planner
import ../rules/plans { Plan }
import ../sample
import ./drag
import ./history
import ./reports

live store = storage.slot("plan", sample.week, on.outside_change: follow_other_tab())

// The plan without any drag that's under way.
pub live settled = @store.value
pub live is_unreadable = @store.is_unreadable

// What the last change did.
pub var last_report = ""

// Returns false if the plan is as it was. A new change has to go through history.stet.
pub fn save(changed: Plan, report: Str) -> ignorable Bool {
  end_gestures()
  if changed == @settled or missed_a_save() { return false }
  notice = reports.unticked(@settled.unticked_by(changed), planner.names)
  @store.set(changed)
  @last_report = report

  // The line above the board is often out of sight from the job card, so there's a toast too.
  if notice is some(sentence) {
    @last_report += " {sentence}"
    toasts.show(sentence, kind: :warning, duration: 10s)
  }

  true
}

// A drag works on a copy of its car, and a run of presses on the last step to undo. Any other
// change leaves both out of date, so neither may outlast it.
fn end_gestures() {
  drag.put_back()
  history.end_run()
}

// The history goes, since an undo would erase what the other tab has done.
fn follow_other_tab() {
  end_gestures()
  history.forget()
  @last_report = reports.changed_elsewhere
}

// A tab that has been asleep may not have heard another one save.
task catch_up_on_waking {
  loop {
    await Window.wait_for(["visibilitychange", "pageshow"])
    @store.read_again()
  }
}

// A save that still hasn't been heard of mustn't be written over.
pub fn missed_a_save() -> Bool {
  seen = copy @settled
  @store.read_again()
  @settled != seen
}
