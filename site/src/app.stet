import widgets/dialog
import widgets/shortcuts
import widgets/toasts
import widgets/tooltips
import ./board/board { Board }
import ./call_sheet { CallSheet }
import ./changes/commands
import ./changes/drag
import ./changes/history
import ./changes/saving
import ./clash_list { ClashList }
import ./figures { Figures }
import ./job/card { JobCard }
import ./planner
import ./toolbar { Toolbar }

// Whatever changes the plan leaves a step to undo, apart from Undo, Redo and the later presses of a
// run. Only a held arrow key and a field for hours make runs.
claim never uses saving.save except [
  history.commit,
  history.commit_in_run,
  history.go_back,
  history.go_forward,
]

claim never uses history.commit_in_run except [commands.nudge, commands.enter_hours]
claim never uses Storage.set except [saving.save]

// A fix is only applied once it's been checked against the words that were clicked.
claim never uses commands.apply except [clash_list.apply_as_shown]

// Reset never replaces the plan, and next week never starts, until the manager has agreed.
claim before commands.reset() { dialog.confirm returned true }
claim before commands.start_next_week(_) { dialog.confirm returned true }

view Page() {
  // These work in a field too, whose own undo would restore a length but not the steps it pushed.
  fn press(key: KeyEvent) {
    if key.key == "Escape" { drag.put_back() }
    match shortcuts.keys_of(key) else return {
      "mod+z" => history.go_back()
      "mod+shift+z" | "mod+y" => history.go_forward()
      else => return
    }

    key.prevent_default()
  }

  <main class="page" on.keydown={press(event)}>
    <header class="masthead">
      <hgroup>
        <h1>"Booth and Cure Planner"</h1>
        <p>
          "One booth. Hands-on work runs 08:00–17:00 on weekdays, and paint cures around the clock."
        </p>
      </hgroup>
      <Figures/>
    </header>
    <Toolbar/>
    <Board/>
    <div class="panels">
      <ClashList/>
      if planner.chosen is some(car) { <JobCard key={car.id} car={car}/> }
    </div>
    <CallSheet/>
    <dialog.ConfirmDialog/>
    <toasts.ToastList/>
    // During a drag, a tooltip would hide the car's wait and take the Escape key.
    if drag.held is none { <tooltips.Tooltips/> }
  </main>
}
