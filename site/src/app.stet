import widgets/shortcuts { Command }
import widgets/toasts
import widgets/tooltips
import ./board/board { Board }
import ./call_sheet { CallSheet }
import ./clash_list { ClashList }
import ./figures { Figures }
import ./job/card { JobCard }
import ./planner
import ./toolbar { Toolbar }

// Whatever changes the plan leaves a step to undo, apart from Undo, Redo and a held key's repeats.
claim never uses planner.save except [
  planner.commit,
  planner.repeat_nudge,
  planner.go_back,
  planner.go_forward,
]

claim never uses planner.repeat_nudge except [planner.nudge]
claim never uses Storage.set except [planner.save]

type Shortcut = undo | redo

const commands = [
  Command { id: Shortcut.undo, label: "Undo", keys: "mod+z" },
  Command { id: Shortcut.redo, label: "Redo", keys: "mod+shift+z" },
  Command { id: Shortcut.redo, label: "Redo", keys: "mod+y" },
]

view Page() {
  var listener = shortcuts.Listener()

  fn press(key: KeyEvent) {
    if key.key == "Escape" { planner.put_back() }
    match @listener.press(key, commands) else return {
      :undo => planner.go_back()
      :redo => planner.go_forward()
    }
  }

  <main class="page" on.keydown={press(event)}>
    <header class="masthead">
      <hgroup>
        <h1>"Booth and Cure Planner"</h1>
        <p>
          "One booth. Hands-on work runs 08:00–17:00 on weekdays, and paint cures around the clock."
        </p>
      </hgroup>
      <Figures/>
    </header>
    <Toolbar/>
    <Board/>
    <div class="panels">
      <ClashList/>
      if planner.chosen is some(car) { <JobCard key={car.id} car={car}/> }
    </div>
    <CallSheet/>
    <toasts.ToastList/>
    // During a drag, a tooltip would hide the car's wait and take the Escape key.
    if planner.held is none { <tooltips.Tooltips/> }
  </main>
}
