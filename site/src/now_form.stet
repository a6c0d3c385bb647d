// The dialog for setting now. It's meant to be easier to leave than the job card's, as
// time_form.stet sets out.
import widgets/dialog
import ./changes/commands
import ./planner
import ./time_form { TimeForm }

pub view NowForm(on.close) {
  var picked = planner.now

  fn submit() {
    commands.set_now(@picked)
    on.close()
  }

  <dialog.Dialog aria-labelledby="time-title" on.close={on.close()}>
    <TimeForm
      title="What time is it now?"
      hint="Steps that begin before it count as started. Setting it moves none of them."
      label="Now"
      accept="Set now"
      kind={:now}
      time={@picked}
      is_set_by_enter={false}
      on.pick={@picked = value}
      on.set={submit()}
      on.cancel={on.close()}
    />
  </dialog.Dialog>
}
