// The form for setting now. Its day and its time are entered together, so that they make one
// change, and the plan never passes through a time that wasn't meant.
import widgets/dialog
import ./changes/commands
import ./job/inputs { TimeField }
import ./planner
import ./rules/clock

pub view NowForm(on.close) {
  var picked = planner.now

  fn submit() {
    commands.set_now(@picked)
    on.close()
  }

  <dialog.Dialog aria-labelledby="now-title" on.close={on.close()}>
    <form on.submit={submit()}>
      <h2 id="now-title">"What time is it now?"</h2>
      <p>"Steps that begin before it count as started. Setting it moves none of them."</p>
      <TimeField
        label="Now"
        time={@picked}
        latest={clock.closing}
        is_this_week
        on.pick={@picked = value}
      />
      <footer>
        <button type="button" on.click={on.close()}>"Cancel"</button>
        <button class="primary">"Set now"</button>
      </footer>
    </form>
  </dialog.Dialog>
}
