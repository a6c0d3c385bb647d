// The line above the board, which says what has just happened and has the buttons.
import icons { Icon }
import widgets/dialog
import widgets/toasts
import ./changes/commands
import ./changes/history
import ./changes/reports
import ./changes/saving
import ./job/new_job { NewJob }
import ./now_form { NowForm }
import ./planner
import ./rules/weeks
import ./words

action ask_to_reset() {
  skip if running

  is_agreed = await dialog.confirm(
    "Replace your plan with the sample week?",
    accept: "Replace",
    decline: "Keep my plan",
    is_destructive: true,
  )
  if is_agreed { commands.reset() }
}

action ask_to_start_next_week() {
  skip if running

  plan = copy saving.settled
  too_old = weeks.too_old(plan)
  if not too_old.is_empty() {
    return toasts.show(reports.too_old(too_old, planner.names), kind: :warning, duration: 20s)
  }

  staying = weeks.staying(plan).size
  is_agreed = await dialog.confirm(
    "Start next week?",
    detail: "{words.turnover(plan.cars.size - staying, staying)} Only collected cars leave.",
    accept: "Go to next week",
    decline: "Stay in this week",
    is_destructive: true,
  )
  if is_agreed { commands.start_next_week(plan) }
}

pub view Toolbar() {
  var is_adding = false
  var is_setting_now = false

  <div class="toolbar screen-only">
    <p class="news" role="status">
      if saving.is_unreadable {
        <b>"The saved plan couldn’t be read, so this is the sample week."</b>
      } else if not planner.news.is_empty() {
        {planner.news}
      } else if planner.is_sample {
        <b>"Try it: "</b>
        "drag the Golf’s paint to late on Tuesday afternoon, and watch its wait go into the night."
      } else {
        "Drag a step along its row, or pick one and use the arrow keys."
      }
    </p>
    <div class="buttons">
      <div class="buttons">
        <button id="set-now" on.click={@is_setting_now = true}>
          <Icon name={icons.clock}/>"Now: {words.moment(planner.now)}"
        </button>
        <button class="ghost" on.click={ask_to_start_next_week()}>"Start next week"</button>
      </div>
      <div class="buttons">
        <button class="ghost" disabled={not history.can_undo} on.click={history.go_back()}>
          <Icon name={icons.undo_2}/>"Undo"
        </button>
        <button class="ghost" disabled={not history.can_redo} on.click={history.go_forward()}>
          <Icon name={icons.redo_2}/>"Redo"
        </button>
        <button
          class="ghost"
          data-tip="Go back to the sample week"
          disabled={planner.is_sample}
          on.click={ask_to_reset()}
        >
          "Reset"
        </button>
        <button class="ghost wide-only" on.click={Window.print()}>"Print"</button>
        <button class="primary" on.click={@is_adding = true}>
          <Icon name={icons.plus}/>"Add car"
        </button>
      </div>
    </div>
    if @is_setting_now { <NowForm on.close={@is_setting_now = false}/> }
    if @is_adding { <NewJob on.close={@is_adding = false}/> }
  </div>
}
