// A time on the job card, which opens the form that changes it. What's picked there is never
// dropped without a word.
import icons { Icon }
import router
import widgets/dialog
import widgets/toasts
import ../rules/clock { WallTime }
import ../time_form { TimeForm, TimeKind }
import ../words

// `subject` is what the time is for, as in "The Golf’s paint".
pub view TimeButton(label: Str, subject: Str, kind: TimeKind, time: WallTime, on.enter: WallTime) {
  // What the form has, while it's open.
  var picked: WallTime? = none

  fn say_what_is_dropped() {
    if @picked is some(dropped) and dropped != time {
      toasts.show("{subject} wasn’t changed to {words.moment(dropped)}.")
    }
  }

  task guard_picking {
    run while @picked is some(unsaved) and unsaved != time

    // Another tab can take the car away while its form is open.
    on_exit(() => say_what_is_dropped())
    await router.ask_before_leaving(words.unsaved)
  }

  fn give_up() {
    say_what_is_dropped()
    @picked = none
  }

  fn submit() { on.enter(@picked.take() else return) }

  <button
    class="time"
    aria-label="{label}: {words.moment(time)}. Change"
    aria-haspopup="dialog"
    on.click={@picked = time}
    on.keydown.enter={if event.repeat { event.prevent_default() }}
  >
    {words.moment(time)} " " <span class="muted"><Icon name={icons.pencil}/>"Change"</span>
  </button>
  if @picked is some(shown) {
    // A click outside does nothing, so that it can't lose what was picked.
    <dialog.AlertDialog aria-labelledby="time-title" on.close={give_up()}>
      <TimeForm
        title={subject}
        hint="Pick the day and the time, in either order. Nothing changes until you press Set or Enter."
        label={label}
        accept="Set"
        kind={kind}
        time={shown}
        is_set_by_enter
        on.pick={@picked = value}
        on.set={submit()}
        on.cancel={give_up()}
      />
    </dialog.AlertDialog>
  }
}
