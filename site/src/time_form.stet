// The form for a day and a time. They're entered together, so that they make one change, and the
// plan never passes through a time that wasn't meant.
//
// now_form.stet and job/time_button.stet each put it in a dialog, and these are meant to differ:
//
//                      For now                On the job card
//   Enter in a list    is the browser's       sets the time
//   A click outside    closes the form        does nothing
//   Cancel or Escape   says nothing           says what was dropped
//   Leaving the page   doesn't ask            asks first, if anything was picked
import ./rules/clock { WallTime }
import ./words

// The working days that each kind of time can fall on, and its last time of day. No step can start
// just at closing.
pub table TimeKind | first_day: Int      | last_day: Int             | last_time: Int {
  start            | clock.first_workday | clock.workdays - 1        | clock.closing - 1
  pickup           | clock.first_workday | clock.workdays - 1        | clock.closing
  now              | 0                   | clock.workdays_a_week - 1 | clock.closing
}

// `label` names the two lists, and `accept` is on the button. The heading's id is "time-title".
pub view TimeForm(
  title: Str,
  hint: Str,
  label: Str,
  accept: Str,
  kind: TimeKind,
  time: WallTime,
  is_set_by_enter: Bool,
  on.pick: WallTime,
  on.set,
  on.cancel,
) {
  fn press_enter(key: KeyEvent) {
    if not is_set_by_enter { return }
    key.prevent_default()
    if not key.repeat { on.set() }
  }

  <form on.submit={on.set()}>
    <h2 id="time-title">{title}</h2>
    <p>{hint}</p>
    <div role="presentation" on.keydown.enter={press_enter(event)}>
      <Lists label={label} kind={kind} time={time} on.pick={on.pick(value)}/>
    </div>
    <footer>
      <button type="button" on.click={on.cancel()}>"Cancel"</button>
      <button class="primary">{accept}</button>
    </footer>
  </form>
}

view Lists(label: Str, kind: TimeKind, time: WallTime, on.pick: WallTime) {
  live workday: Int = clock.workday_of(time)
  live time_of_day: Int = clock.time_of_day(time)

  <span class="lists">
    <select
      aria-label="{label} day"
      value={@workday}
      on.change={on.pick(clock.midnight(value) + @time_of_day)}
    >
      for day in kind.first_day..=kind.last_day {
        <option value={day}>{words.day_in_list(clock.midnight(day))}</option>
      }
    </select>
    <select
      aria-label="{label} time"
      value={@time_of_day}
      on.change={on.pick(clock.midnight(@workday) + value)}
    >
      for quarter in clock.opening..=kind.last_time {
        <option value={quarter}>{words.time_of_day(quarter)}</option>
      }
    </select>
  </span>
}
