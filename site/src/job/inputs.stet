// Fields for a name, a time and a number of hours. Each reports only a value that can be used.
import unicode
import widgets/toasts
import ../rules/clock { WallTime, hour }
import ../words

pub view NameField(label: Str, name: Text, is_optional: Bool = false, on.enter: Text) {
  fn enter(typed: Str) {
    trimmed = unicode.trim(typed)
    if trimmed.is_empty() and not is_optional { return toasts.show("{label} can’t be left blank.") }
    on.enter(trimmed)
  }

  <label>{label}<input value={name} on.change={enter(value)}/></label>
}

// `latest` is the last time of day to offer.
pub view TimeField(
  label: Str,
  time: WallTime,
  latest: Int = clock.closing - 1,
  is_this_week: Bool = false,
  on.pick: WallTime,
) {
  live first_day = if is_this_week { 0 } else { clock.first_workday }
  live end_day = if is_this_week { clock.workdays_a_week } else { clock.workdays }
  live workday: Int = clock.workday_of(time)
  live time_of_day: Int = clock.time_of_day(time)

  <span class="field">
    <select
      aria-label="{label} day"
      value={@workday}
      on.change={on.pick(clock.midnight(value) + @time_of_day)}
    >
      for day in @first_day..@end_day {
        <option value={day}>{words.day_in_list(clock.midnight(day))}</option>
      }
    </select>
    <select
      aria-label="{label} time"
      value={@time_of_day}
      on.change={on.pick(clock.midnight(@workday) + value)}
    >
      for quarter in clock.opening..=latest {
        <option value={quarter}>{words.time_of_day(quarter)}</option>
      }
    </select>
  </span>
}

// What's typed is rounded up to a quarter hour, so that paint never gets less time than it needs.
pub view HoursField(label: Str, length: Int, least: Int, most: Int, on.enter: Int) {
  // This takes text, since a handler that takes a number isn't run for a blank.
  fn enter(typed: Str) {
    quarters = if typed.to_float() is some(hours) {
      (hours * F64(hour)).ceil().to_int()
    } else {
      none
    }

    if quarters is some(entered) and least <= entered <= most { return on.enter(entered) }
    toasts.show("{label} has to be from {words.duration(least)} to {words.duration(most)}.")
  }

  <span class="field">
    <input
      type="number"
      aria-label="{label}, in hours"
      step="0.25"
      min={in_hours(least)}
      max={in_hours(most)}
      value="{in_hours(length)}"
      on.change={enter(value)}
    />
    "h"
  </span>
}

fn in_hours(quarters: Int) -> F64 { F64(quarters) / F64(hour) }
