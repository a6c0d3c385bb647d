// Fields for a name and for a number of hours. Each reports only a value that can be used.
import browser
import icons { Icon }
import unicode
import widgets/toasts
import ../rules/clock { hour }
import ../rules/hours
import ../words
import ./typing { TypedInput }

pub view NameField(label: Str, name: Text, is_optional: Bool = false, on.enter: Text) {
  fn enter(typed: Str) {
    trimmed = unicode.trim(typed)
    if trimmed.is_empty() and not is_optional { return toasts.show("{label} can’t be left blank.") }
    on.enter(trimmed)
  }

  <label>{label}<TypedInput text={name} on.enter={enter(value)}/></label>
}

// What's typed is rounded up to a quarter hour, so that paint never gets less time than it needs.
// It's a text field, since the browser's number field drops the keys that it doesn't know.
pub view HoursField(id: HtmlName, label: Str, length: Int, least: Int, most: Int, on.enter: Int) {
  var input: HTMLInputElement? = none

  fn enter(typed: Str) {
    allowed = "{label} has to be from {words.duration(least)} to {words.duration(most)}."
    if typed.is_blank() { return toasts.show(allowed) }
    quarters = hours.parse(unicode.trim(typed))?.rounded_up
      else return toasts.show("{allowed} Type the hours as a plain number, such as 2 or 2.5.")
    if least <= quarters <= most { on.enter(quarters) } else { toasts.show(allowed) }
  }

  // Goes to the next quarter hour, as a number field would. What isn't a number, or is already too
  // much to go up from, is left for `enter` to refuse.
  fn spin(is_up: Bool) {
    field = @input else return
    field.focus()
    typed = if field.value.is_blank() { "0" } else { unicode.trim(field.value) }
    if hours.parse(typed) is some(from) and (from.rounded_up <= most or not is_up) {
      next = if is_up { from.rounded_down + 1 } else { from.rounded_up - 1 }
      field.value = "{in_hours(next.clamp(least, most))}"
    }

    typing.enter_at_once(field)
  }

  fn press(key: KeyEvent) {
    if key.key is not "ArrowUp" | "ArrowDown" or key.alt or key.ctrl or key.meta { return }
    key.prevent_default()
    spin(key.key == "ArrowUp")
  }

  <span class="field">
    <span class="hours">
      <TypedInput
        id={id}
        text="{in_hours(length)}"
        inputmode="decimal"
        autocomplete="off"
        role="spinbutton"
        aria-label="{label}, in hours"
        aria-valuemin={in_hours(least)}
        aria-valuemax={in_hours(most)}
        aria-valuenow={in_hours(length)}
        on.ready={@input = value}
        on.keydown={press(event)}
        on.enter={enter(value)}
      />
      // These are the mouse's Up and Down, and leave the focus in the field.
      <span class="arrows" aria-hidden="true" on.mousedown={event.prevent_default()}>
        <button class="plain" tabindex="-1" aria-label="Up" on.click={spin(true)}>
          <Icon name={icons.chevron_up}/>
        </button>
        <button class="plain" tabindex="-1" aria-label="Down" on.click={spin(false)}>
          <Icon name={icons.chevron_down}/>
        </button>
      </span>
    </span>
    "h"
  </span>
}

fn in_hours(quarters: Int) -> F64 { F64(quarters) / F64(hour) }
