// The clashes, each with its number on the board and a sentence that explains it.
import browser
import icons { Icon }
import widgets/toasts
import ./changes/commands
import ./changes/drag
import ./changes/saving
import ./planner
import ./rules/clashes { Clash }
import ./rules/fixes { Fix }
import ./rules/lengthening
import ./words

pub view ClashList() {
  <section class="panel" aria-labelledby="clashes-title">
    <header><h2 id="clashes-title">"Clashes"</h2></header>
    if planner.found.is_empty() {
      <p class="all-clear">
        <Icon name={icons.circle_check}/>
        "No clashes. The booth has one car at a time, and every promise is kept."
      </p>
    }
    <ol tabindex="-1">
      for index, clash in planner.found key clash.id() {
        <li class="clash">
          <b class="clash-number">"{index + 1}"</b>
          <p><b>"{words.heading(clash)}. "</b>{words.explanation(clash, planner.names)}</p>
          <div class="remedy screen-only">
            if drag.held is none { <Suggestion clash={clash} number={index + 1}/> }
          </div>
        </li>
      }
    </ol>
  </section>
}

// All that the manager reads of a fix before he clicks it.
data Wording { offer: Text, warnings: Text }

fn wording(fix: Fix) -> Wording {
  Wording {
    offer: words.offer(fix, planner.names),
    warnings: lengthening.by_fix(fix, planner.found).map(it => words.warning(it)).join(" "),
  }
}

// Taking the focus enters whatever was being typed, which may change the fixes. So the one to apply
// is found afresh, by what its button said.
action apply_as_shown(button: HTMLElement, car_id: Int, shown: Wording) {
  skip if running

  button.focus()
  await next_draw()
  offered = planner.found
    .filter(clash => clash.involves(car_id))
    .filter_map(clash => fixes.suggest(saving.settled, clash))
  fix = offered.first_where(it => wording(it) == shown)
    else return toasts.show("What you typed changed that fix, so it wasn’t applied.")
  commands.apply(fix)
}

view Suggestion(clash: Clash, number: Int) {
  var button: HTMLElement? = none
  live suggested = fixes.suggest(saving.settled, clash)

  if @suggested is some(fix) {
    shown = wording(fix)
    warnings = shown.warnings

    // A press leaves the focus where it is, since entering what was typed could move the button
    // from under it. The key drops a click if another tab changes the fix during the press.
    <button
      key="{shown.offer} {warnings}"
      class="link"
      aria-describedby={if warnings.is_empty() { none } else { "warnings-{number}" }}
      on.mount={@button = element}
      on.mousedown={event.prevent_default()}
      on.click={apply_as_shown(@button else return, fix.car.id, shown)}
    >
      {shown.offer}
    </button>
    if not warnings.is_empty() { " " <span id="warnings-{number}">{warnings}</span> }
  } else if fixes.is_too_late(clash, planner.now) {
    <span class="muted">"Too late to replan. Correct the job card if it went differently."</span>
  } else if clash is :late(car) and clashes.is_in_doubt(car, saving.settled.cars) {
    <span class="muted">"Clear the car’s other clashes before you promise a new time."</span>
  } else {
    <span class="muted">"No quick fix was found that doesn’t cause another clash."</span>
  }
}
