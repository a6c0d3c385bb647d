// The clashes, each with its number on the board and a sentence that explains it.
import icons { Icon }
import ./planner
import ./rules/clashes { Clash }
import ./rules/fixes
import ./rules/lengthening
import ./words

pub view ClashList() {
  <section class="panel" aria-labelledby="clashes-title">
    <header><h2 id="clashes-title">"Clashes"</h2></header>
    if planner.found.is_empty() {
      <p class="all-clear">
        <Icon name={icons.circle_check}/>
        "No clashes. The booth has one car at a time, and every promise is kept."
      </p>
    }
    <ol tabindex="-1">
      for index, clash in planner.found key clash.id() {
        <li class="clash">
          <b class="clash-number">"{index + 1}"</b>
          <p><b>"{words.heading(clash)}. "</b>{words.explanation(clash, planner.names)}</p>
          <div class="remedy screen-only">
            if planner.held is none { <Suggestion clash={clash} number={index + 1}/> }
          </div>
        </li>
      }
    </ol>
  </section>
}

view Suggestion(clash: Clash, number: Int) {
  live suggested = fixes.suggest(planner.settled, clash)

  if @suggested is some(fix) {
    warnings = lengthening.by_fix(fix, planner.found).map(it => words.warning(it)).join(" ")

    // A press may enter what was typed, and so bring up a warning. The key then drops that click.
    <button
      key={warnings}
      class="link"
      aria-describedby={if warnings.is_empty() { none } else { "warnings-{number}" }}
      on.click={planner.apply(fix)}
    >
      {words.offer(fix, planner.names)}
    </button>
    if not warnings.is_empty() { " " <span id="warnings-{number}">{warnings}</span> }
  } else if fixes.is_too_late(clash, planner.now) {
    <span class="muted">"Too late to replan. Correct the job card if it went differently."</span>
  } else if clash is :late(car) and clashes.is_in_doubt(car, planner.settled.cars) {
    <span class="muted">"Clear the car’s other clashes before you promise a new time."</span>
  } else {
    <span class="muted">"No quick fix was found that doesn’t cause another clash."</span>
  }
}
