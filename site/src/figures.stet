// The boxes at the head of the sheet, which sum up the week.
import ./planner
import ./rules/calls
import ./words

pub view Figures() {
  cars = planner.plan.cars.size
  promises = calls.tally(planner.morning_calls)

  <dl class="figures">
    <Figure label="Clashes" is_wrong={not planner.found.is_empty()}>"{planner.found.size}"</Figure>
    <Figure
      label="Promises kept"
      is_wrong={promises.missed > 0}
      note={if promises.not_firm > 0 { "{promises.not_firm} not firm" } else { none }}
    >
      "{promises.kept} of {cars}"
    </Figure>
    <Figure label="Curing while open">{words.duration(planner.plan.wait())}</Figure>
    <Figure label="Curing while closed">{words.duration(planner.plan.free_cure())}</Figure>
  </dl>
}

view Figure(label: Str, is_wrong: Bool = false, note: Text? = none, children: view()) {
  <div>
    <dt>{label}</dt>
    <dd class.wrong={is_wrong}>children()</dd>
    if note is some(text) { <dd class="not-firm">{text}</dd> }
  </div>
}
