// The boxes at the head of the sheet, which sum up the week.
import ./planner
import ./words

pub view Figures() {
  cars = planner.plan.cars.size
  missed = planner.found.count(clash => clash is :late(_))

  <dl class="figures">
    <Figure label="Clashes" is_wrong={not planner.found.is_empty()}>"{planner.found.size}"</Figure>
    <Figure label="Promises kept" is_wrong={missed > 0}>"{cars - missed} of {cars}"</Figure>
    <Figure label="Curing while open">{words.duration(planner.plan.wait())}</Figure>
    <Figure label="Curing while closed">{words.duration(planner.plan.free_cure())}</Figure>
  </dl>
}

view Figure(label: Str, is_wrong: Bool = false, children: view()) {
  <div><dt>{label}</dt><dd class.wrong={is_wrong}>children()</dd></div>
}
